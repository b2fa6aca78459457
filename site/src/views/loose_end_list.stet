// What the key couldn't put back, with the page's guess for each.
import ../returned
import ../rules/loose_ends { Guess, LooseEnd }

pub view LooseEndList(loose_ends: List<LooseEnd>) {
  live distinct = loose_ends.group_by(end => end.text).values().map(group => group[0])
  live open_count = @distinct.count(end => not returned.accepted.has(end.text))

  <section class="panel" aria-label="Loose ends">
    <header>
      <h2>"Loose ends"</h2>
      if @open_count > 0 {
        <span class="badge warning">"{@open_count} as written"</span>
      }
    </header>
    for end in @distinct key end.text {
      <div class="loose-end">
        <strong>{end.text}</strong>
        <small class="muted">{explanation(end.guess)}</small>
        if end.suggestion() is some(real) {
          <label>
            <input
              type="checkbox"
              checked={returned.accepted.has(end.text)}
              on.change={returned.set_accepted(end.text, checked)}
            />
            "Change it to “{real}”"
          </label>
        }
      </div>
    }
  </section>
}

table explanation(guess: Guess) -> Str {
  :altered_stand_in(_) => "This looks like a stand-in that was retyped."
  :new_date(_)         => "This date is new. If it was counted from the shifted ones, it needs shifting back."
  :part_of_date        => "This may be part of a shifted date. Check it, and correct it in the draft."
  :unknown             => "This isn't in the key, or in your original."
}
