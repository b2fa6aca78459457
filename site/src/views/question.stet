// Asks who a mention means.
import icons { Icon }
import ../desk
import ../rules/answers { Answer }
import ../rules/mentions { Mention }
import ../rules/questions
import ../rules/review { Item }
import ./inks
import ./party_dialog
import ./selection

pub view Questions() {
  live open_count = desk.reviewed.items.count(item => item.is_open())

  <section id="question" class="panel" tabindex="-1" aria-label="Who is meant">
    <header>
      <h2>"Who is meant?"</h2>
      if @open_count > 0 { <span class="badge warning">"{@open_count} to answer"</span> }
    </header>
    if selection.current is some(item) and item.mention() is some(mention) {
      <Question key={item.span.start} item={item} mention={mention}/>
    } else {
      <p class="settled">
        <Icon name={icons.circle_check}/>
        "No name is in doubt. Click any name to change who it means."
      </p>
    }
  </section>
}

view Question(item: Item, mention: Mention) {
  var is_for_all = false
  live lookalikes = questions.lookalikes(desk.reviewed, item)
  live context = questions.context(desk.current.document, item.span)
  live everyone = mention.candidates.map(candidate => candidate.party)

  fn give(answer: Answer) {
    desk.answer(if @is_for_all { [item.span] + @lookalikes } else { [item.span] }, answer)
    selection.clear()
  }

  <blockquote>
    {@context.0} <mark class="real {inks.of_item(item)}">{item.text}</mark> {@context.1}
  </blockquote>
  <p class="muted reason">{reason(mention)}</p>
  if not @lookalikes.is_empty() {
    <label>
      <input type="checkbox" checked={edit @is_for_all}/>
      "Answer for {@lookalikes.size} more like this too"
    </label>
  }
  <div class="choices">
    for party in desk.current.parties.filter(party => mention.could_be(party.id)) {
      <button
        class="choice"
        aria-pressed={item.answer == some(:means([party.id]))}
        on.click={give(:means([party.id]))}
      >
        {party.name}
        <span class="stand-in {inks.of_party(party.id)}">
          "[{desk.reviewed.cast.label(party.id)}]"
        </span>
      </button>
    }
    if @everyone.size > 1 {
      <button
        class="choice"
        aria-pressed={item.answer == some(:means(@everyone))}
        on.click={give(:means(@everyone))}
      >
        if @everyone.size == 2 { "Both of them" } else { "All of them" }
      </button>
    }
  </div>
  <div class="others">
    <button class="ghost small" on.click={party_dialog.open_new(name: suggested_name(mention))}>
      "Someone else…"
    </button>
    <button class="ghost small" aria-pressed={item.answer == some(:leave)} on.click={give(:leave)}>
      "Leave it as written"
    </button>
  </div>
}

fn reason(mention: Mention) -> Text {
  match mention.doubt {
    some(:longer_name(name)) => "Nobody on your list is called “{name}”."
    some(:loose_initial) =>
      "This surname is shared, and what comes before it may not be an initial."
    _ if mention.candidates.size > 1 =>
      "This fits {mention.candidates.size} parties, and the page won't guess."
    some(:mixed_titles) => "The document uses this name for both a man and a woman."
    some(:plain_word) => "This may be an ordinary word."
    none => "Only one party on your list fits."
  }
}

fn suggested_name(mention: Mention) -> Text {
  if mention.doubt is some(:longer_name(name)) { name } else { "" }
}
