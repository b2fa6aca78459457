// The restored document, or what the expert changed in it.
import extra/diff_view
import extra/prose_diff
import ../returned
import ../rules/key { Entry }
import ../rules/loose_ends { LooseEnd }
import ../rules/markup { Run }
import ../rules/restoration { Restoration }
import ./inks

type Mark = put_back(Entry) | loose(LooseEnd)

pub view RestoredSheet(restored: Restoration, finished: Str) {
  var shows_changes = false
  live marks = restored.put_back.map(((span, entry)) => (span, Mark.put_back(entry)))
    + restored.loose_ends.map(end => (end.span, Mark.loose(end)))

  <section class="paper" aria-label="Restored document">
    <header>
      <h2>"Restored"</h2>
      <div class="segmented" role="group" aria-label="Show">
        <button class="small" aria-pressed={not @shows_changes} on.click={@shows_changes = false}>
          "Clean copy"
        </button>
        <button class="small" aria-pressed={@shows_changes} on.click={@shows_changes = true}>
          "What changed"
        </button>
      </div>
    </header>
    if @shows_changes {
      <diff_view.Prose
        class="changes"
        before={paragraphs(restored.original.text)}
        after={paragraphs(finished)}
        whole_text={true}
      />
    } else {
      <div class="prose">
        for i, line in markup.lines(restored.text, @marks) key i {
          <p class="restored" class.spaced={line.is_spaced}>
            for j, run in line.runs key j { <Words run={run}/> }
          </p>
        }
      </div>
    }
  </section>
}

fn paragraphs(text: Str) -> List<prose_diff.Paragraph> {
  prose_diff.from_text(
    text.lines().filter(line => not line.is_blank()).map(line => "{line}").join("\n")
  )
}

view Words(run: Run<Mark>) {
  match run {
    :plain(text) => "{text}"
    :marked(:put_back(entry)) => <span
      class="real {inks.of_owner(entry.owner)}"
      data-tip={entry.stand_in}
    >
      {entry.original}
    </span>
    :marked(:loose(end)) => if returned.accepted.has(end.text) and end.suggestion() is some(real) {
      <span class="real detail" data-tip={end.text}>{real}</span>
    } else {
      <mark class="real open">{end.text}</mark>
    }
  }
}
