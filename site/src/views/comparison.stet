// The document and its disguise, side by side.
import widgets/menus
import ../desk
import ../rules/leftovers { Leftover }
import ../rules/markup { Run }
import ../rules/prose { Span }
import ../rules/review { Item }
import ./inks
import ./leftover_list
import ./selection

table Layout | title: Str {
  both       | "Side by side"
  original   | "Original"
  disguised  | "Disguised"
}

// A leftover has the id of its menu in the list.
type Mark = found(Item) | leftover(text: Text, menu_id: HtmlName)

pub view Comparison() {
  var layout = if Window.size().0 < 700 { Layout.disguised } else { Layout.both }
  live marks = desk.reviewed.items.map(item => (item.span, Mark.found(item)))
    + desk.unchecked.flat_map(marks_for)
  live lines = markup.lines(desk.current.document, @marks)

  <section class="paper" aria-label="Document">
    <header>
      <h2>"What the expert will see"</h2>
      <div class="segmented" role="group" aria-label="Layout">
        for choice in Layout.all {
          <button class="small" aria-pressed={@layout == choice} on.click={@layout = choice}>
            {choice.title}
          </button>
        }
      </div>
    </header>
    <div class="prose" class.both={@layout == :both}>
      for i, line in @lines key i {
        <div class="line" class.spaced={line.is_spaced}>
          if @layout != :disguised {
            <p class="original"><Runs runs={line.runs} is_disguised={false}/></p>
          }
          if @layout != :original {
            <p class="disguised"><Runs runs={line.runs} is_disguised={true}/></p>
          }
        </div>
      }
    </div>
  </section>
}

fn marks_for(leftover: Leftover) -> List<(Span, Mark)> {
  leftover.spans.map(span => {
    (
      span,
      Mark.leftover(desk.current.document[span.start..span.end], leftover_list.menu_id(leftover)),
    )
  })
}

view Runs(runs: List<Run<Mark>>, is_disguised: Bool) {
  for i, run in runs key i {
    match run {
      :plain(text) => "{text}"
      :marked(:found(item)) => <Found item={item} is_disguised={is_disguised}/>
      :marked(:leftover(text, menu_id)) => <mark
        class="leftover"
        role="presentation"
        on.click={open_menu(menu_id)}
      >
        {text}
      </mark>
    }
  }
}

fn open_menu(id: Str) {
  Window.scroll_into_view(id)
  menus.open_menu(id)
}

view Found(item: Item, is_disguised: Bool) {
  live written = if item.is_open() { "[Who?]" } else { item.stand_in else item.text }
  live look: Literal = if is_disguised and item.stand_in is not none { "stand-in" } else { "real" }
  live shown = if is_disguised { @written } else { item.text }
  live tip = if item.stand_in is none {
    "Left as written"
  } else if is_disguised {
    item.text
  } else {
    @written
  }

  live is_current = selection.current?.span == item.span

  if item.mention() is none {
    <span class="{@look} {inks.of_item(item)}" data-tip={@tip}>{@shown}</span>
  } else {
    // A real button couldn't be broken across lines.
    <span
      class="{@look} {inks.of_item(item)}"
      role="button"
      tabindex="0"
      aria-current={@is_current}
      data-tip={@tip}
      on.click={selection.pick(item.span.start)}
      on.keydown.enter={selection.pick(item.span.start)}
      on.keydown.space.prevent={selection.pick(item.span.start)}
    >
      {@shown}
    </span>
  }
}
