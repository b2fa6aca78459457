// Points to each of the case's stand-ins that the document itself says.
import ../desk
import ../rules/prose { Span }
import ../rules/questions

pub view Clashes(children: view()) {
  if not desk.reviewed.clashes.is_empty() {
    <section class="panel" aria-label="To reword">
      <header><h2>"To reword"</h2></header>
      <p class="muted">
        "This case already uses what's marked as a stand-in, so it wouldn't be restored as you wrote it. There's no copy until it's reworded. Round brackets will do."
      </p>
      for stand_in in desk.reviewed.clashes { <Clash stand_in={stand_in}/> }
      children()
    </section>
  }
}

// The first place where the document says it.
view Clash(stand_in: Str) {
  start = desk.current.document.bytes.find_bytes(stand_in) else return
  (before, after) =
    questions.context(desk.current.document, Span { start, end: start + stand_in.size })

  <blockquote>{before} <mark class="real open">{stand_in}</mark> {after}</blockquote>
}
