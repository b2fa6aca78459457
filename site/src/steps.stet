// Which of the page's steps is showing.

pub table Step | title: Str {
  prepare      | "Parties"
  review       | "Review"
  send         | "Send"
  restore      | "Restore"
}

pub var current = Step.prepare

pub fn go_to(step: Step) {
  @current = step
  Window.scroll_to("top")
}
