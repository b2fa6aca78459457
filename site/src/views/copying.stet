import widgets/toasts

// `what` names the text in the notice.
pub action copy_text(text: Text, what: Text) {
  queue if running

  if await Clipboard.write(text) {
    toasts.show("Copied {what}.", kind: :success)
  } else {
    toasts.show("This browser wouldn't copy {what}.", kind: :error)
  }
}
