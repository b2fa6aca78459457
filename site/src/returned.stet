// The draft that has come back, and what has been decided about it.
import ./keyring
import ./rules/matter
import ./rules/restoration { Restoration }

pub var draft = ""

// The loose ends whose guesses are to be used.
pub var accepted: List<Text> = []

// The position of the document that the draft is of, if someone has said.
var chosen: Int? = none

pub live restored: Restoration? = if keyring.held is some(file) and not @draft.is_empty() {
  restoration.of_pasted(@draft, file, chosen: @chosen)
} else {
  none
}

live order = @restored?.original.order

// What suited one key may not suit the next.
task forget_choices {
  restart on keyring.held

  (@accepted, @chosen) = ([], none)
}

// A new date's guess is another day once it's read in the other order.
task forget_guesses {
  restart on @order

  @accepted = []
}

pub fn choose_document(at: Int) { @chosen = at }

// The choices outlast a correction, but don't pass to another draft.
pub fn set_draft(text: Str) {
  if not matter.is_edit_of(@draft, text) { (@accepted, @chosen) = ([], none) }
  @draft = text
}

pub fn set_accepted(text: Str, is_accepted: Bool) {
  if is_accepted { @accepted.push_unique(text) } else { @accepted.retain(other => other != text) }
}
