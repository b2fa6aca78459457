// The draft that has come back, and what has been decided about it.
import ./keyring
import ./rules/matter
import ./rules/restoration { Restoration }

pub var draft = ""

// The loose ends whose guesses are to be used.
pub var accepted: List<Text> = []

pub live restored: Restoration? = if keyring.held is some(file) and not @draft.is_empty() {
  restoration.of(restoration.with_line_ends_of(file.key.document, @draft), file)
} else {
  none
}

// A guess that suited one key may not suit the next.
task forget_guesses {
  restart on keyring.held

  @accepted = []
}

// The guesses outlast a correction, but don't pass to another draft.
pub fn set_draft(text: Str) {
  if not matter.is_edit_of(@draft, text) { @accepted = [] }
  @draft = text
}

pub fn set_accepted(text: Str, is_accepted: Bool) {
  if is_accepted { @accepted.push_unique(text) } else { @accepted.retain(other => other != text) }
}
