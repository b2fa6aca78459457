// The key that was last saved or opened, which is the one that drafts are restored with.
import browser
import ./rules/key_file { KeyFile }

pub var held: KeyFile? = none

pub fn file_name(file: KeyFile) -> Text {
  count = file.documents().size.with_noun("document", "documents")
  "PRIVATE-key-{file.code}-{count.replace(" ", "-")}.json"
}

pub fn save(file: KeyFile) {
  Files.download(File([file.write()], file_name(file)))
  @held = file
}

// Returns false, and keeps the key that it has, if this text isn't one.
pub fn open(text: Str) -> Bool {
  @held = key_file.read(text) else return false
  true
}

pub fn hold(file: KeyFile) { @held = file }

pub fn forget() { @held = none }
