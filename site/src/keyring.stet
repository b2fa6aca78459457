// The key that was last saved or opened, which is the one that drafts are restored with.
import browser
import ./rules/key_file { KeyFile }

pub var held: KeyFile? = none

pub fn file_name(file: KeyFile) -> Text { "PRIVATE-key-{file.code}.json" }

pub fn save(file: KeyFile) {
  Files.download(File([file.write()], file_name(file)))
  @held = file
}

pub fn forget() { @held = none }
