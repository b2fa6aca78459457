// A date that the expert wrote gives away the shift if it goes back to them shifted.
import ./key_file { KeyFile }
import ./matter { Matter }
import ./restoration { Restoration }
import ./review { Review }

// The dates that the expert wrote in a draft, as they're written once it's finished.
pub fn in_draft(restored: Restoration, _file: KeyFile, accepted: [Text]) -> List<Text> {
  restored.loose_ends
    .filter(end => end.guess is :new_date(_) and not accepted.has(end.text))
    .map(end => end.text)
}

// Those that the open document still has.
pub fn still_in(_matter: Matter, _reviewed: Review) -> List<Text> { [] }
