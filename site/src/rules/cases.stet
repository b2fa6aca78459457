// A case is the documents that go out one after another, with one shift and one set of stand-ins.
import ./key_file { Carried, KeyFile }
import ./matter { Matter }
import ./review { Review }

// The key to save, which holds the whole case so far. It's none while there's no copy.
pub fn key_for(matter: Matter, reviewed: Review) -> KeyFile? {
  sent = try reviewed.outgoing()
  KeyFile {
    code: key_file.code_for(sent.text),
    shift: matter.shift,
    order: reviewed.order else :day_first,
    key: sent.key,
    carried: Carried { cast: reviewed.cast, kept: matter.kept },
  }
}
