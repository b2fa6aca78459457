// Builds a matter for a test, and reads what the page's own code makes of it. What a test works out
// without that code is in helpers.tests.
import ./cases
import ./date_style
import ./key_file { KeyFile }
import ./matter { Matter }
import ./parties { Party }
import ./restoration
import ./review { Review }
import ./shift { Shift }
import ./tallies
import ./written_dates { Order }

// This is 420 days, so Tuesday 9 March 2021 goes out as Tuesday 14 January 2020.
pub const usual_shift = Shift { weeks: 60 }

// The first document of a new case.
pub fn matter_of(
  document: Str,
  parties: [Party] = [],
  order: Order? = none,
  moved_by: Shift = usual_shift,
) -> Matter {
  var first = Matter(moved_by)
  first.set_document(document)
  first.order = order
  for party in parties { first.put_party(party) }
  first
}

// The next document of this key's case, or the first of a new one, with these names and roles
// added.
pub fn begin(earlier: KeyFile?, document: Str, added: [(Str, Str)] = []) -> Matter {
  var next = match earlier {
    some(file) => matter.following(file) else panic("the key can't be continued")
    none => matter_of("")
  }

  next.set_document(document)
  for (name, role) in added { next.put_party(Party { id: 0, name, role }) }
  next
}

// This matter once the parties with these ids have been given these roles, in turn.
pub fn recast(take written: Matter, roles: [(Int, Str)]) -> Matter {
  for (id, role) in roles { written.put_party(Party { ..written.parties[id - 1], role }) }
  written
}

// Gives the open names these parties, in turn.
pub fn answer_with(edit written: Matter, ids: [Int]) {
  for i, item in review.of(written).items.filter(item => item.is_open()) {
    written.answer(item.span, :means([ids[i]]))
  }
}

// The copy, or none while there isn't one. Every copy has to restore to its original.
pub fn copy_of(written: Matter) -> Text? {
  done = review.of(written)
  outgoing = try done.outgoing()
  expect outgoing.key.restore(outgoing.text) == written.document
  outgoing.text
}

// The key, as it's read back from its file.
pub fn key_of(written: Matter) -> KeyFile {
  saved = cases.key_for(written, review.of(written)) else panic("there's no copy")
  key_file.read(saved.write()) else panic("the key can't be read")
}

// Each phrase under "Still showing", once for each place where it's left.
pub fn leftovers_of(written: Matter) -> List<Text> {
  review.of(written).leftovers.flat_map(leftover => List.filled(leftover.count(), leftover.text))
}

// Each loose end in a draft, with the guess that's offered for it.
pub fn guesses_with(draft: Str, file: KeyFile) -> List<(Text, Text?)> {
  restoration.of(draft, file).loose_ends
    .map(end => (end.text, end.suggestion().map(real => "{real}")))
}

// These four are short for a first document that needs no answers.
pub fn reviewed(
  document: Str,
  parties: [Party] = [],
  order: Order? = none,
  moved_by: Shift = usual_shift,
) -> Review {
  review.of(matter_of(document, parties: parties, order: order, moved_by: moved_by))
}

pub fn sent(
  document: Str,
  parties: [Party] = [],
  order: Order? = none,
  moved_by: Shift = usual_shift,
) -> Text? {
  copy_of(matter_of(document, parties: parties, order: order, moved_by: moved_by))
}

pub fn still_showing(document: Str, parties: [Party] = [], order: Order? = none) -> List<Text> {
  leftovers_of(matter_of(document, parties: parties, order: order))
}

// What the Dates panel lists: each day, and the days since the one before.
pub fn timeline(document: Str) -> List<(Text, Int?)> {
  tallies.timeline(reviewed(document), usual_shift)
    .map(rung => (date_style.plain(rung.real), rung.gap))
}
