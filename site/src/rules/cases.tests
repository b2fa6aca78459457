import ./parties { Party }
import ./setup { answer_with, begin, copy_of, key_of }
import ./shift { Shift }

pub const first_document = "Margaret Okafor, of 14 Alder Row, Headingley, fell on 9 March 2021. Priya Nair gave her Nurofen, and wrote from priya@mail.example."
pub const first_copy = "[Claimant], of [Claimant address], [Place], fell on [14 January 2020]. [Witness] gave her Nurofen, and wrote from [Email 1]."
pub const second_document = "Tom Reyes saw Margaret Okafor at Alder Row in Headingley on 12 March 2021. He took Nurofen, and wrote from tom@mail.example to Priya Nair at priya@mail.example."
pub const second_copy = "[Witness 2] saw [Claimant] at [Claimant street] in [Place] on [17 January 2020]. He took Nurofen, and wrote from [Email 2] to [Witness] at [Email 1]."

fn first_matter() -> Matter {
  var first =
    begin(none, first_document, [("Margaret Okafor", "Claimant"), ("Priya Nair", "Witness")])
  first.put_party(Party { id: 0, name: "Headingley", role: "Place", kind: :term })
  first.kept = ["nurofen"]
  first
}

pub fn first_key() -> KeyFile { key_of(first_matter()) }

fn second_matter() -> Matter {
  begin(first_key(), second_document, [("Tom Reyes", "Witness")])
}

pub fn second_key() -> KeyFile { key_of(second_matter()) }

test "the next document has the case's shift, parties, stand-ins and kept words" {
  second = second_matter()
  expect copy_of(first_matter()) == first_copy and copy_of(second) == second_copy
  expect review.of(second).leftovers.map(leftover => leftover.folded) == second.kept

  file = second_key()
  expect file.documents().map(sent => sent.text) == [first_document, second_document]
  expect file.documents()[0].code == first_key().code
  expect file.key.restore(first_copy) == first_document
  expect file.key.restore(second_copy) == second_document
}

test "an earlier party can only change its role and gain names or an address, and the shift stays" {
  var second = second_matter()
  second.set_shift(Shift { weeks: 70 })
  for id in 1..=4 {
    second.put_party(Party {
      id,
      name: "Al",
      role: "Son",
      kind: :organization,
      address: "Hull",
      aliases: ["Bo"],
    })
  }

  expect second.parties.map(
    party => "{party.name}, {party.role}, {party.kind.name}, {party.address}"
  )
    == [
      "Margaret Okafor, Son, person, 14 Alder Row",
      "Priya Nair, Son, person, Hull",
      "Headingley, Son, term, Hull",
      "Al, Son, organization, Hull",
    ]
  expect second.parties.all(party => party.aliases == ["Bo"]) and second.shift.weeks == 60

  var third = begin(key_of(second), "")
  third.put_party(Party { id: 0, name: "Cy", role: "Son" })
  third.put_party(Party { ..third.parties[1], address: "", aliases: ["Pri"] })
  for id in 1..=5 { third.remove_party(id) }
  expect third.parties.map(party => party.id) == [1, 2, 3, 4]
  expect third.parties[1].address == "Hull" and third.parties[1].aliases == ["Bo", "Pri"]
}

test "a surname is asked about once a later party shares it" {
  document = "Okafor rang from PRIYA@mail.example."
  var second = begin(first_key(), document, [("Daniel Okafor", "Husband")])
  expect review.of(second).open_questions() == 1 and copy_of(second) is none
  answer_with(edit second, [4])
  sent = "[Husband surname] rang from [Email 1, spelling 2]."
  expect copy_of(second) == sent
  expect key_of(second).key.restore(sent) == document
  expect key_of(second).key.restore(first_copy) == first_document
  expect copy_of(begin(key_of(second), document)) is none
}

test "a document that says one of the case's stand-ins has no copy" {
  var second = begin(first_key(), "The form says [Claimant] here.")
  expect review.of(second).clashes == ["[Claimant]"] and copy_of(second) is none
  second.set_document("The form says (Claimant) here.")
  expect copy_of(second) == "The form says (Claimant) here."

  // No copy has had this one, but the key restores it.
  expect copy_of(begin(first_key(), "[Witness surname's] box")) is none
}

test "a new stand-in isn't one that an earlier document says" {
  first = begin(none, "The form says [Email 1].")
  second = begin(key_of(first), "Write to tom@mail.example.")
  expect copy_of(first) == "The form says [Email 1]."
  expect copy_of(second) == "Write to [Email 1, spelling 2]."
  expect key_of(second).key.restore("The form says [Email 1]. Write to [Email 1, spelling 2].")
    == "The form says [Email 1]. Write to tom@mail.example."
}

test "each document settles its own order of figures" {
  first = begin(none, "She fell on 25/03/2021.")
  var second = begin(key_of(first), "She rang on 03/04/2021.")
  expect copy_of(first) == "She fell on [30/01/2020]." and review.of(second).needs_order()
  second.order = :month_first
  expect copy_of(second) == "She rang on [01/09/2020]."

  var third = begin(key_of(second), "She rang on 03/04/2021.")
  expect review.of(third).needs_order()
  third.order = :day_first
  expect copy_of(third) == "She rang on [08/02/2020]."
}

test "a family keeps its stand-in, though a later role changes how labels are joined" {
  var first = begin(none, "The Itos came.", [("Al Ito", "Buyer"), ("Bo Ito", "Seller")])
  span = review.of(first).items[0].span
  first.answer(span, :means([1, 2]))
  var second = begin(key_of(first), "The Itos left.", [("Cy Wu", "Son and Heir")])
  second.answer(span, :means([1, 2]))
  expect copy_of(second) == "The [Buyer and Seller family] left."
}

pub fn okafors_key(document: Str = "Okafor fell. Okafor helped.") -> KeyFile {
  var first = begin(none, document, [("Margaret Okafor", "Claimant"), ("Daniel Okafor", "Husband")])
  answer_with(edit first, [1, 2])
  key_of(first)
}

fn sent_again(draft: Str, file: KeyFile, accepted: [Text] = []) -> Matter {
  send_again(file, restoration.of_pasted(draft, file), accepted) else panic("the key is too old")
}

// Where each name that's still open begins.
fn asked(written: Matter) -> List<Int> {
  review.of(written).items.filter(item => item.is_open()).map(item => item.span.start)
}

test "a draft goes out again as it came, and only a name that's added is asked about" {
  draft = "[Husband surname] helped when [Claimant surname] fell."
  var again = sent_again(draft, okafors_key())
  expect again.document == "Okafor helped when Okafor fell." and copy_of(again) == draft
  again.set_document("Okafor helped when Okafor fell.\nOkafor agrees.")
  expect asked(again) == [32]
  again.answer(Span { start: 0, end: 6 }, :means([1]))
  answer_with(edit again, [2])
  expect copy_of(again)
    == "[Claimant surname] helped when [Claimant surname] fell.\n[Husband surname] agrees."
  again.set_document("Okafor helped after Okafor fell.\nOkafor agrees.")
  expect asked(again) == [0, 20]
}

test "a name that the editor wrote, retyped or lengthened is asked about, but not for an ending" {
  draft = "[claimant surname], Okafor, [Husband surname]s, [Husband surname]'s, [Claimant surname]"
  again = sent_again(draft, okafors_key(), accepted: ["[claimant surname]"])
  expect again.document == "Okafor, Okafor, Okafors, Okafor's, Okafor"
    and asked(again) == [0, 8, 16]
  expect review.of(again).items[3..].map(item => item.answer) == [:means([2]), :means([1])]
}

test "an unedited copy goes out again with its answers, whatever became of its line ends" {
  document = "A\r\nB\r\nC\nOkafor\r\nOkafor"
  again = sent_again("A\nB\nC\n[Claimant surname]\n[Husband surname]", okafors_key(document))
  expect again.document == document
  expect copy_of(again) == "A\r\nB\r\nC\n[Claimant surname]\r\n[Husband surname]"
}

test "a surname that's put back is asked about if a party is then added who shares it" {
  var again = sent_again("[Claimant surname] fell.", first_key())
  expect copy_of(again) == "[Claimant surname] fell."
  again.put_party(Party { id: 0, name: "Daniel Okafor", role: "Husband" })
  expect asked(again) == [0]
}

test "a name that's put back doesn't pass unasked to someone else" {
  var first =
    begin(none, "bin D. Okafor", [("Margaret Okafor", "Claimant"), ("Daniel Okafor", "Husband")])
  answer_with(edit first, [1])
  expect copy_of(first) == "bin [Claimant initial and surname]"
  expect asked(sent_again("by [Claimant initial and surname]", key_of(first))) == [3]
}
