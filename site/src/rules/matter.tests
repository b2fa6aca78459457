test "a party that's removed doesn't pass its id on" {
  var matter = Matter(shift.pick(0))
  matter.put_party(Party { id: 0, name: "Ito", role: "Tenant" })
  matter.remove_party(1)
  matter.put_party(Party { id: 1, name: "Reyes", role: "Tenant" })
  matter.put_party(Party { id: 2, name: "Ana Reyes", role: "Tenant" })
  expect matter.parties.map(party => (party.id, party.name)) == [(2, "Ana Reyes")]
}

test "choices last through an edit, but not into another document" {
  var matter = Matter(shift.pick(0))
  matter.set_document("Leeds\n03/04/2021")
  (matter.order, matter.kept) = (:month_first, ["leeds"])
  matter.set_document("Leeds\n03/05/2021")
  expect matter.order == some(:month_first) and matter.kept == ["leeds"]
  matter.set_document("York\n06/07/2021")
  expect matter.order is none and matter.kept.is_empty()
}

test "a heading that two documents share doesn't carry one's choices into the other" {
  var matter = Matter(shift.pick(0))
  matter.set_document("CASE SUMMARY\nIto denies it.\nThe Boston lease was signed on 04/01/2021.")
  (matter.order, matter.kept) = (:month_first, ["boston"])
  matter.answer(Span { start: 13, end: 16 }, :means([1]))
  matter.set_document(
    "CASE SUMMARY\nShe fell on 25/03/2021, and was seen on 01/04/2021.\nIto denies it."
  )
  expect (matter.order, matter.kept, matter.answers) == (none, [], [])
}

test "choices last through an edit to a document that's all one paragraph" {
  var matter = Matter(shift.pick(0))
  matter.set_document("The Boston lease was signed on 04/01/2021.")
  (matter.order, matter.kept) = (:month_first, ["boston"])
  matter.set_document("The Boston leases were signed on 04/01/2021.")
  expect matter.order == some(:month_first) and matter.kept == ["boston"]
}

// Whether the order, the kept words and an answer on the first line outlast this change.
fn lasting(before: Str, after: Str) -> (Bool, Bool, Bool) {
  var matter = Matter(shift.pick(0))
  matter.set_document(before)
  (matter.order, matter.kept) = (:month_first, ["boston"])
  matter.answer(Span { start: 0, end: 3 }, :leave)
  matter.set_document(after)
  (matter.order is not none, not matter.kept.is_empty(), not matter.answers.is_empty())
}

fn story(name: Str, paragraphs: Int) -> Text {
  List.filled_by(paragraphs, i => "{"{name} ".repeat(12)}{i}.\n").join("")
}

test "no choice passes to a document that only shares its headings" (old_size: u8, new_size: u8) {
  (before, after) = (story("Ann", 2 + old_size % 9), story("Bob", 2 + new_size % 9))
  expect lasting("Ito v Bell\n{before}Signed", "Ito v Bell\n{after}Signed") == (false, false, false)
}

test "every choice outlasts typing, adding, cutting and reordering" (size: u8, at: u16) {
  (head, body) = ("Ito v Bell\n", story("Ann", 1 + size % 9))
  cut = Int(at) % body.size
  for edited in [
    "{body[..cut]}x{body[cut..]}",
    body[..cut] + body[cut + 1..],
    body + story("Bob", 20),
    "",
    body.lines().reversed().map(line => "{line}").join("\n"),
  ] {
    expect lasting(head + body, head + edited) == (true, true, true)
  }
}
