// A party's role changes as its case goes on.
import ./cases
import ./key_file { KeyFile }
import ./matter { Matter }
import ./old_keys { key_without_former_labels, opened, witness_copy, witness_document }
import ./parties { Party }
import ./restoration
import ./review
import ./setup { answer_with, begin, copy_of, key_of, recast }

pub const joined_document =
  "Priya Nair saw Margaret Okafor on 12 March 2021. Nair's note came from priya@mail.example."

pub const joined_copy = "[Second Defendant] saw [Claimant] on [17 January 2020]. [Second Defendant surname's] note came from [Email 1]."

const margaret = 1
const priya = 2

// The key of the case's first document, in which Priya Nair is the Witness.
fn witness_key() -> KeyFile { opened(key_without_former_labels) }

pub fn joined() -> Matter {
  recast(begin(witness_key(), joined_document), [(priya, "Second Defendant")])
}

fn labels(written: Matter) -> List<Text> { review.of(written).cast.labels }

test "a new role is used from its document on, and every copy still restores" {
  expect copy_of(joined()) == joined_copy
  third = begin(key_of(joined()), "Nair rang.")
  expect labels(third) == ["Claimant", "Second Defendant"]
  expect copy_of(third) == "[Second Defendant surname] rang."

  newest = key_of(third).key
  expect newest.restore(witness_copy) == witness_document
  expect newest.restore(joined_copy) == joined_document
  expect review.of(begin(key_of(third), "The [Witness] box")).clashes == ["[Witness]"]
}

test "an address and a heading have the new role" {
  second = recast(
    begin(witness_key(), "Margaret Okafor left 14 Alder Row to Priya Nair. OKAFOR signed."),
    [(margaret, "Deceased"), (priya, "Carer")],
  )
  expect copy_of(second)
    == "[Deceased] left [Deceased address] to [Carer]. [DECEASED SURNAME] signed."
}

test "a role that's taken is numbered from 2" {
  second =
    recast(begin(witness_key(), "Priya Nair and Margaret Okafor sue."), [(priya, "Claimant")])
  expect copy_of(second) == "[Claimant 2] and [Claimant] sue."
}

test "a draft goes out again in the new role, and changing it back is no change" {
  draft = "[Witness] helped [Claimant]."
  again = cases.send_again(witness_key(), restoration.of_pasted(draft, witness_key()), [])
    else panic("the key can't be continued")
  changed = recast(again, [(priya, "Second Defendant")])
  expect copy_of(changed) == "[Second Defendant] helped [Claimant]."
  expect recast(changed, [(priya, "Carer"), (priya, "Witness")]) == again
    and copy_of(again) == draft
}

test "answers and kept words stay, and a mention of several parties has the new role" {
  var second =
    begin(witness_key(), "We met the Okafors. Okafor left.", [("Daniel Okafor", "Husband")])
  second.answer(review.of(second).items[0].span, :means([margaret, 3]))
  answer_with(edit second, [margaret])
  second.kept = ["leeds"]
  changed = recast(second, [(margaret, "Deceased")])
  expect copy_of(changed) == "We met the [Deceased and Husband family]. [Deceased surname] left."
  expect (changed.answers, changed.kept, changed.shift)
    == (second.answers, second.kept, second.shift)

  // So it does if an earlier document had that mention.
  var third = recast(begin(key_of(second), "We met the Okafors."), [(3, "Widower")])
  third.answer(review.of(third).items[0].span, :means([margaret, 3]))
  expect copy_of(third) == "We met the [Claimant and Widower family]."
}

test "whoever had a role first keeps its label, wherever they are in the list" {
  second = recast(begin(witness_key(), ""), [(priya, "Defendant"), (margaret, "Defendant")])
  expect labels(second) == ["Defendant 2", "Defendant"]
  expect labels(recast(second, [(priya, "Carer"), (margaret, "Defendant")]))
    == ["Defendant 2", "Carer"]

  with_tom = begin(witness_key(), "", [("Tom Reyes", "Defendant")])
  expect labels(recast(with_tom, [(priya, "Defendant")]))
    == ["Claimant", "Defendant 2", "Defendant"]

  var with_more = recast(begin(witness_key(), ""), [(priya, "Defendant")])
  for name in ["Al Wu", "Bo Ito"] {
    with_more.put_party(Party { id: 0, name, role: "Defendant" })
  }

  expect labels(with_more) == ["Claimant", "Defendant", "Defendant 2", "Defendant 3"]
}

test "a label that's been given up never passes to someone else" {
  swapped = recast(begin(witness_key(), ""), [(margaret, "Witness"), (priya, "Claimant")])
  expect labels(swapped) == ["Witness 2", "Claimant 2"]
  expect labels(recast(swapped, [(margaret, "Claimant")])) == ["Claimant", "Claimant 2"]

  third = begin(key_of(joined()), "", [("Al Wu", "Witness"), ("Bo Ito", "witness")])
  expect labels(third) == ["Claimant", "Second Defendant", "Witness 2", "witness 3"]
  expect labels(recast(third, [(margaret, "Witness")]))[0] == "Witness 4"
}

test "a party that goes back to a role in a later document has its old stand-ins" {
  third = recast(begin(key_of(joined()), "Nair rang."), [(priya, "Witness")])
  expect copy_of(third) == "[Witness surname] rang."
  expect key_of(third).key.entries == key_of(joined()).key.entries
  expect copy_of(begin(key_of(third), "Priya Nair left.")) == "[Witness] left."
}

test "a role that's only put right in its case, or cut short, has no number" {
  for (typed, meant) in [
    ("WITNESS", "Witness"), ("Witness surname", "Witness"), ("Witness 2", "Witness"),
  ] {
    first = begin(none, "Priya Nair", [("Priya Nair", typed)])
    expect copy_of(recast(begin(key_of(first), "Priya Nair"), [(1, meant)])) == "[Witness]"
  }
}

test "a detail keeps its number when a label that it stepped over is given up" {
  first = begin(none, "Elm House is near 3 Mill Lane.", [("Elm House", "Address 1")])
  second = recast(begin(key_of(first), "9 Oak Road, 3 Mill Lane"), [(1, "Home")])
  expect copy_of(first) == "[Address 1] is near [Address 2]."
  expect copy_of(second) == "[Address 3], [Address 2]"
  expect labels(recast(second, [(1, "Address 2")])) == ["Address 2 2"]
}
