import ./parties { Party }
import ./review
import ./setup { begin, copy_of, key_of, recast }

// The note's sentences once a second document has made these changes to the `first` roles.
fn sentences(first: [Str], changes: [(Int, Str)]) -> List<Text> {
  second = recast(begin(key_of(begin(none, "", first.map(role => ("Ito", role)))), ""), changes)
  between(second.earlier_cast(), review.of(second).cast).map(change => change.sentence())
}

test "each label that has changed gets a sentence, in the list's order" {
  expect sentences(["Claimant", "Son", "Witness"], [(3, "Nurse"), (3, "Carer"), (1, "Deceased")])
    == ["[Deceased] was [Claimant] before.", "[Carer] was [Witness] before."]
  expect sentences(["Claimant", "Witness"], [(2, "Claimant")])
    == ["[Claimant 2] was [Witness] before."]
  expect sentences(["Son [A]"], [(1, "Son [B]")]) == ["[Son (B)] was [Son (A)] before."]
}

test "there's no sentence for a role that's changed back, or that leaves the label as it was" {
  expect sentences(["Son", "Son"], [(1, "Heir"), (1, "Son")]).is_empty()
  expect sentences(["Son", "Son"], [(2, "Son 2")]).is_empty()
}

test "labels that are given up stay out of use, for a new party and for a new detail" {
  var first = begin(none, "Elm House is near 3 Mill Lane. Priya Nair lives there.")
  first.put_party(Party { id: 0, name: "Elm House", role: "Address 1", kind: :term })
  first.put_party(Party { id: 0, name: "Priya Nair", role: "Witness" })
  first_copy = "[Address 1] is near [Address 2]. [Witness] lives there."
  expect copy_of(first) == first_copy

  document = "Tom Reyes saw Priya Nair at 9 Oak Road, near Elm House and 3 Mill Lane."
  var second = recast(begin(key_of(first), document), [(1, "Home"), (2, "Carer")])
  second.put_party(Party { id: 0, name: "Tom Reyes", role: "Witness" })
  second_copy = "[Witness 2] saw [Carer] at [Address 3], near [Home] and [Address 2]."
  expect copy_of(second) == second_copy
  expect between(second.earlier_cast(), review.of(second).cast).map(change => change.sentence())
    == ["[Home] was [Address 1] before.", "[Carer] was [Witness] before."]

  newest = key_of(second).key
  expect newest.restore(first_copy) == first.document and newest.restore(second_copy) == document
}
