import ./cases { begin, key_of }
import ./new_roles { recast }
import ./review

// The note's sentences once a second document has made these changes to the `first` roles.
fn sentences(first: [Str], changes: [(Int, Str)]) -> List<Text> {
  second = recast(begin(key_of(begin(none, "", first.map(role => ("Ito", role)))), ""), changes)
  between(second.earlier_cast(), review.of(second).cast).map(change => change.sentence())
}

test "each label that has changed gets a sentence, in the list's order" {
  expect sentences(["Claimant", "Son", "Witness"], [(3, "Nurse"), (3, "Carer"), (1, "Deceased")])
    == ["[Deceased] was [Claimant] before.", "[Carer] was [Witness] before."]
  expect sentences(["Claimant", "Witness"], [(2, "Claimant")])
    == ["[Claimant 2] was [Witness] before."]
  expect sentences(["Son [A]"], [(1, "Son [B]")]) == ["[Son (B)] was [Son (A)] before."]
}

test "there's no sentence for a role that's changed back, or that leaves the label as it was" {
  expect sentences(["Son", "Son"], [(1, "Heir"), (1, "Son")]).is_empty()
  expect sentences(["Son", "Son"], [(2, "Son 2")]).is_empty()
}
