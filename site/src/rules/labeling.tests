fn labels_for(roles: [Str]) -> List<Text> { labels_after([], roles) }

// The labels once these roles have joined the `earlier` ones, in a case that also has `others`.
fn labels_after(earlier: [Str], roles: [Str], others: [Text] = []) -> List<Text> {
  listed = (earlier.list() + roles.list()).map(role => Party { id: 0, name: "", role })
  settled = choose(listed[..earlier.size], [], Taken {})
  taken = Taken { roles: earlier.map(role => "{role}"), stand_ins: settled + others.list() }
  choose(listed, settled, taken)
}

test "parties with one role are numbered" {
  expect labels_for(["Witness", "Claimant", " witness"]) == ["Witness 1", "Claimant", "witness 2"]
  expect labels_for(["Witness 1", "Witness", "Witness"]) == ["Witness 1", "Witness 2", "Witness 3"]
}

test "an earlier party keeps its label, and a new one with its role is numbered from 2" {
  expect labels_after(["Witness"], ["Witness", "witness"]) == ["Witness", "Witness 2", "witness 3"]
  expect labels_after(["Son", "Son"], ["Son"]) == ["Son 1", "Son 2", "Son 3"]
  expect labels_after(["Son", "Son 2"], ["Son"]) == ["Son", "Son 2", "Son 3"]
  expect labels_after(["Son"], ["Nurse", "Nurse"]) == ["Son", "Nurse 1", "Nurse 2"]
}

test "a new party is numbered if its stand-ins would read like the case's" {
  expect labels_after(["Surgeon family"], ["Surgeon"]) == ["Surgeon family", "Surgeon 2"]
  expect labels_after([], ["Address", "Address"], others: ["Address 1"])
    == ["Address 2", "Address 3"]
  expect labels_after(["Son", "Heir"], ["Son and Heir"], others: ["SON AND HEIR SURNAME'S"])
    == ["Son", "Heir", "Son and Heir 2"]
}
