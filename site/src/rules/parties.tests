fn labels_for(roles: [Str]) -> List<Text> {
  labels(roles.map(role => Party { id: 0, name: "", role }))
}

test "parties with one role are numbered" {
  expect labels_for(["Witness", "Claimant", " witness"]) == ["Witness 1", "Claimant", "witness 2"]
  expect labels_for(["Witness 1", "Witness", "Witness"]) == ["Witness 1", "Witness 2", "Witness 3"]
}
