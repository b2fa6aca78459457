test "a party that's removed doesn't pass its id on" {
  var matter = Matter(shift.pick(0))
  matter.put_party(Party { id: 0, name: "Ito", role: "Tenant" })
  matter.remove_party(1)
  matter.put_party(Party { id: 1, name: "Reyes", role: "Tenant" })
  matter.put_party(Party { id: 2, name: "Ana Reyes", role: "Tenant" })
  expect matter.parties.map(party => (party.id, party.name)) == [(2, "Ana Reyes")]
}
