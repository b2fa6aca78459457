test "a party that's removed doesn't pass its id on" {
  var matter = Matter(shift.pick(0))
  matter.put_party(Party { id: 0, name: "Ito", role: "Tenant" })
  matter.remove_party(1)
  matter.put_party(Party { id: 1, name: "Reyes", role: "Tenant" })
  matter.put_party(Party { id: 2, name: "Ana Reyes", role: "Tenant" })
  expect matter.parties.map(party => (party.id, party.name)) == [(2, "Ana Reyes")]
}

test "choices last through an edit, but not into another document" {
  var matter = Matter(shift.pick(0))
  matter.set_document("Leeds\n03/04/2021")
  (matter.order, matter.kept) = (:month_first, ["leeds"])
  matter.set_document("Leeds\n03/05/2021")
  expect matter.order == some(:month_first) and matter.kept == ["leeds"]
  matter.set_document("York\n06/07/2021")
  expect matter.order is none and matter.kept.is_empty()
}
