test "each swap is replaced, even in a document that already looks disguised" {
  document = "[Claimant] is Ito. Ito agrees."
  swaps =
    [14, 19].map(start => Swap { start, end: start + 3, owner: :parties([1]), label: "Claimant" })
  disguised = disguise(Key(document), swaps)
  expect disguised.text == "[Claimant] is [Claimant, spelling 2]. [Claimant, spelling 2] agrees."
  expect disguised.key.restore(disguised.text) == document
}

test "a name keeps the case's stand-in whatever its label now is, but a date doesn't" {
  name = Swap { start: 0, end: 3, owner: :parties([1]), label: "Claimant short name" }
  date = Swap { start: 5, end: 12, owner: :date, label: "14 January" }
  first = disguise(Key("Ito, 9 March"), [name, date])
  second = disguise(first.key.followed_by("Ito, 9 March, Ito", "000001", :day_first), [
    Swap { ..name, label: "Claimant alias" },
    Swap { ..date, label: "13 January" },
    Swap { start: 14, end: 17, owner: :parties([2]), label: "Witness surname" },
  ])
  expect second.text == "[Claimant short name], [13 January], [Witness surname]"
  expect second.key.restore(first.text) == "Ito, 9 March"
}

test "an outdated stand-in isn't used again, but still restores" {
  name = Swap { start: 0, end: 3, owner: :parties([1]), label: "Witness" }
  start = disguise(Key("Ito"), [name]).key.followed_by("Ito", "000001", :day_first)
  second = disguise(start, [Swap { ..name, label: "Carer" }], outdated: ["[Witness]"])
  expect second.text == "[Carer]" and second.key.restore("[Witness], [Carer]") == "Ito, Ito"
}
