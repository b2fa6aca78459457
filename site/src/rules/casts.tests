test "a key's cast is refused if a label isn't its party's role, or a label or an id is another's" {
  sons = [1, 2].map(id => Party { id, name: "Ito", role: "Son" })
  expect checked_cast(sons, ["Son 1", "Son 2"]) == Cast().joined_by(sons, [])
  expect checked_cast(sons, ["Son 1", "Ito 2"]) is none
  expect checked_cast(sons, ["Son 1", "Son 1"]) is none
  expect checked_cast(sons, ["Son 1"]) is none
  expect checked_cast([sons[0], sons[0]], ["Son 1", "Son 2"]) is none
}

// A son, and a second party with this label, who has had the `former` ones.
pub fn cast_with(label: Str, former: [(Str, Int)]) -> Cast? {
  checked_cast(
    [Party { id: 1, name: "Ito", role: "Son" }, Party { id: 2, name: "Wu", role: label }],
    ["Son", label],
    former.map(((was, until)) => FormerLabel { party: 2, label: was, until }),
  )
}

test "a key's cast is refused if a former label is now another's, or was nobody's" {
  expect cast_with("Heir", [("Heir", 1), ("Carer", 2)]) is not none
  expect cast_with("Heir", [("SON", 1)]) is none
  expect checked_cast([], [], [FormerLabel { party: 1, label: "Son", until: 0 }]) is none
}

test "a stand-in is outdated while one of its parties has a label that it wasn't made with" {
  carried = [
    Entry { stand_in: "[Son]", original: "Ito", owner: :parties([1]) },
    Entry { stand_in: "[Heir]", original: "Wu", owner: :parties([2]) },
    Entry { stand_in: "[Son and Heir]", original: "Al", owner: :parties([1, 2]) },
    Entry { stand_in: "[Carer]", original: "Wu", owner: :parties([2]) },
    Entry { stand_in: "[Email 1]", original: "a@x.example", owner: :detail },
  ]
  expect cast_with("Carer", [("Heir", 3)])?.outdated(carried) == ["[Heir]", "[Son and Heir]"]
  expect cast_with("Heir", [("Heir", 3), ("Carer", 5)])?.outdated(carried) == ["[Carer]"]
}
