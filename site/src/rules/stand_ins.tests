test "a detail keeps the number that it had in the case, and a new one takes the next" {
  cast = Cast().joined_by([Party { id: 1, name: "Elm House", role: "Address 2" }], [])
  var numbering = Numbering(cast, [
    Entry { stand_in: "[Address 1, spelling 2]", original: "3 Mill Lane", owner: :detail },
    Entry { stand_in: "[Address 2]", original: "Elm House", owner: :parties([1]) },
    Entry { stand_in: "[Web address 1]", original: "x.com/", owner: :detail },
    Entry { stand_in: "[Address 3]", original: "9 Oak Road", owner: :detail },
  ])
  expect numbering.label(:street, "1 Ash Way") == "Address 4"
  expect numbering.label(:street, "9 OAK ROAD") == "Address 3"
  expect numbering.label(:street, "3 Mill Lane") == "Address 1"
  expect numbering.label(:web, "y.com") == "Web address 2"
  expect numbering.label(:web, "X.com") == "Web address 1"
}

test "a key's cast is refused if a label isn't its party's role, or a label or an id is another's" {
  sons = [1, 2].map(id => Party { id, name: "Ito", role: "Son" })
  expect checked_cast(sons, ["Son 1", "Son 2"]) == Cast().joined_by(sons, [])
  expect checked_cast(sons, ["Son 1", "Ito 2"]) is none
  expect checked_cast(sons, ["Son 1", "Son 1"]) is none
  expect checked_cast(sons, ["Son 1"]) is none
  expect checked_cast([sons[0], sons[0]], ["Son 1", "Son 2"]) is none
}

// A son, and a second party with this label, who has had the `former` ones.
fn cast_with(label: Str, former: [(Str, Int)]) -> Cast? {
  checked_cast(
    [Party { id: 1, name: "Ito", role: "Son" }, Party { id: 2, name: "Wu", role: label }],
    ["Son", label],
    former.map(((was, until)) => FormerLabel { party: 2, label: was, until }),
  )
}

test "a key's cast is refused if a former label is now another's, or was nobody's" {
  expect cast_with("Heir", [("Heir", 1), ("Carer", 2)]) is not none
  expect cast_with("Heir", [("SON", 1)]) is none
  expect checked_cast([], [], [FormerLabel { party: 1, label: "Son", until: 0 }]) is none
}

test "a stand-in is outdated while one of its parties has a label that it wasn't made with" {
  carried = [
    Entry { stand_in: "[Son]", original: "Ito", owner: :parties([1]) },
    Entry { stand_in: "[Heir]", original: "Wu", owner: :parties([2]) },
    Entry { stand_in: "[Son and Heir]", original: "Al", owner: :parties([1, 2]) },
    Entry { stand_in: "[Carer]", original: "Wu", owner: :parties([2]) },
    Entry { stand_in: "[Email 1]", original: "a@x.example", owner: :detail },
  ]
  expect cast_with("Carer", [("Heir", 3)])?.outdated(carried) == ["[Heir]", "[Son and Heir]"]
  expect cast_with("Heir", [("Heir", 3), ("Carer", 5)])?.outdated(carried) == ["[Carer]"]
}

test "a former label still keeps a detail from its number, and two labels from reading as it" {
  cast = cast_with("Heir", [("Email 1", 0), ("Son and Heir", 0)]) else panic("it's refused")
  var numbering = Numbering(cast, [])
  expect numbering.label(:email, "a@x.example") == "Email 2"
  expect cast.labels_of([1, 2]) == "Son + Heir"
}
