import ./casts { cast_with }
import ./parties { Party }

test "a detail keeps the number that it had in the case, and a new one takes the next" {
  cast = Cast().joined_by([Party { id: 1, name: "Elm House", role: "Address 2" }], [])
  var numbering = Numbering(cast, [
    Entry { stand_in: "[Address 1, spelling 2]", original: "3 Mill Lane", owner: :detail },
    Entry { stand_in: "[Address 2]", original: "Elm House", owner: :parties([1]) },
    Entry { stand_in: "[Web address 1]", original: "x.com/", owner: :detail },
    Entry { stand_in: "[Address 3]", original: "9 Oak Road", owner: :detail },
  ])
  expect numbering.label(:street, "1 Ash Way") == "Address 4"
  expect numbering.label(:street, "9 OAK ROAD") == "Address 3"
  expect numbering.label(:street, "3 Mill Lane") == "Address 1"
  expect numbering.label(:web, "y.com") == "Web address 2"
  expect numbering.label(:web, "X.com") == "Web address 1"
}

test "a former label still keeps a detail from its number" {
  cast = cast_with("Heir", [("Email 1", 0), ("Son and Heir", 0)]) else panic("it's refused")
  var numbering = Numbering(cast, [])
  expect numbering.label(:email, "a@x.example") == "Email 2"
}
