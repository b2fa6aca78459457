const cast: List<Party> = [
  Party { id: 1, name: "Anna Hill", role: "Tenant", address: "14 May Street" },
  Party { id: 2, name: "Theresa May", role: "Landlord" },
]

fn found_in(text: Str) -> List<Text> {
  prose = Prose(text)
  find(prose, cast, :day_first).map(finding => match finding.subject {
    :name(_) => "name: {prose.at(finding.span)}"
    :date(_) => "date: {prose.at(finding.span)}"
    :detail(kind) => "{kind.name}: {prose.at(finding.span)}"
  })
}

test "where findings overlap, the likelier one is kept" {
  expect found_in("Ms May came on 3 May to 14 May Street.")
    == ["name: May", "date: 3 May", "name: 14 May Street"]
  expect found_in("In 2019 Anna Hill used hill@mail.example.")
    == ["name: Anna Hill", "email: hill@mail.example"]
}

test "what's left of a name that overlaps something else is still found" {
  expect found_in("Theresa May 5, 2019") == ["name: Theresa", "date: May 5, 2019"]
  expect found_in("Hill’s-desk@b.example") == ["name: Hill", "email: s-desk@b.example"]
  expect found_in("a@b.example.Anna Hill") == ["email: a@b.example.Anna", "name: Hill"]
}

test "a party gets the address that it's introduced with, and not one that it visits" {
  gathered =
    with_addresses(Prose("Theresa May, of 3 Mill Lane, and Anna Hill of 9 Elm Road."), cast)
  expect gathered.map(party => party.address) == ["14 May Street", "3 Mill Lane"]
  expect with_addresses(Prose("We met Theresa May at 3 Mill Lane."), cast) == cast
}
