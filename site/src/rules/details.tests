fn details_in(text: Str) -> List<Text> {
  prose = Prose(text)
  find(prose).map(detail => "{detail.kind.name}: {prose.at(detail.span)}")
}

test "contact details are known by their shape" {
  expect details_in("At 221b Old Mill Rd, London EC1A 1BB (a.ito99@mail.example).")
    == ["street: 221b Old Mill Rd", "postcode: EC1A 1BB", "email: a.ito99@mail.example"]
  expect details_in("Call +44 113 496 0123, (212) 555-0142 or her (07700 900123).")
    == ["phone: +44 113 496 0123", "phone: (212) 555-0142", "phone: 07700 900123"]
}

test "sums and courts aren't contact details" {
  expect details_in("In 2019 Leeds County Court awarded 1 250 000 000, or 3 @ 40.").is_empty()
}
