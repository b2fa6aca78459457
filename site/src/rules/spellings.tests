fn texts(party: Party, form: Form) -> List<Text> {
  var found = List<Text>()
  for spelling in of_all([party]) {
    if spelling.form == form { found.push_unique(spelling.text) }
  }

  found
}

test "a person's initials, surnames and given names are gathered" {
  party = Party { id: 1, name: "Ms Anna Mae Lloyd-Jones", role: "Claimant" }
  expect texts(party, :full)
    == ["Anna Mae Lloyd-Jones", "Anna Lloyd-Jones", "Anna M. Lloyd-Jones", "Mae Lloyd-Jones"]
  expect texts(party, :surname) == ["Lloyd", "Jones", "Lloyd-Jones"]
  expect texts(party, :initials) == ["A.L.", "AL", "A.M.L.J.", "AMLJ"]
  expect texts(party, :given) == ["Anna", "Anna Mae"]
  expect texts(party, :family) == ["Lloyd-Joneses"]
}

test "an organization may be cut short" {
  party = Party { id: 1, name: "The Bank of Arden Ltd", role: "Lender", kind: :organization }
  expect texts(party, :short) == ["Bank of Arden Ltd", "Bank of Arden", "Bank"]
  expect texts(party, :initials) == ["B.A.", "BA"]
}

test "every spelling of an address has its street" {
  party = Party { id: 1, name: "Ito", role: "Tenant", address: "Flat 2, 14 Alder Row, Leeds" }
  expect texts(party, :address) == [
    "Flat 2, 14 Alder Row, Leeds",
    "Flat 2, 14 Alder Row",
    "14 Alder Row, Leeds",
    "14 Alder Row",
  ]
  expect texts(party, :street) == ["Alder Row, Leeds", "Alder Row"]
}

test "any party can be spelled" (party: Party) { _ = of_all([party]) }
