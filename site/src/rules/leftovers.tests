fn leftovers_in(text: Str) -> List<Text> {
  find(Prose(text), Covered {}).map(leftover => leftover.text)
}

test "capitalized words are left over, in whole phrases" {
  expect leftovers_in("The van left Leeds County Court. Brown met Dr O'Neil and J.K. at eBay.")
    == ["Leeds County Court", "Brown", "O'Neil", "J.K", "eBay"]
}

test "a capital that has another reason isn't flagged" {
  expect leftovers_in("CASE SUMMARY\nOn Monday I told the Court. \"However,\" see Exhibit B.")
    .is_empty()
}

test "an ordinary word is flagged where it can only be a name" {
  expect leftovers_in("Mr. Still wrote to Ms Judge about Two Rivers.")
    == ["Still", "Judge", "Two Rivers"]
}

test "years, days and references are flagged, and small numbers aren't" {
  expect leftovers_in("In 2019, on the 16th, claim PI/0042 sought £48,500 for 5mg.")
    == ["2019", "16th", "PI/0042"]
}

test "a phrase is listed once, without the places that are already covered" {
  found = find(Prose("Leeds, LEEDS, Leeds"), Covered { spans: [Span { start: 14, end: 19 }] })
  expect found.map(leftover => leftover.spans.map(span => span.start)) == [[0, 7]]
}

test "a phrase doesn't begin with the s of a possessive" {
  expect leftovers_in("the wife's2021 note") == ["2021"]
  expect leftovers_in("THE COURT'S Leeds office") == ["Leeds"]
}
