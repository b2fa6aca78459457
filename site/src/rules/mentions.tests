const cast: List<Party> = [
  Party { id: 1, name: "Margaret Okafor", role: "Claimant", address: "14 Alder Street, Leeds" },
  Party { id: 2, name: "Daniel Okafor", role: "Husband", aliases: ["Danny", "d.o@mail.example"] },
  Party { id: 3, name: "Will Reyes", role: "Surgeon" },
  Party { id: 4, name: "Northgate & Sons Ltd", role: "Defendant", kind: :organization },
  Party { id: 5, name: "Seán O'Neil", role: "Witness" },
]

// Each mention's text, and the ids of its candidates.
fn found_in(text: Str) -> List<Text> {
  prose = Prose(text)
  find(prose, cast).map(mention => {
    "{prose.at(mention.span)}={mention.candidates.map(candidate => "{candidate.party}").join("|")}"
  })
}

fn doubts_in(text: Str) -> List<Doubt?> { find(Prose(text), cast).map(mention => mention.doubt) }

test "names are found in each of their forms" {
  expect found_in("MARGARET\nOKAFOR, D. Okafor, M.O. and Danny sued Northgate and Sons, Limited.")
    == ["MARGARET\nOKAFOR=1", "D. Okafor=2", "M.O.=1", "Danny=2", "Northgate and Sons, Limited=4"]
  expect found_in(
    "Sean O’Neil wrote to d.o@mail.example from 14 Alder St., Leeds, or Alder Street."
  ) == ["Sean O’Neil=5", "d.o@mail.example=2", "14 Alder St., Leeds=1", "Alder Street=1"]
}

test "a shared surname has both candidates, whatever is around it" {
  expect found_in("Mrs Okafor, Okafor's son, the Okafors, okafor. Ask Margaret. Okafor knows.")
    == ["Okafor=1|2", "Okafor's=1|2", "Okafors=1|2", "okafor=1|2", "Margaret=1", "Okafor=1|2"]
  expect found_in("See Exhibit D. Okafor denies it.") == ["Okafor=1|2"]
  expect found_in("Margaret\n\nOkafor") == ["Margaret=1", "Okafor=1|2"]
  expect found_in("Margaret's Okafor cousins") == ["Margaret's=1", "Okafor=1|2"]
}

test "a possessive is taken with the name, and a closing quote or a sentence's stop isn't" {
  expect found_in("Reyes' notes say 'ask Reyes' and ‘not Reyes’ but M.O.’s don't.")
    == ["Reyes'=3", "Reyes=3", "Reyes=3", "M.O.’s=1"]
  expect found_in("It was signed M.O. The rest wasn't.") == ["M.O=1"]
}

test "a name is found even if a quotation mark joins it to the next" {
  expect found_in("Margaret’Margaret") == ["Margaret=1", "Margaret=1"]
}

test "parts of other words aren't mentions" {
  expect found_in("Mr M. O'Brien will do so at LS6 2MO, in Reyesville, for H.M.O. patients.")
    .is_empty()
}

test "a name that may be someone else's is doubted" {
  expect doubts_in("Later Reyes met Ana Reyes, J. Reyes, Margaret Thatcher and Will Reyes Jr.") == [
    none, :longer_name("Ana Reyes"), :longer_name("J. Reyes"), :longer_name("Margaret Thatcher"),
    :longer_name("Will Reyes Jr"),
  ]
  expect doubts_in("Mr Reyes told Mrs Reyes.") == [:mixed_titles, :mixed_titles]
  expect doubts_in("Reyes & Wesson") == [:longer_name("Reyes & Wesson")]
  expect doubts_in("Mr and Mrs Reyes") == [:mixed_titles]
  expect doubts_in("Mr Reyes, or Surgeon Reyes, or Dr. Reyes") == [none, none, none]
  expect doubts_in("Will it do? DO NOT ask reyes.") == [:plain_word, :plain_word, :plain_word]
}

test "a name whose first part has no letters does no harm" {
  expect find(Prose("- a"), [Party { id: 1, name: "- a", role: "Tenant" }]).is_empty()
}

test "an address is found with the punctuation that it was listed with" {
  tenant = Party { id: 1, name: "Ito", role: "Tenant", address: "Apt. #4, 12 Oak Street" }
  expect find(Prose("Apt. #4, 12 Oak St"), [tenant]).map(mention => mention.span)
    == [Span { start: 0, end: 18 }]
}
