import ./helpers { stand_ins_in }
import ./setup { copy_of, matter_of }

const cast: List<Party> = [
  Party { id: 0, name: "Margaret Okafor", role: "Claimant" },
  Party { id: 0, name: "Daniel Okafor", role: "Witness" },
  Party { id: 0, name: "Tomás Reyes", role: "Witness" },
]

test "names become labels, dates move together and details are numbered" {
  document = """
    MARGARET OKAFOR
    Margaret Okafor, of 14 Alder Row, saw Dr Reyes on 9 March 2021. Reyes' note of 2021-03-12 to
    M.O. at Alder Row came from t@x.example, and Daniel's from d@x.example and T@X.example.
    """
  expected = """
    [CLAIMANT]
    [Claimant], of [Claimant address], saw Dr [Witness 2 surname] on [14 January 2020]. [Witness 2 surname's] note of [2020-01-17] to
    [Claimant initials] at [Claimant street] came from [Email 1], and [Witness 1 first name's] from [Email 2] and [Email 1, spelling 2].
    """
  expect copy_of(matter_of(document, parties: cast)) == expected
}

test "nothing can be sent until each shared surname has an answer of its own" {
  var matter = matter_of("Okafor told Okafor about the Okafors and Okafor.", parties: cast)
  spans = of(matter).items.map(item => item.span)
  choices: List<Answer> = [:means([1]), :means([2]), :means([1, 2]), :leave]
  for i, answer in choices {
    expect of(matter).open_questions() == 4 - i and copy_of(matter) is none
    matter.answer(spans[i], answer)
  }

  expect copy_of(matter)
    == "[Claimant surname] told [Witness 1 surname] about the [Claimant and Witness 1 family] and Okafor."
}

// The copy of "The Okafors came.", answered with "All of them".
fn sent_for_family(members: [(Text, Text)]) -> Text? {
  var matter = matter_of("The Okafors came.")
  for (given, role) in members {
    matter.put_party(Party { id: 0, name: "{given} Okafor", role })
  }

  item = of(matter).items[0]
  matter.answer(item.span, :means(try item.mention()?.candidates.map(candidate => candidate.party)))
  copy_of(matter)
}

test "a name that means three parties has all three roles" {
  expect sent_for_family([("Margaret", "Claimant"), ("Daniel", "Husband"), ("Ruth", "Daughter")])
    == "The [Claimant and Husband and Daughter family] came."
}

test "a name that means any number of parties has each one's role, and nothing of their names" {
  (size, role) = (each(1..=12), each("Cousin", "Son and Heir"))
  members = List.filled_by(size, i => ("Ann{"a".repeat(i)}", "{role} {i + 1}"))
  joiner = if role == "Cousin" { " and " } else { " + " }
  expect sent_for_family(members)
    == "The [{members.map(member => member.1).join(joiner)} family] came."
}

test "a date that could be two days is asked about, unless another date settles it" {
  var matter = matter_of("03/09/2021", parties: cast)
  expect copy_of(matter) is none
  matter.order = :month_first
  expect copy_of(matter) == "[01/14/2020]"
  expect copy_of(matter_of("09/03/2021, 25/03/2021", parties: cast)) == "[14/01/2020], [30/01/2020]"
}

test "an editor can use a party's name where the document had only the surname" {
  review = of(matter_of("Reyes", parties: cast))
  expect review.outgoing()?.key.restore("[Witness 2's] view") == "Tomás Reyes’s view"
}

test "a role that gives a name away is noticed" {
  var matter = matter_of("", parties: cast)
  matter.put_party(Party { id: 0, name: "Ana Ito", role: "Okafor's doctor" })
  expect of(matter).cast.revealing().map(party => party.name) == ["Ana Ito"]
}

const scraps: List<Text> = [
  "Margaret", "Okafor", "OKAFOR", "Daniel", "D.", "M.O.", "Reyes", "Tomas", "Mrs", "Mr", "'s", "’",
  "[", "]", "[Claimant]", "9", "March", "2021", "03/04/2021", "of", "14 Alder Row", "a@b.example",
  "and", ",", ".", "-", "\n", "\r\n\r\n", "Leeds", "王", "0113 496 0123", "www.", ".com", "/",
  "25/3", "K", "A.", "danielokafor",
]

fn document_of(picks: [(u8, Bool)]) -> Text {
  picks
    .map(((pick, is_spaced)) => scraps[Int(pick) % scraps.size] + if is_spaced { " " } else { "" })
    .join("")
}

// Answers every question, taking the candidates in turn.
fn answered(document: Str) -> Matter {
  var matter = matter_of(document, parties: cast)
  matter.order = :day_first
  for i, item in of(matter).items {
    mention = item.mention() else continue
    matter.answer(item.span, :means([mention.candidates[i % mention.candidates.size].party]))
  }

  matter
}

test "any jumble is restored exactly, with no listed name left in the copy" (
  picks: List<(u8, Bool)>,
) {
  document = document_of(picks)
  review = of(answered(document))
  outgoing = review.outgoing() else panic("a question is open")
  expect outgoing.key.restore(outgoing.text) == document
  for word in Prose(outgoing.text).words {
    expect word.folded is not "margaret" | "daniel" | "okafor" | "reyes" | "tomas"
  }
}

test "in any jumble, mentions of different parties get different stand-ins" (
  picks: List<(u8, Bool)>,
) {
  items = of(answered(document_of(picks))).items
  for a in items {
    for b in items { expect a.answer == b.answer or a.stand_in != b.stand_in }
  }
}

test "any text and any parties can be reviewed" (document: Text, party: Party) {
  var matter = matter_of("{document} {party.name} {party.address}", parties: cast)
  matter.put_party(party)
  review = of(matter)
  expect review.disguise.key.restore(review.disguise.text) == matter.document
}

test "hiding a leftover leaves none of it showing" (picks: List<(u8, Bool)>, which: Size) {
  var matter = matter_of(document_of(picks), parties: cast)
  before = of(matter).leftovers
  if before.is_empty() { return }
  hidden = before[which % before.size]
  matter.put_party(Party { id: 0, name: hidden.text, role: "Detail", kind: :term })
  expect of(matter).leftovers.all(leftover => leftover.folded != hidden.folded)
}

test "a role that reads like another's stand-in doesn't pass for a spelling of it" {
  var matter =
    matter_of("The Reyeses met Bo Bell at Elm House, Oak House and 3 Mill Lane.", parties: cast)
  matter.put_party(Party { id: 3, name: "Tomás Reyes", role: "Surgeon" })
  matter.put_party(Party { id: 0, name: "Bo Bell", role: "Surgeon family" })
  for name in ["Elm House", "Oak House"] {
    matter.put_party(Party { id: 0, name, role: "Address", kind: :term })
  }

  expect copy_of(matter)
    == "The [Surgeon family] met [Surgeon family 1] at [Address 1], [Address 2] and [Address 3]."
}

// The page writes each of these for itself, or for a party whose role is another of them.
const roles: List<Text> = [
  "Son",
  "son",
  "Son 1",
  "Son 2",
  "Son's",
  "Son family",
  "Son 1 family",
  "Son surname's",
  "Son address",
  "Heir",
  "Son and Heir",
  "Son and Heir surname",
  "Son (A)",
  "Son [A]",
  "Address",
  "Address 1",
  "Email",
]

test "whatever the roles, stand-ins that read alike have one owner" (picks: [u8; 4]) {
  var matter = matter_of(
    "Al Ito, of 3 Mill Lane, Al Ito's son, Bo Ito, Ito, Cy Bell, the Bells, Bell's aunt, Di Wu, 9 Elm Road, a@b.example"
  )
  for i, name in ["Al Ito", "Bo Ito", "Cy Bell", "Di Wu"] {
    matter.put_party(Party { id: 0, name, role: roles[Int(picks[i]) % roles.size] })
  }

  for item in of(matter).items {
    if item.is_open() { matter.answer(item.span, :means([1, 2])) }
  }

  entries = of(matter).outgoing()?.key.entries else panic("a question is open")
  readings = entries.map(entry => stand_ins_in(entry.stand_in)[0].lower_ascii())
  for i, entry in entries {
    first = entries[readings.find(readings[i]) else panic("it has no reading")]
    expect (entry.stand_in, entry.owner) == (entry.stand_in, first.owner)
  }
}
