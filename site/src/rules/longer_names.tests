import ./drawn_people { Person, Usage, person, shown }
import ./setup { reviewed }

test "a surname after someone else's initial, a particle or a wrapped name is asked about" {
  for (document, name, expected) in [
    ("Dr A. Patel saw her.", "Priya Patel", "[Who?]"),
    ("Dr I. Patel saw her.", "Priya Patel", "[Who?]"),
    ("Dr V. Patel saw her.", "Priya Patel", "[Who?]"),
    ("Ms P. Patel fell.", "Priya Patel", "[Party1 initial and surname]"),
    ("Ms Patel fell.", "Priya Patel", "[Party1 surname]"),
    ("Dr de Souza saw her.", "Maria Souza", "[Who?]"),
    ("Dr al-Rashid saw her.", "Sara Rashid", "[Who?]"),
    ("Ms de Souza came.", "Maria de Souza", "[Party1 surname]"),
    ("She was seen by John\nSmith at noon.", "Anna Smith", "[Who?]"),
    ("She was seen by John\n\nSmith went home.", "Anna Smith", "[Party1 surname]"),
  ] {
    expect (document, shown(document, [name]).join(" ")) == (document, expected)
  }
}

// Whether the last name in the document is asked about.
fn is_asked(document: Str, party: Party) -> Bool {
  reviewed(document, parties: [party]).items.last() is some(item) and item.is_open()
}

const surname_usages = [Usage.surname, :cut, :capitals, :possessive]

test "a surname is asked about after any initial but the party's own" (named: Person, pick: u8) {
  if named.listing is :title_only | :with_middle or named.given.words == named.surname.cut {
    return
  }

  surname = named.written(surname_usages[Int(pick) % surname_usages.size])
  for letter in "ABCDFGHIJKLMNOPQRSTUVWXYZØ".char_list() {
    is_own = named.given.words.starts_with("{letter}")

    // A role that's a letter doesn't make that letter a title.
    party = Party { id: 0, name: named.listed(), role: "V" }
    for gap in [" ", "", "  ", "\r\n"] {
      document = "Dr {letter}.{gap}{surname} came."
      if not is_own or surname == named.surname.words {
        expect (document, is_asked(document, party)) == (document, not is_own)
      }
    }
  }
}

test "an initial or a particle is noticed before any name that may be a surname" {
  party = person("Ruth James Ito", aliases: ["Ruth Wood", "Smith"])
  for name in ["James", "Wood", "Smith", "Itos", "R. Ito"] {
    for front in ["Dr A. ", "Dr de "] { expect is_asked("{front}{name} came.", party) }
  }

  expect not is_asked("Ms R. Smith came.", party)
  expect not is_asked("Ms A. Wood came.", person("Anna Ito", aliases: ["Anna Wood"]))
  expect is_asked("Dr\nJames came.", party) and is_asked("seen by mr\nbrown", person("Tom Brown"))
}

const particles: List<Text> = ["de ", "da ", "di ", "du ", "van ", "von ", "bin ", "al-", "el-"]

test "a surname is asked about after any particle that isn't in the party's name" {
  (own, other) = (each(0..=particles.size), each(0..particles.size))
  name = "Sara {particles.get(own) else ""}Rashid"
  for front in [particles[other], particles[other].upper_ascii(), "{particles[other].trim()}\n"] {
    document = "Dr {front}Rashid came."
    if own != other or not front.ends_with("-\n") {
      expect (document, is_asked(document, person(name))) == (document, own != other)
    }
  }

  expect is_asked("Dr van der Rashid came.", person(name)) == (name != "Sara van Rashid")
}

// What may come before a surname, and what joins the two on one line.
const lead_ins: List<(Text, Text)> = [
  ("John", " "), ("JOHN", " "), ("John.", " "), ("John,", " "), ("Mori-", ""), ("Mori &", " "),
  ("Mr", " "), ("Dr.", " "), ("Mr and Mrs", " "), ("Y.", " "), ("Y", " "), ("A", " "), ("I.", " "),
  ("Exhibit A.", " "), ("Exhibit S.", " "), ("de", " "), ("Then", " "), ("met", " "), ("Wife", " "),
  ("June", " "), ("Sam", " "), ("9", " "),
]

test "a line break before a surname changes no question, and a blank line ends the name" (
  named: Person,
  pick: u8,
) {
  party = person(named.listed())
  surname = named.written(surname_usages[Int(pick) % surname_usages.size])
  for (front, joint) in lead_ins {
    on_one_line = is_asked("Seen by {front}{joint}{surname}", party)
    for line_end in ["\n", " \r\n  "] {
      document = "Seen by {front}{line_end}{surname}"
      expect (document, is_asked(document, party)) == (document, on_one_line)
    }

    if front != "Mr and Mrs" { expect not is_asked("Seen by {front}\n\n{surname}", party) }
  }
}

test "a heading, a list's letter or a bullet above or before a party's name raises no question" {
  document = each(
    "Medical History\nAnna Ito fell.",
    "Medical History\nAnna fell.",
    "A. Anna Ito fell.",
    "Seen by John\n- Ito fell.",
    "See Mori et al Ito",
    "Mori v. Ito",
  )
  expect not is_asked(document, person("Anna Ito"))
}
