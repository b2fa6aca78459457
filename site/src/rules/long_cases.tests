// Draws a case of several documents from phrases whose meaning is known, and reads all of its
// copies together, as the expert would.
import time { Date }
import ./helpers { Day, Form, read_date, stand_ins_in, written }
import ./key_file { KeyFile }
import ./matter { Matter }
import ./parties { Party }
import ./restoration
import ./review
import ./setup { begin, copy_of, key_of }
import ./written_dates { Order }

const people: List<Text> = ["Ada Ito", "Ben Ito", "Cyril Bell", "Dina Wu", "Eli Bell", "Fay Lund"]

// The page writes each of these for itself, or for a party whose role is another of them.
const roles: List<Text> = [
  "Son", "son", "Son 2", "Son surname", "Heir", "Son and Heir", "Email 1", "Email 2", "Address",
]

// Those with one `meaning` are spellings of one thing.
table Detail    | text: Str       | meaning: Str {
  email         | "a@x.example"   | "email a"
  shouted_email | "A@X.example"   | "email a"
  other_email   | "b@x.example"   | "email b"
  phone         | "0113 496 0123" | "phone a"
  dashed_phone  | "0113-496-0123" | "phone a"
  other_phone   | "0113 496 0999" | "phone b"
  street        | "3 Mill Lane"   | "street a"
  other_street  | "9 Elm Road"    | "street b"
  postcode      | "LS6 2QT"       | "postcode a"
  other_code    | "EC1A 1BB"      | "postcode b"
  site          | "x.com/a"       | "site a"
  slashed_site  | "X.com/a/"      | "site a"
  other_site    | "x.com/b"       | "site b"
}

// A number picks among the people who are listed so far.
type Phrase = whole(u8) | surname(u8) | detail(Detail) | date(Day, Form)

// `joining` has the role of each person who's added. `boxes` are in the text, in square brackets.
data Drawn { joining: [u8?; 2], phrases: [Phrase; 6], boxes: [u8?; 2], order: Order }

// One line of a document. `meaning` is none for a date, which has a `day`. `label` is the one
// that its party went out with.
data Line {
  text: Text,
  meaning: Text? = none,
  party: Int? = none,
  day: Int? = none,
  label: Text? = none,
}

fn line_for(phrase: Phrase, listed: Int, order: Order) -> Line? {
  match phrase {
    :whole(pick) | :surname(pick) => {
      if listed == 0 { return none }
      at = Int(pick) % listed
      text = if phrase is :whole(_) { people[at] } else { "{try people[at].cut(' ').1}" }
      Line { text, meaning: people[at], party: at + 1 }
    }
    :detail(detail) => Line { text: detail.text, meaning: detail.meaning }
    :date(day, form) => {
      date = try Date { year: 1970, month: 1, day: 1 }.plus_days(day)
      Line { text: written(date, form, order), day }
    }
  }
}

// Answers for each surname that two of the people have, and expects to be asked about just those.
fn answer_all(edit next: Matter, lines: [Line]) {
  for i, item in review.of(next).items {
    bearers = people[..next.parties.size].count(name => name.ends_with(" {item.text}"))
    expect (item.text, item.is_open()) == (item.text, bearers > 1)
    if item.is_open() and lines[i].party is some(id) { next.answer(item.span, :means([id])) }
  }
}

// Picks an earlier party and its new role, which it takes before or after the new parties join.
data Change { party: u8, role: u8, is_early: Bool }

// Expects each change to leave the other earlier parties' labels alone.
fn change_roles(edit next: Matter, changes: [Change]) {
  earlier = next.earlier_cast()
  if earlier.parties.is_empty() { return }
  for change in changes {
    (at, role) = (Int(change.party) % earlier.parties.size, roles[Int(change.role) % roles.size])
    before = review.of(next).cast.labels
    next.put_party(Party { ..next.parties[at], role })
    after = review.of(next).cast.labels
    for other in 0..earlier.parties.size { expect other == at or after[other] == before[other] }
    if role == earlier.parties[at].role {
      expect after[at] == earlier.labels[at]
    } else {
      expect after[at] == role or after[at].strip_prefix("{role} ")?.to_int() is some(1..=20)
    }
  }
}

test "a case's copies agree with each other, and every later key restores each of them" (
  drawn: [Drawn; 3],
) {
  read_together(drawn, [[], [], []])
}

test "so they do when roles change, and each name has its party's label of the time" (
  drawn: [Drawn; 3],
  second: [Change; 3],
  third: [Change; 3],
) {
  read_together(drawn, [[], second.list(), third.list()])
}

// `changes` has those that are made in each document.
fn read_together(drawn: [Drawn], changes: [List<Change>]) {
  var file: KeyFile? = none, sent = List<(Text, Text)>(), seen = List<(Line, Text)>()
  for number, plan in drawn {
    var next = begin(file, "")
    change_roles(edit next, changes[number].filter(change => change.is_early))
    for pick in plan.joining {
      role = roles[Int(pick else continue) % roles.size]
      next.put_party(Party { id: 0, name: people[next.parties.size], role })
    }

    change_roles(edit next, changes[number].filter(change => not change.is_early))

    // A box that the key would restore has to be reworded.
    lines = plan.phrases.filter_map(phrase => line_for(phrase, next.parties.size, plan.order))
    body = lines.map(line => "{line.text};\n").join("")
    boxes = plan.boxes.filter_map(pick => "[{roles[Int(try pick) % roles.size]}]")
    allowed = boxes.filter(box => (file?.key.restore(box) else box) == box)
    for ending in [boxes, allowed] {
      next.set_document(body + ending.join(" "))
      next.order = plan.order
      if ending == allowed { break }
      expect not review.of(next).clashes.is_empty() and copy_of(next) is none
    }

    answer_all(edit next, lines)
    disguised = copy_of(next) else panic("there's no copy")
    newest = key_of(next)
    sent.push((disguised, next.document))
    for (text, document) in sent {
      restored = restoration.of_pasted(text, newest)
      expect restored.finish([]).text == document and restored.original.text == document
      expect restored.loose_ends.is_empty() and not restored.suspects_wrong_key(newest)
    }

    if file is some(earlier) {
      for entry in earlier.key.entries {
        expect newest.key.restore(entry.stand_in) == entry.original
      }
    }

    for i, line in lines {
      stand_in = disguised.lines()[i]
      if line.day is some(day) {
        expect read_date(stand_ins_in(stand_in)[0], plan.order) == day - 420
      } else if line.party is some(id) {
        label = newest.carried?.labels.get(id - 1) else panic("the key has no such party")
        expect stand_ins_in(stand_in)[0] == label + if line.text.has(' ') { "" } else { " surname" }
        seen.push((Line { ..line, label: "{label}" }, stand_in))
      } else {
        seen.push((line, stand_in))
      }
    }

    file = newest
  }

  for (a, a_stand_in) in seen {
    for (b, b_stand_in) in seen {
      reads_alike =
        stand_ins_in(a_stand_in)[0].lower_ascii() == stand_ins_in(b_stand_in)[0].lower_ascii()
      if a.meaning != b.meaning {
        expect not reads_alike
      } else if a.text == b.text and (a.label == b.label or changes.all(made => made.is_empty())) {
        expect a_stand_in == b_stand_in
      } else if a.party is none {
        expect reads_alike
      }
    }
  }
}
