// Puts dates among the names, addresses and numbers that a case file has beside them.
import time { Date }
import ./helpers { Day, Form, Joint, outside_brackets, read_date, stand_ins_in, written }
import ./parties { Party }
import ./review
import ./setup { copy_of, matter_of, sent, usual_shift }
import ./shift { Shift }
import ./written_dates { Order }

const cast: List<Party> = [
  Party { id: 0, name: "Margaret Okafor", role: "Claimant", address: "14 Alder Row, Leeds" },
  Party { id: 0, name: "Northgate Foods Ltd", role: "Employer", kind: :organization },
  Party { id: 0, name: "Theresa May", role: "Witness" },
  Party { id: 0, name: "April Jones", role: "Nurse" },
]

// The copy, once each name that fits just one of the cast has been confirmed. The name in
// "Northgate Foods March 9, 2021" is asked about, since it may be a longer one.
fn confirmed(document: Str, order: Order = :day_first, moved_by: Shift = usual_shift) -> Text {
  var matter = matter_of(document, parties: cast, order: order, moved_by: moved_by)
  for item in review.of(matter).items {
    if item.is_open() and item.mention()?.candidates is some([only]) {
      matter.answer(item.span, :means([only.party]))
    }
  }

  copy_of(matter) else panic("a question is open")
}

test "a phone number is hidden when a date comes straight before or after it" {
  expect confirmed("07700 900123 9 March 2021") == "[Phone 1] [14 January 2020]"
  expect confirmed("(212) 555-0142 9 March 2021") == "[Phone 1] [14 January 2020]"
  expect confirmed("09.03.21 0113 496 0123") == "[14.01.20] [Phone 1]"
}

test "a phone number doesn't take the first figures of an address, or of a date with no year" {
  expect confirmed("0113 496 0123 3 Mill Lane") == "[Phone 1] [Address 1]"
  expect confirmed("2021-03-01, 07700 900123 9 March") == "[2020-01-06], [Phone 1] [14 January]"
  expect confirmed("01 23 45 67 12 March 9, 2021") == "[Phone 1] [January 14, 2020]"
}

test "an email address is hidden when a date is joined to it" {
  expect confirmed("9 March 2021-ana@x.example") == "[14 January 2020]-[Email 1]"
  expect confirmed("ana@x.example.9 March 2021") == "[Email 1].[14 January 2020]"
  expect confirmed("ana.25.7.61@x.example.9 March 2021") == "[Email 1].[14 January 2020]"
}

test "an email address that has a short date in it is hidden whole" {
  expect sent("ana.25.7.61@mail.example, 25.3.21@10am") == "[Email 1], [30.1.20]@10am"
}

test "a name that's also a month takes no figures from the date after it" {
  expect confirmed("Ms May 2/03/2021") == "Ms [Witness surname] [7/1/2020]"
  expect confirmed("Theresa May 02-03-2021") == "[Witness] [07-01-2020]"
}

test "a name that ends in a month doesn't take the number of the address after it" {
  expect confirmed("Theresa May 3 Mill Lane") == "[Witness] [Address 1]"
}

test "a name that begins with a month doesn't take the year of the date before it" {
  expect confirmed("15 Mar 21 April Jones came.") == "[20 Jan 20] [Nurse] came."
}

test "a party or a street that's named for a month isn't shifted as a date" {
  expect confirmed("15 Mar 21 May left.") == "[20 Jan 20] [Witness surname] left."
  expect confirmed("It reached Ms May 5 days later.")
    == "It reached Ms [Witness surname] 5 days later."
  expect confirmed("She went to 14 March Street.") == "She went to [Address 1]."
  expect confirmed("On 14 March Court rose.") == "On [19 January] Court rose."
}

test "a detail is hidden whole, and takes no other words with it" {
  for (document, expected) in [
    ("john__smith@x.example", "[Email 1]"),
    ("sean.o’neil@x.example", "[Email 1]"),
    ("25mar1961@smith.example", "[Email 1]"),
    ("at 14-16 Mill Lane", "at [Address 1]"),
    ("0113 496 0123 12 years ago", "[Phone 1] 12 years ago"),
    ("In 2019 High Court proceedings began.", "In 2019 High Court proceedings began."),
  ] {
    expect confirmed(document) == expected
  }
}

test "an email address, a phone number and a date each end where a reader would end them" {
  expect confirmed("ana@x.example--she said") == "[Email 1]--she said"
  expect confirmed("ana@x.example--bo@x.example") == "[Email 1]--[Email 2]"
  expect confirmed("Ring +49 30 123 4567 89.") == "Ring [Phone 1]."
  expect confirmed("2021-03-01, March 9 and the 12 men")
    == "[2020-01-06], [January 14] and the 12 men"
}

// `label` is what the stand-in says, apart from any number.
table Neighbor     | words: Str                          | label: Str {
  full_name        | "Margaret Okafor"                   | "Claimant"
  possessive       | "Okafor's"                          | "Claimant surname's"
  company          | "Northgate Foods"                   | "Employer short name"
  ends_in_month    | "Theresa May"                       | "Witness"
  opens_with_month | "April Jones"                       | "Nurse"
  month_street     | "14 March Street"                   | "Address"
  home             | "14 Alder Row, Leeds"               | "Claimant address"
  house            | "3 Mill Lane"                       | "Address"
  flat             | "21b Old Kent Road"                 | "Address"
  postcode         | "LS6 2QT"                           | "Postcode"
  email            | "ana.25.7.61@mail.example"          | "Email"
  site             | "www.okafor.example/2021/03/09/p/1" | "Web address"
  dotted_site      | "northgate-foods.co.uk"             | "Web address"
  landline         | "0113 496 0123"                     | "Phone"
  mobile           | "07700 900123"                      | "Phone"
  abroad           | "+44 113 496 0123"                  | "Phone"
  american         | "(212) 555-0142"                    | "Phone"
  hyphenated       | "212-555-0142"                      | "Phone"
}

type Entry = date(Day, Form) | other(Neighbor)

// Each entry has the words that come after it.
fn expect_case_file(entries: [(Entry, Text)], order: Order, moved_by: Shift) {
  document = entries
    .map(((entry, after)) => match entry {
      :date(day, form) => written(Date.from_day_number(day), form, order) + after
      :other(neighbor) => "{neighbor.words}{after}"
    })
    .join("")
  copy_text = confirmed(document, order: order, moved_by: moved_by)
  labels = stand_ins_in(copy_text)
  expect (document, outside_brackets(copy_text), labels.size)
    == (document, entries.map(((_, after)) => after).join(""), entries.size)
  for i, (entry, _) in entries {
    match entry {
      :date(day, _) => expect read_date(labels[i], order) == day - moved_by.weeks * 7
      :other(neighbor) => expect labels[i].trim_chars(ascii_set(" 0123456789")) == neighbor.label
    }
  }
}

// A joint of none is just a space.
fn words_of(joint: Joint?) -> Text { joint?.words else " " }

test "in any case file, every date is moved and everything beside it is hidden" (
  rows: List<(Neighbor, Joint?, Day, Form, Joint?)>,
  order: Order,
  roll: Size,
) {
  entries = rows.flat_map(((neighbor, before, day, form, after)) => [
    (Entry.other(neighbor), words_of(before)),
    (Entry.date(day, form), words_of(after)),
  ])
  expect_case_file(entries, order, shift.pick(roll))
}

test "no neighbor takes a figure from a date in any form, or gives it one" {
  // These are 2 March 2009 and 25 March 2021. The first's figures could begin a phone number.
  (day, neighbor) = (each(14_305, 18_711), Neighbor.all[each(0..Neighbor.all.size)])
  for form in Form.all {
    for between in [" ", ", ", " and "] {
      entries = [Entry.other(neighbor), :date(day, form), :other(neighbor)]
      expect_case_file(entries.map(entry => (entry, "{between}")), :day_first, usual_shift)
    }
  }
}

test "no neighbor takes a figure from another" {
  first = Neighbor.all[each(0..Neighbor.all.size)]
  for second in Neighbor.all {
    for between in [" ", ", "] {
      expect_case_file(
        [(:other(first), "{between}"), (:other(second), ".")],
        :day_first,
        usual_shift,
      )
    }
  }
}

test "no number after a titled name makes it a date" (number: u16) {
  for title in ["Ms", "Mrs.", "Dr"] {
    expect confirmed("{title} May {number} times") == "{title} [Witness surname] {number} times"
  }
}

test "a party called May takes nothing from the date before her" (day: Day, form: Form) {
  copy_text = confirmed("{written(Date.from_day_number(day), form, :day_first)} May left.")
  [date, name] = stand_ins_in(copy_text) else panic("there should be two stand-ins")
  expect (read_date(date, :day_first), name) == (some(day - 420), "Witness surname")
}

const mailbox_parts: List<Text> = ["jo", "O’Neil", "61", "25mar1961", "25.7.61", "May21"]
const mailbox_marks: List<Text> = ["", ".", "_", "__", "-", "--", "+", "'", "._"]

test "no letter or figure of an email address is left" (first: u8, rest: [(u8, u8); 2], size: u8) {
  var mailbox = mailbox_parts[Int(first) % mailbox_parts.size]
  for (mark, part) in rest[..size % 3] {
    mailbox += mailbox_marks[Int(mark) % mailbox_marks.size]
      + mailbox_parts[Int(part) % mailbox_parts.size]
  }

  // A date at the front of it is shifted, as it may be one that's only joined to the address.
  left = outside_brackets(confirmed("{mailbox}@ito-law.example")).trim_chars(ascii_set("._-+'"))
  expect (mailbox, left) == (mailbox, "")
}

test "any run of house numbers is hidden with its street" (first: u8, second: u8) {
  for mark in ["-", "–", "/"] {
    expect confirmed("at {first}{mark}{second} Mill Lane") == "at [Address 1]"
  }
}

test "a count after a detail stays in the copy" (neighbor: Neighbor, count: u8) {
  if neighbor == :ends_in_month { return }
  expect outside_brackets(confirmed("{neighbor.words} {count % 100} times"))
    == " {count % 100} times"
}

test "no court is an address" {
  court = each("High", "County", "Crown", "Supreme", "Family", "District", "Magistrates", "Appeal")
  expect confirmed("In 2019 {court} Court rules changed.") == "In 2019 {court} Court rules changed."
}
