// Draws ranges and lists of days, and knows where each day is without asking the page.
import time { Date }
import ./date_scraps { unnoticed }
import ./helpers { Day, Form, written }
import ./setup { reviewed, sent, still_showing }
import ./written_dates { Order }

pub fn days_read(document: Str) -> List<Date> {
  reviewed(document, order: :day_first).items
    .flat_map(item => if item.subject is :date(date) { date.days } else { [] })
}

pub table Joiner | words: Str {
  until          | " to "
  also           | " and "
  either         | " or "
  comma          | ", "
  oxford_comma   | ", and "
  dash           | " - "
  bare_dash      | "–"
  ampersand      | " & "
  semicolon      | "; "
  two_words      | " through to "
  both_words     | " and/or "
  wrapped        | " to\n"
  comma_line     | ",\r\n"
}

// Where a day's weekday is written.
pub table Named | before: Str  | after: Str {
  full          | "Wednesday " | ""
  with_comma    | "Friday, "   | ""
  short         | "Mon "       | ""
  longer        | "Thurs "     | ""
  with_stop     | "Tues. "     | ""
  shouted       | "SAT "       | ""
  wrapped       | "Sunday\n"   | ""
  bracketed     | ""           | " (Wed)"
  unnamed       | ""           | ""
}

pub table Figure | before: Str | after: Str {
  plain          | ""          | ""
  ordinal        | ""          | "th"
  article        | "the "      | "th"
  loose          | ""          | " th"
  own_line       | ""          | "\nth\n"
}

// What comes before the first day, and after the last.
pub table Frame | before: Str | after: Str {
  full          | ""          | " March 2021"
  with_of       | ""          | " of March, 2021"
  no_year       | ""          | " March"
  small         | ""          | " march"
  figures       | ""          | "/03/2021"
  month_first   | "March "    | ", 2021"
  month_only    | "March "    | ""
}

pub type Number = Int where 4 <= it <= 20
pub data Entry { number: Number, figure: Figure, named: Named, joiner: Joiner }
pub type Entries = List<Entry> where 2 <= it.size <= 5

// Returns the sentence, and where each day's figures begin.
pub fn sentence_of(entries: [Entry], frame: Frame) -> (Text, List<Int>) {
  var text = "She came on {frame.before}", places = List<Int>()
  for i, entry in entries {
    is_last = i == entries.size - 1
    figure = if is_last and frame == :figures { Figure.plain } else { entry.figure }
    if i > 0 or frame.before.is_empty() { text.add("{entry.named.before}{figure.before}") }
    places.push(text.size)
    text.add("{entry.number}{figure.after}")

    // Two line breaks would end the paragraph, and the list with it.
    if not is_last {
      text = "{text.trim_end()}{entry.named.after}{entry.joiner.words}"
    }
  }

  ("{text}{frame.after}.", places)
}

test "each day of any range or list is either shifted or listed" (entries: Entries, frame: Frame) {
  (document, places) = sentence_of(entries, frame)
  result = reviewed(document, order: :day_first)
  seen = result.items.map(item => item.span) + result.leftovers.flat_map(left => left.spans)
  for at in places {
    expect (document, at, seen.any(span => span.start <= at < span.end)) == (document, at, true)
  }

  expect result.outgoing() is some(sent) and sent.key.restore(sent.text) == document
}

test "each day of a list that isn't shifted is listed" {
  document = "She was seen on 8, 9, 10 March 2021."
  expect sent(document) == "She was seen on 8, 9, [15 January 2020]."
  expect still_showing(document) == ["8", "9"]
}

test "however a day is joined to the date after it, it's either replaced or listed" (
  first: u8,
  day: Day,
  order: Order,
) {
  for form in Form.all {
    for link in ["-", " - ", "–", "—", "/", ", ", " & ", " and ", " to "] {
      // A slash before a date in slashes makes a longer number, which is listed whole.
      document = "{1 + first % 31}{link}{written(Date.from_day_number(day), form, order)}"
      expect (document, unnoticed(document, order)) == (document, "")
    }
  }
}

test "a day that has no month of its own is listed after a date, or before one that isn't read" {
  for (document, expected) in [
    ("from 8 March to 12.", "12"),
    ("from Monday 8 March 2021 to Friday 12.", "12"),
    ("from 22 to 25/3.", "22; 25/3"),
    ("from 29 to 31 February.", "29; 31 February"),
    ("from 8 to 12\nMarch.", "8; 12; March"),
    ("on 8 (Monday) and 9 (Tuesday) March 2021.", "8; 9"),
    ("on the 16 th.", "16 th"),
    ("on 9\n\nth\n\nMarch 2021.", "9"),
  ] {
    expect (document, still_showing(document, order: :day_first).join("; ")) == (document, expected)
  }
}

test "a count, a time or a saint beside a date isn't taken for a day or its ending" {
  for document in [
    "On Monday 12 people came, and 3 or 4 may go.",
    "On 9 March 2021 and 12 others.",
    "On 9 March, the first of them came.",
    "She was 25. Tuesday 30 March 2021 came.",
    "At 10:15, Tuesday 30 March 2021.",
    "On March 9 - Tuesday 10:15.",
    "1, 2 and 3.\n\n9 March 2021",
  ] {
    expect (document, still_showing(document, order: :day_first).is_empty()) == (document, true)
    expect days_read(document).size <= 1
  }

  expect reviewed("15 Mar 21 St Mary's, March 21 St Mary's", order: :day_first).items
      .map(item => item.text)
    == ["15 Mar 21", "March 21"]
}
