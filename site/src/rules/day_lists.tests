// Draws ranges and lists of days, and knows where each day is without asking the page.
import time { Date }
import ./setup { reviewed, still_showing }

fn days_read(document: Str) -> List<Date> {
  reviewed(document, order: :day_first).items
    .flat_map(item => if item.subject is :date(date) { date.days } else { [] })
}

table Joiner   | words: Str {
  until        | " to "
  also         | " and "
  either       | " or "
  comma        | ", "
  oxford_comma | ", and "
  dash         | " - "
  bare_dash    | "–"
  ampersand    | " & "
  semicolon    | "; "
  two_words    | " through to "
  both_words   | " and/or "
  wrapped      | " to\n"
  comma_line   | ",\r\n"
}

// Where a day's weekday is written.
table Named  | before: Str  | after: Str {
  full       | "Wednesday " | ""
  with_comma | "Friday, "   | ""
  short      | "Mon "       | ""
  longer     | "Thurs "     | ""
  with_stop  | "Tues. "     | ""
  shouted    | "SAT "       | ""
  wrapped    | "Sunday\n"   | ""
  bracketed  | ""           | " (Wed)"
  unnamed    | ""           | ""
}

table Figure | before: Str | after: Str {
  plain      | ""          | ""
  ordinal    | ""          | "th"
  article    | "the "      | "th"
  loose      | ""          | " th"
  own_line   | ""          | "\nth\n"
}

// What comes before the first day, and after the last.
table Frame   | before: Str | after: Str {
  full        | ""          | " March 2021"
  with_of     | ""          | " of March, 2021"
  no_year     | ""          | " March"
  small       | ""          | " march"
  figures     | ""          | "/03/2021"
  month_first | "March "    | ", 2021"
  month_only  | "March "    | ""
}

type Number = Int where 4 <= it <= 20
data Entry { number: Number, figure: Figure, named: Named, joiner: Joiner }
type Entries = List<Entry> where 2 <= it.size <= 5

// Returns the sentence, and where each day's figures begin.
fn sentence_of(entries: [Entry], frame: Frame) -> (Text, List<Int>) {
  var text = "She came on {frame.before}", places = List<Int>()
  for i, entry in entries {
    is_last = i == entries.size - 1
    figure = if is_last and frame == :figures { Figure.plain } else { entry.figure }
    if i > 0 or frame.before.is_empty() { text.add("{entry.named.before}{figure.before}") }
    places.push(text.size)
    text.add("{entry.number}{figure.after}")

    // Two line breaks would end the paragraph, and the list with it.
    if not is_last {
      text = "{text.trim_end()}{entry.named.after}{entry.joiner.words}"
    }
  }

  ("{text}{frame.after}.", places)
}

test "each day of any range or list is either shifted or listed" (entries: Entries, frame: Frame) {
  (document, places) = sentence_of(entries, frame)
  result = reviewed(document, order: :day_first)
  seen = result.items.map(item => item.span) + result.leftovers.flat_map(left => left.spans)
  for at in places {
    expect (document, at, seen.any(span => span.start <= at < span.end)) == (document, at, true)
  }

  expect result.outgoing() is some(sent) and sent.key.restore(sent.text) == document
}

test "any range or list is read the same with weekdays, or with endings that have come loose" (
  entries: Entries,
  frame: Frame,
) {
  // With no weekdays, 8–9–10 and 8 - 9 - 10 are dates in figures, and not lists.
  for dash in [Joiner.dash, :bare_dash] {
    if entries.count(entry => entry.joiner == dash) > 1 { return }
  }

  // Only a full date is followed onto the next line.
  if entries.last()?.figure == :own_line and frame is :no_year | :small { return }
  plain = entries.map(entry => {
    figure = if entry.figure is :loose | :own_line { Figure.ordinal } else { entry.figure }
    Entry { ..entry, figure, named: :unnamed }
  })

  document = sentence_of(entries, frame).0
  expect (document, days_read(document)) == (document, days_read(sentence_of(plain, frame).0))
}

test "a period over the new year is read the same with weekdays" (named: Named) {
  for link in [" to ", " – ", " and the "] {
    (joiner, article) = (link.trim_suffix("the "), if link == " and the " { "the " } else { "" })
    between = "{named.after}{joiner}{named.before}{article}"
    for document in ["28 December{between}3 January 2021", "28 December 2020{between}3 January"] {
      expect (document, days_read(document).map(day => "{day}"))
        == (document, ["2020-12-28", "2021-01-03"].list().map(day => "{day}"))
    }
  }
}

test "a day that has no month of its own is listed after a date, or before one that isn't read" {
  for (document, expected) in [
    ("from 8 March to 12.", "12"),
    ("from Monday 8 March 2021 to Friday 12.", "12"),
    ("from 22 to 25/3.", "22; 25/3"),
    ("from 29 to 31 February.", "29; 31 February"),
    ("from 8 to 12\nMarch.", "8; 12; March"),
    ("on 8 (Monday) and 9 (Tuesday) March 2021.", "8; 9"),
    ("on the 16 th.", "16 th"),
    ("on 9\n\nth\n\nMarch 2021.", "9"),
  ] {
    expect (document, still_showing(document, order: :day_first).join("; ")) == (document, expected)
  }
}

test "a count, a time or a saint beside a date isn't taken for a day or its ending" {
  for document in [
    "On Monday 12 people came, and 3 or 4 may go.",
    "On 9 March 2021 and 12 others.",
    "On 9 March, the first of them came.",
    "She was 25. Tuesday 30 March 2021 came.",
    "At 10:15, Tuesday 30 March 2021.",
    "On March 9 - Tuesday 10:15.",
    "1, 2 and 3.\n\n9 March 2021",
  ] {
    expect (document, still_showing(document, order: :day_first).is_empty()) == (document, true)
    expect days_read(document).size <= 1
  }

  expect reviewed("15 Mar 21 St Mary's, March 21 St Mary's", order: :day_first).items
      .map(item => item.text)
    == ["15 Mar 21", "March 21"]
}
