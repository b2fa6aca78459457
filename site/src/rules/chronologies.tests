// Takes dates as medical records write them through the whole pipeline.
import time { Date }
import ./date_style
import ./helpers { Day, Form, Joint, outside_brackets, read_date, stand_ins_in, written }
import ./key_file { KeyFile }
import ./restoration
import ./setup { reviewed, sent, still_showing, usual_shift }
import ./shift { Shift }
import ./tallies
import ./written_dates { Order }

// What the Dates panel lists: each day, and the days since the one before.
fn timeline(document: Str) -> List<(Text, Int?)> {
  tallies.timeline(reviewed(document), usual_shift)
    .map(rung => (date_style.plain(rung.real), rung.gap))
}

test "a date of birth with a two-digit year is in the past" {
  document = "She was born on 25/07/61 and fell on 25/03/21."
  expect sent(document) == "She was born on [31/05/60] and fell on [30/01/20]."
  expect timeline(document) == [("25 Jul 1961", none), ("25 Mar 2021", 21_793)]
  expect timeline("31/12/39, 01/01/40") == [("1 Jan 1940", none), ("31 Dec 2039", 36_524)]
}

test "a year that's shifted to before 1940 is written in full" {
  expect sent("25/07/40, 9 Mar ’40 and 25/07/41") == "[01/06/1939], [14 Jan 1939] and [31/05/40]"
}

test "figures with full stops are a date, with or without leading zeros" {
  expect sent("12.3.21 she saw her doctor.", order: :day_first) == "[17.1.20] she saw her doctor."
  expect sent("DOB.25.7.61.She fell") == "DOB.[31.5.60].She fell"
}

test "a date such as 25.3.21 doesn't settle the order for the others" {
  document = "Seen 25.3.21 and 12.3.21."
  expect sent(document) is none
  expect sent(document, order: :day_first) == "Seen [30.1.20] and [17.1.20]."
  expect sent(document, order: :month_first) == "Seen [1.30.20] and [10.9.20]."
  expect sent("Seen 25.3.21.") == "Seen [30.1.20]."
  expect reviewed("25.3.21, 03/25/2021 and 12.3.21").order == :month_first
  for settling in ["25.03.21", "25.3.2021", "25/3/21"] {
    expect reviewed("{settling} and 12.3.21").order == :day_first
  }
}

test "a clause's number stays as it's written, and is listed to be checked" {
  document = "See Clause 4.2.11 and item 1.4.2.11, signed 9 March 2021."
  expect sent(document) == "See Clause 4.2.11 and item 1.4.2.11, signed [14 January 2020]."
  expect still_showing(document) == ["Clause", "4.2.11"]
}

test "each word for a part of a document makes the figures after it a clause's number" {
  word = each("clause", "paragraph", "para", "section", "rule", "article", "schedule", "version")
  for spelled in ["{word}", "{word}s", word.upper_ascii()] {
    for number in ["4.2.11", "10.11.12", "25.03.21"] {
      document = "the {spelled} {number} applies"
      expect sent(document) == document and still_showing(document).has(number)
    }
  }
}

test "such a word doesn't reach past a full stop or a line's end, or to other forms of date" {
  expect sent("He broke a rule. 25.3.21 she fell.") == "He broke a rule. [30.1.20] she fell."
  expect sent("a caesarean section\n25.3.21 home") == "a caesarean section\n[30.1.20] home"
  expect sent("version 25.3.2021, version 25/3/21") == "version [30.1.2020], version [30/1/20]"
}

test "a date with no year is still hidden beside a short one" {
  expect sent("March 22 to 25.3.21") == "[January 27] to [30.1.20]"
}

test "a date with no year moves with the date beside it, each time that it's written" {
  expect sent("9 March to 10 March 2021, and a year later 9 March to 10 March 2022")
    == "[14 January] to [15 January 2020], and a year later [13 January] to [14 January 2021]"
}

test "a period that runs over the new year keeps its length" {
  expect sent("28 December to 3 January 2021") == "[4 November] to [10 November 2019]"
  expect sent("1 May 2019. 28 February to 2 March 2020")
    == "[7 March 2018]. [4 January] to [7 January 2019]"
}

test "an email address that has a short date in it is hidden whole" {
  expect sent("ana.25.7.61@mail.example, 25.3.21@10am") == "[Email 1], [30.1.20]@10am"
}

test "two digits after a day and a month's name are its year" {
  expect sent("15 Mar 21 she had a scan.") == "[20 Jan 20] she had a scan."
  expect sent("Seen 15th March 21 and 15Mar21.") == "Seen [20th January 20] and [20Jan20]."
  expect sent("the 15th of March 21") == "the [20th of January 20]"
  expect sent("Admitted:22-25 Mar 21") == "Admitted:[27 Jan 20 - 30 Jan 20]"
  for after in [
    " 10:15", ": 10 mg", ". 15 days", " am", " 1930 hrs", ", 1430 hrs", " - May be broken", "\nMay",
  ] {
    expect sent("15 Mar 21{after}") == "[20 Jan 20]{after}"
  }

  expect sent("15 Mar 61.15") == "[20 Jan 60].15"
}

test "two digits that begin a time aren't a year" {
  expect sent("Seen 9 March 2021, 12 March 10:15 and 15 March 10 am.")
    == "Seen [14 January 2020], [17 January] 10:15 and [20 January] 10 am."
  for clock in ["09:05", "23.59", "10am", "10 pm", "12 P.M.", "11 o’clock"] {
    expect sent("9 March 2021, 12 March {clock}") == "[14 January 2020], [17 January] {clock}"
  }
}

test "two digits that begin another date aren't a year" {
  for (other, expected) in [
    ("25 March 2021", "30 January 2020"),
    ("25 march 21", "30 January 20"),
    ("25th March 2021", "30th January 2020"),
    ("25Mar21", "30Jan20"),
    ("25-Mar-21", "30-Jan-20"),
    ("25/03/2021", "30/01/2020"),
    ("25.3.21", "30.1.20"),
    ("12-14 March 2021", "17 January 2020 - 19 January 2020"),
    ("22-25 Mar 21", "27 Jan 20 - 30 Jan 20"),
  ] {
    expect sent("9 March {other}") == "[14 January] [{expected}]"
  }

  expect sent("2021-03-01, 9 March 25 March") == "[2020-01-06], [14 January] [30 January]"
  expect sent("2021-03-01, 9 March 25th") == "[2020-01-06], [14 January] 25th"
}

test "two digits aren't a year on the next line, after a mark, or with the month first" {
  for after in ["\n21 came", ", 21 came", ". 21 came"] {
    expect sent("2021-03-01, 15 March{after}") == "[2020-01-06], [20 January]{after}"
  }

  expect sent("2021-03-01, March 9-11") == "[2020-01-06], [January 14 - January 16]"
  expect sent("Item 3 March 21, 2021") == "Item 3 [January 26, 2020]"
  expect sent("10:15 March 21 2021") == "10:15 [January 26 2020]"
}

test "a two-digit year isn't taken for the first day of a range" {
  expect sent("15 Mar 21-28 Mar 21") == "[20 Jan 20]-[2 Feb 20]"
  expect sent("15 Mar 21 and 28 March 2021") == "[20 Jan 20] and [2 February 2020]"
  expect sent("15 Mar 21 and 28 March") == "[20 Jan 20] and [2 February]"
}

test "the first day of a range in figures is shifted" {
  expect sent("In 22-25/03/2021.") == "In [27/01/2020 - 30/01/2020]."
  expect sent("Off 25/03/21-28/03/21 and 26–29/03/21.")
    == "Off [30/01/20]-[02/02/20] and [31/01/20 – 03/02/20]."
  expect sent("Admitted:22-25.3.21") == "Admitted:[27.1.20 - 30.1.20]"
  expect sent("22nd-25/03/21") == "[27/01/20 - 30/01/20]"
  expect sent("22-25-03-21") == "[27-01-20 - 30-01-20]"
  expect sent("9 March 22-25/03/21") == "[14 January] [27/01/20 - 30/01/20]"
}

test "figures only end a range if they're read day first" {
  expect sent("2-5/03/2021") is none
  expect sent("2-5/03/2021", order: :day_first) == "[7/1/2020 - 10/1/2020]"
  expect sent("2-5/03/2021", order: :month_first) == "2-[3/9/2020]"
  expect sent("22-25/03/2021", order: :month_first) == "[01/27/2020 - 01/30/2020]"
  expect sent("2-03/25/2021") == "2-[01/30/2020]"
  expect sent("2-2021-03-25") == "2-[2020-01-30]"
}

test "only a smaller day that's joined by a bare dash begins a range in figures" {
  for before in [
    "25-", "28-", "0-", "122-", "22 - ", "22 ", "22—", "10:15-", "28/2-", "1.4.2.11-",
  ] {
    expect sent("{before}25/03/2021") == "{before}[30/01/2020]"
  }
}

test "days that are listed with hyphens before a month's name aren't a range in figures" {
  expect sent("9-10-11-12 March 2021", order: :day_first)
    == "[14 January 2020 - 15 January 2020 - 16 January 2020 - 17 January 2020]"
  expect sent("2021-03-01, March 9-10-11-12")
    == "[2020-01-06], [January 14 - January 15 - January 16 - January 17]"
}

test "a date with hyphens in it can be joined by one to a date in another form" {
  expect sent("15 Mar 21-28-03-21") == "[20 Jan 20]-[02-02-20]"
  expect sent("25-03-21-28 Mar 21") == "[30-01-20]-[2 Feb 20]"
}

test "a date is shifted whichever hyphens, spaces or invisible marks it was pasted with" {
  expect sent("25\u{2011}03\u{2011}21") == "[30-01-20]"
  expect sent("25\u{a0}/\u{a0}03\u{a0}/\u{a0}21") == "[30 / 01 / 20]"
  expect sent("\u{200e}9 \u{200e}March \u{200e}2021") == "\u{200e}[14 January 2020]"
}

test "a date is shifted when its own mark joins it to a word" {
  expect sent("DOB/25/03/61, 25-03-21-seen") == "DOB/[30/01/60], [30-01-20]-seen"
}

test "full stops may join a month's name to its day and year" {
  expect sent("09.Mar.21 and 9.March.2021") == "[14.Jan.20] and [14.January.2020]"
}

test "both days of a range are shifted, whichever words join them" {
  expect sent("between the 9th and the 12th of March 2021")
    == "between the [14th of January 2020 and the 17th of January 2020]"
  expect sent("9 till 12 March 2021") == "[14 January 2020 till 17 January 2020]"
}

test "what may be part of a date, and isn't shifted, is listed to be checked" {
  for (document, expected) in [
    ("seen 15 Mar, 21.", "21"),
    ("seen 15 Mar. 21.", "21"),
    ("off 22 - 25/03/2021.", "22"),
    ("off 28-02/04/2021.", "28"),
    ("seen 9. March 2021.", "9"),
    ("born 25 03 61.", "25 03 61"),
    ("seen on 9 march.", "9 march"),
  ] {
    expect still_showing(document) == [expected]
  }
}

test "a chronology from medical records is shifted whole" {
  document = """
    She fell on 9 March 2021.
    12.3.21 she saw her doctor.
    15 Mar 21 she had a scan.
    She was in hospital 22-25/03/2021.
    """
  expected = """
    She fell on [14 January 2020].
    [17.1.20] she saw her doctor.
    [20 Jan 20] she had a scan.
    She was in hospital [27/01/2020 - 30/01/2020].
    """
  expect sent(document) == expected
  expect timeline(document).map(((_, gap)) => gap) == [none, 3, 3, 7, 3]
  expect reviewed(document).outgoing()?.key.restore(expected) == document

  further = reviewed(document, moved_by: Shift { weeks: 238 })
  expect further.items.map(item => item.stand_in else "")
    == ["[16 August 2016]", "[19.8.16]", "[22 Aug 16]", "[29/08/2016 - 01/09/2016]"]
}

fn days_in(document: Str, order: Order) -> List<Int> {
  reviewed(document, order: order).items
    .flat_map(item => if item.subject is :date(date) and date.precision == :full {
      date.days
    } else {
      []
    })
    .map(date => date.day_number())
}

// Expects these days to be hidden, each moved by the same number of days, with only `between` left.
fn expect_disguised(document: Str, days: [Int], between: Str, order: Order, moved_by: Shift) {
  copy_text = sent(document, order: order, moved_by: moved_by) else panic("a question is open")
  expect outside_brackets(copy_text) == between
  expect days_in(document, order) == days
  expect days_in(copy_text, order) == days.map(day => day - moved_by.days())
}

fn expect_chronology(entries: [(Day, Form, Joint)], order: Order, moved_by: Shift) {
  var document = "", between = "", days = List<Int>()
  for (day, form, joint) in entries {
    document.add(written(Date.from_day_number(day), form, order) + joint.words)
    between.add(joint.words)
    days.push(day)
  }

  expect_disguised(document, days, between, order, moved_by)

  // The expert doesn't have the page's reader of dates, or its calendar.
  copy_text = sent(document, order: order, moved_by: moved_by) else ""
  expect stand_ins_in(copy_text).map(label => read_date(label, order))
    == days.map(day => some(day - moved_by.weeks * 7))
}

test "any chronology keeps its gaps, and none of its real dates" (
  entries: List<(Day, Form, Joint)>,
  order: Order,
  roll: Size,
) {
  expect_chronology(entries, order, shift.pick(roll))
}

// What a word processor may put in place of a plain character.
table Typography | plain: Str | pasted: Str {
  hyphen         | "-"        | "\u{2010}"
  hard_hyphen    | "-"        | "\u{2011}"
  figure_dash    | "-"        | "\u{2012}"
  hard_space     | " "        | "\u{a0}"
  narrow_space   | " "        | "\u{202f}"
  marked_space   | " "        | "\u{200e} \u{200e}"
  marked_slash   | "/"        | "\u{200e}/\u{200e}"
  marked_stop    | "."        | "\u{200b}."
}

test "a date is the same date in any typography, and joined to any word" (day: Day, order: Order) {
  for form in Form.all {
    plain = written(Date.from_day_number(day), form, order)
    for change in Typography.all {
      expect_disguised(plain.replace(change.plain, change.pasted), [day], "", order, usual_shift)
    }

    for mark in ["-", "/", ".", ":"] {
      expect_disguised(
        "DOB{mark}{plain}{mark}seen",
        [day],
        "DOB{mark}{mark}seen",
        order,
        usual_shift,
      )
    }
  }
}

test "both days are moved, whichever words join them before a month's name" (
  last: Day,
  pick: Size,
) {
  date = Date.from_day_number(last)
  if date.day == 1 { return }
  length = 1 + pick % (date.day - 1)
  for link in ["and", "or", "to", "till", "until", "through"] {
    for article in ["", "the "] {
      document = "{date.day - length} {link} {article}{written(date, :long, :day_first)}"
      expect_disguised(document, [last - length, last], "", :day_first, usual_shift)
    }
  }
}

test "no date takes a figure from the one beside it" {
  // These are 15 March 2010 and 25 March 2021. The first's year could be an hour, or a day.
  (earlier, later) = (14_683, 18_711)
  joint = Joint.all[each(0..Joint.all.size)]
  for first in Form.all {
    for second in Form.all {
      expect_chronology([(earlier, first, joint), (later, second, :line)], :day_first, usual_shift)
    }
  }
}

test "both ends of any range of days are moved" (last: Day, pick: Size, roll: Size) {
  date = Date.from_day_number(last)
  if date.day == 1 { return }
  length = 1 + pick % (date.day - 1)
  for form in Form.all.filter(form => form is not :american | :iso) {
    for dash in ["-", "–"] {
      document = "{date.day - length}{dash}{written(date, form, :day_first)}"
      expect_disguised(document, [last - length, last], "", :day_first, shift.pick(roll))
    }
  }
}

fn long_form(day: Int, has_year: Bool) -> Text {
  whole = written(Date.from_day_number(day), :long, :day_first)
  if has_year { whole } else { whole.cut_last(' ').0 }
}

test "a period whose year is written at just one end is moved as if both had it" (
  first: Day,
  length: u8,
  other: Day,
  roll: Size,
) {
  moved_by = shift.pick(roll)
  nearby = written(Date.from_day_number(other), :iso, :day_first)
  for link in [" to ", " and ", " – "] {
    for has_year in [0, 1] {
      ends = [first, first + length]
      real = [0, 1].map(i => long_form(ends[i], i == has_year))
      moved = [0, 1].map(i => long_form(ends[i] - moved_by.weeks * 7, i == has_year))
      copy_text = sent("{nearby}. {real.join(link)}. {nearby}", moved_by: moved_by) else ""
      expect stand_ins_in(copy_text)[1..3] == moved
    }
  }
}

test "each day is moved in any long list that's joined by dashes" (last: Day, pick: Size) {
  date = Date.from_day_number(last)
  if date.day < 4 { return }
  count = 4 + pick % (date.day - 3)
  days = List.filled_by(count, i => last - count + 1 + i)
  earlier = days[..days.size - 1].map(day => "{Date.from_day_number(day).day}")
  for form in [Form.long, :short_name, :ordinal, :hyphens] {
    for dash in ["-", "–"] {
      document = (earlier + [written(date, form, :day_first)]).join(dash)
      expect days_in(document, :day_first) == days
    }
  }
}

test "any two whole dates that are joined by a dash are two dates" (a: Day, b: Day, order: Order) {
  days = [Int(min(a, b)), Int(max(a, b))]
  for form in Form.all {
    for dash in ["-", "–"] {
      document = days.map(day => written(Date.from_day_number(day), form, order)).join(dash)
      expect_disguised(document, days, dash, order, usual_shift)
    }
  }
}

test "a dash joins dates of one year in any two forms" (
  last: Day,
  pick: Size,
  forms: (Form, Form),
) {
  later = Date.from_day_number(last)
  earlier = Date { ..later, month: 1 + pick % later.month, day: 1 + pick % min(later.day, 28) }

  // 01-02-07-16 May 07 is a list of four days as well, and is read as that.
  is_rising = earlier.day < earlier.month < later.year % 100 < later.day
  if is_rising and forms.0 == :short_hyphens { return }
  for dash in ["-", "–"] {
    document = written(earlier, forms.0, :day_first) + dash + written(later, forms.1, :day_first)
    expect_disguised(document, [earlier.day_number(), last], dash, :day_first, usual_shift)
  }
}

test "dotted figures that make a day are always either shifted or listed" (
  day: Day,
  is_padded: Bool,
  order: Order,
) {
  figures = written(Date.from_day_number(day), if is_padded { :padded_dots } else { :dots }, order)
  for before in ["", "on ", "seen.", "1. ", "(", "rule ", "Rules ", "rule: ", "overrule "] {
    for after in ["", ".", ".then", ". 5 days", "a", "/5"] {
      document = "{before}{figures}{after}"
      is_shifted = days_in(document, order) == [Int(day)]
      expect is_shifted != still_showing(document).has(figures)
      expect is_shifted == (before is not "rule " | "Rules ")
    }
  }
}

// The words that are neither replaced nor listed, without those that only join others.
fn unnoticed(document: Str, order: Order) -> Text {
  result = reviewed(document, order: order)
  var bytes = document.bytes.list()
  for span in result.items.map(item => item.span) + result.leftovers.flat_map(left => left.spans) {
    bytes[span.start..span.end].fill(' ')
  }

  words = bytes.map(byte => if byte is '0'..='9' | 'A'..='Z' | 'a'..='z' { byte } else { ' ' })
  words.utf8_lossy()
    .words()
    .list()
    .filter(word => word is not "and" | "to")
    .map(word => "{word}")
    .join(" ")
}

const marks: List<Text> = [" ", ", ", ". ", ".", "-", " - ", "–", "/", "\\"]

test "however a day, a month and a year are joined, each is either replaced or listed" (
  day: Day,
  order: Order,
) {
  date = Date.from_day_number(day)
  (month, year) = (time.month_names[date.month - 1][..3], (date.year % 100).zero_pad(2))
  for mark in marks {
    for other in marks {
      for document in [
        "{date.day}{mark}{month}{other}{year}",
        "{date.day}{mark}{month}{other}{date.year}",
        "{month}{mark}{date.day}{other}{year}",
      ] {
        expect (document, unnoticed(document, order)) == (document, "")
      }
    }

    figures = "{date.day.zero_pad(2)}{mark}{date.month.zero_pad(2)}{mark}{year}"
    if mark is not ", " | ". " { expect (figures, unnoticed(figures, order)) == (figures, "") }
  }
}

test "however a day is joined to the date after it, it's either replaced or listed" (
  first: u8,
  day: Day,
  order: Order,
) {
  for form in Form.all {
    for link in ["-", " - ", "–", "—", "/", ", ", " & ", " and ", " to "] {
      // A slash before a date in slashes makes a longer number, which is listed whole.
      document = "{1 + first % 31}{link}{written(Date.from_day_number(day), form, order)}"
      expect (document, unnoticed(document, order)) == (document, "")
    }
  }
}

test "a list's number, a time or a count beside a whole date isn't listed" {
  document =
    "1. 9 March 2021, 12 came.\n2) 25/03/21 10:15 to 26/03/21, 9 May 10am, and all 5 may go."
  expect still_showing(document).is_empty()
}

const scraps: List<Text> = [
  "3", "10", "21", "25", "2021", "Mar", "May", "th", "am", "rule", "12.3.21", "15 Mar 21",
  "25/03/21", ".", ":", "-", "–", "/", " ", ", ", " and ", "\n",
]

test "any jumble of figures is restored exactly, with no loose ends" (
  picks: List<u8>,
  order: Order,
) {
  document = picks.map(pick => scraps[Int(pick) % scraps.size]).join("")
  outgoing = reviewed(document, order: order).outgoing() else panic("a question is open")
  file = KeyFile { code: "1", shift: usual_shift, order, key: outgoing.key }
  restored = restoration.of(outgoing.text, file)
  expect restored.text == document and restored.loose_ends.is_empty()
}

test "days are read the same with weekdays among them" {
  expect sent("She was off work from Monday 8 to Friday 12 March 2021.")
    == "She was off work from Monday [13 January 2020 to Friday 17 January 2020]."
  expect sent("Mon 8th - Fri 12th March 2021") == "Mon [13th January 2020 - Fri 17th January 2020]"
  expect sent("Mon 22-Thu 25/03/2021") == "Mon [27/01/2020 - Thu 30/01/2020]"
  expect sent("Monday 28 December to Sunday 3 January 2021")
    == "Monday [4 November] to Sunday [10 November 2019]"

  document = "from Monday 29 to Friday 2 April 2021"
  expect sent(document) == "from Monday 29 to Friday [7 February 2020]"
  expect still_showing(document) == ["29"]
}

test "a day's ending may have come loose from it" {
  for day in ["9 th ", "9\nth\n", "9\r\nth "] {
    expect sent("She fell on {day}March 2021 and was seen on 12 March 2021.")
      == "She fell on [14th January 2020] and was seen on [17 January 2020]."
  }
}

test "each day of a list that isn't shifted is listed" {
  document = "She was seen on 8, 9, 10 March 2021."
  expect sent(document) == "She was seen on 8, 9, [15 January 2020]."
  expect still_showing(document) == ["8", "9"]
}

test "the number of a ward or a paragraph doesn't begin a range of days" {
  document = "She was on Ward 7 until 15 March 2021."
  expect sent(document) == "She was on Ward 7 until [20 January 2020]."
  expect still_showing(document) == ["Ward", "7"] and timeline(document) == [("15 Mar 2021", none)]
  expect sent("See para 3 - 9 March 2021.") == "See para 3 - [14 January 2020]."
  expect still_showing("See para 3 - 9 March 2021.") == ["3"]
  expect sent("She was in from 7 until 15 March 2021.")
    == "She was in from [12 January 2020 until 20 January 2020]."
}

test "a time in hours isn't a year" {
  for (clock, unit) in [("1430", "hrs"), ("2030", "hours")] {
    document = "She fell on 2 March 2021 and was admitted on 9 March {clock} {unit}."
    expect sent(document)
      == "She fell on [7 January 2020] and was admitted on [14 January] {clock} {unit}."
    expect still_showing(document) == [clock]
  }
}

test "a numbered line and a bare time can't be told from a range and a year" {
  expect sent("1 - 9 March 2021 fall") == "[6 January 2020 - 14 January 2020] fall"
  expect sent("on 9 March 1430.") == "on [13 January 1429]."
}

const numbered_things: List<Text> = [
  "ward", "Ward", "WARD", "wards", "bed", "Bay", "room", "page", "Item", "clause", "paragraph",
  "Para", "paras", "section", "RULE", "article", "schedule", "version",
]

// Expects just this day to be shifted, and these figures to stay in the copy and be listed.
fn expect_only_date(document: Str, day: Int, figures: Str, before: Str, after: Str) {
  expect (document, days_in(document, :day_first)) == (document, [day].list())
  expect (document, sent(document, order: :day_first).map(text => outside_brackets(text)))
    == (document, some("{before}{after}"))
  expect (document, still_showing(document).any(text => text.starts_with(figures)))
    == (document, true)
}

test "the number of any such thing stays and is listed, whatever joins it to any date" (
  day: Day,
  pick: u8,
  form: Form,
) {
  date = Date.from_day_number(day)
  if date.day == 1 { return }
  number = "{1 + Int(pick) % (date.day - 1)}"
  for thing in numbered_things {
    for link in [" until ", " - ", "-", "–", " and the ", " & ", " to Friday ", ". To ", " to\n"] {
      before = "in {thing} {number}{link}"
      expect_only_date("{before}{written(date, form, :day_first)}.", day, number, before, ".")
    }
  }
}

test "the days after such a number are still a list, and such a word doesn't reach further" {
  expect sent("Bed 3, 8 and 9 March 2021") == "Bed 3, [13 January 2020 and 14 January 2020]"
  expect sent("on the ward 9 March 2021") == "on the ward [14 January 2020]"
  for before in ["the ward. ", "the ward, ", "the ward\n", "a steward "] {
    expect sent("{before}8 to 9 March 2021") == "{before}[13 January 2020 to 14 January 2020]"
  }

  expect sent("in bed 8th to 9th March 2021") == "in bed [13th January 2020 to 14th January 2020]"
}

type Clock = Int where 1000 <= it <= 2359

test "no time in hours becomes a year, whatever date it follows" (clock: Clock) {
  for date in ["25 March ", "25th of March, ", "March 25 ", "March 25, ", "25-Mar-", "25Mar"] {
    for unit in [" hrs", "hrs", " hours", "\u{a0}HRS", " Hours"] {
      document = "2021-03-01, {date}{clock}{unit}"
      copy_text = sent(document) else ""
      expect (document, days_in(document, :day_first).size) == (document, 1)
      expect copy_text.contains("30") and copy_text.ends_with("{clock}{unit}")
      expect (document, unnoticed(document.replace(unit, " hrs"), :day_first)) == (document, "hrs")
    }
  }

  for date in ["March ", "25/03/", "25.03.", "25 - 03 - ", "25.Mar.", "25\nMarch "] {
    document = "{date}{clock} hrs"
    expect sent(document) == document
    expect (document, unnoticed(document, :day_first)) == (document, "hrs")
  }
}

test "a year is still a year if anything but spaces comes between it and the hours" {
  for after in [" 1430 hrs", " at 1430 hours", ", hours later", ". Hours passed", "\nhours: 8"] {
    expect sent("9 March 2021{after}") == "[14 January 2020]{after}"
  }
}

test "a range in figures, a list with a weekday and a room's number are told apart" {
  document =
    "Off 22-25/03/2021, and seen on 5, 6 and Friday 9 April 2021 in Room 3 - 12 April 2021."
  expect sent(document)
    == "Off [27/01/2020 - 30/01/2020], and seen on [10 February 2020, 11 February 2020 and Friday 14 February 2020] in Room 3 - [17 February 2020]."
  expect still_showing(document) == ["Off", "Room", "3"]
}

test "a period with weekdays, a ward's number and a loose ending are told apart" {
  document = "She was off from Monday 28 December to Sunday 3 January 2021, and on Ward 4 until 5 th January 2021."
  expect sent(document)
    == "She was off from Monday [4 November] to Sunday [10 November 2019], and on Ward 4 until [12th November 2019]."
  expect still_showing(document) == ["Ward", "4"]
}
