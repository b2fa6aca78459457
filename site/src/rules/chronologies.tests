// Takes dates as medical records write them through the whole pipeline.
import time { Date }
import ./helpers { Day, Form, Joint, outside_brackets, read_date, stand_ins_in, written }
import ./key_file { KeyFile }
import ./restoration
import ./setup { reviewed, sent, still_showing, timeline, usual_shift }
import ./shift { Shift }
import ./written_dates { Order }

test "a chronology from medical records is shifted whole" {
  document = """
    She fell on 9 March 2021.
    12.3.21 she saw her doctor.
    15 Mar 21 she had a scan.
    She was in hospital 22-25/03/2021.
    """
  expected = """
    She fell on [14 January 2020].
    [17.1.20] she saw her doctor.
    [20 Jan 20] she had a scan.
    She was in hospital [27/01/2020 - 30/01/2020].
    """
  expect sent(document) == expected
  expect timeline(document).map(((_, gap)) => gap) == [none, 3, 3, 7, 3]
  expect reviewed(document).outgoing()?.key.restore(expected) == document

  further = reviewed(document, moved_by: Shift { weeks: 238 })
  expect further.items.map(item => item.stand_in else "")
    == ["[16 August 2016]", "[19.8.16]", "[22 Aug 16]", "[29/08/2016 - 01/09/2016]"]
}

test "a range in figures, a list with a weekday and a room's number are told apart" {
  document =
    "Off 22-25/03/2021, and seen on 5, 6 and Friday 9 April 2021 in Room 3 - 12 April 2021."
  expect sent(document)
    == "Off [27/01/2020 - 30/01/2020], and seen on [10 February 2020, 11 February 2020 and Friday 14 February 2020] in Room 3 - [17 February 2020]."
  expect still_showing(document) == ["Off", "Room", "3"]
}

test "a period with weekdays, a ward's number and a loose ending are told apart" {
  document = "She was off from Monday 28 December to Sunday 3 January 2021, and on Ward 4 until 5 th January 2021."
  expect sent(document)
    == "She was off from Monday [4 November] to Sunday [10 November 2019], and on Ward 4 until [12th November 2019]."
  expect still_showing(document) == ["Ward", "4"]
}

pub fn days_in(document: Str, order: Order) -> List<Int> {
  reviewed(document, order: order).items
    .flat_map(item => if item.subject is :date(date) and date.precision == :full {
      date.days
    } else {
      []
    })
    .map(date => date.day_number())
}

// Expects these days to be hidden, each moved by the same number of days, with only `between` left.
pub fn expect_disguised(document: Str, days: [Int], between: Str, order: Order, moved_by: Shift) {
  copy_text = sent(document, order: order, moved_by: moved_by) else panic("a question is open")
  expect outside_brackets(copy_text) == between
  expect days_in(document, order) == days
  expect days_in(copy_text, order) == days.map(day => day - moved_by.days())
}

fn expect_chronology(entries: [(Day, Form, Joint)], order: Order, moved_by: Shift) {
  var document = "", between = "", days = List<Int>()
  for (day, form, joint) in entries {
    document.add(written(Date.from_day_number(day), form, order) + joint.words)
    between.add(joint.words)
    days.push(day)
  }

  expect_disguised(document, days, between, order, moved_by)

  // The expert doesn't have the page's reader of dates, or its calendar.
  copy_text = sent(document, order: order, moved_by: moved_by) else ""
  expect stand_ins_in(copy_text).map(label => read_date(label, order))
    == days.map(day => some(day - moved_by.weeks * 7))
}

test "any chronology keeps its gaps, and none of its real dates" (
  entries: List<(Day, Form, Joint)>,
  order: Order,
  roll: Size,
) {
  expect_chronology(entries, order, shift.pick(roll))
}

test "no date takes a figure from the one beside it" {
  // These are 15 March 2010 and 25 March 2021. The first's year could be an hour, or a day.
  (earlier, later) = (14_683, 18_711)
  joint = Joint.all[each(0..Joint.all.size)]
  for first in Form.all {
    for second in Form.all {
      expect_chronology([(earlier, first, joint), (later, second, :line)], :day_first, usual_shift)
    }
  }
}

test "a date is shifted whichever hyphens, spaces or invisible marks it was pasted with" {
  expect sent("25\u{2011}03\u{2011}21") == "[30-01-20]"
  expect sent("25\u{a0}/\u{a0}03\u{a0}/\u{a0}21") == "[30 / 01 / 20]"
  expect sent("\u{200e}9 \u{200e}March \u{200e}2021") == "\u{200e}[14 January 2020]"
}

// What a word processor may put in place of a plain character.
table Typography | plain: Str | pasted: Str {
  hyphen         | "-"        | "\u{2010}"
  hard_hyphen    | "-"        | "\u{2011}"
  figure_dash    | "-"        | "\u{2012}"
  hard_space     | " "        | "\u{a0}"
  narrow_space   | " "        | "\u{202f}"
  marked_space   | " "        | "\u{200e} \u{200e}"
  marked_slash   | "/"        | "\u{200e}/\u{200e}"
  marked_stop    | "."        | "\u{200b}."
}

test "a date is the same date in any typography, and joined to any word" (day: Day, order: Order) {
  for form in Form.all {
    plain = written(Date.from_day_number(day), form, order)
    for change in Typography.all {
      expect_disguised(plain.replace(change.plain, change.pasted), [day], "", order, usual_shift)
    }

    for mark in ["-", "/", ".", ":"] {
      expect_disguised(
        "DOB{mark}{plain}{mark}seen",
        [day],
        "DOB{mark}{mark}seen",
        order,
        usual_shift,
      )
    }
  }
}

const scraps: List<Text> = [
  "3", "10", "21", "25", "2021", "Mar", "May", "th", "am", "rule", "12.3.21", "15 Mar 21",
  "25/03/21", ".", ":", "-", "–", "/", " ", ", ", " and ", "\n",
]

test "any jumble of figures is restored exactly, with no loose ends" (
  picks: List<u8>,
  order: Order,
) {
  document = picks.map(pick => scraps[Int(pick) % scraps.size]).join("")
  outgoing = reviewed(document, order: order).outgoing() else panic("a question is open")
  file = KeyFile { code: "1", shift: usual_shift, order, key: outgoing.key }
  restored = restoration.of(outgoing.text, file)
  expect restored.text == document and restored.loose_ends.is_empty()
}
