import time { Date }
import ./chronologies { days_in, expect_disguised }
import ./helpers { Day, Form, outside_brackets, written }
import ./setup { sent, still_showing, timeline, usual_shift }
import ./shift
import ./written_dates { Order }

// The rules that take these words for a link between two days.
fn rules_taking(between: Str) -> Text {
  prose = Prose("8{between}12")
  last = prose.words.size - 1
  var rules = List<Text>()
  if read(prose, 1) is some(link) and link.end() == last {
    if link.joins_named_days(true) { rules.push("named") }
    if link.joins_figures() { rules.push("figures") }
    if link.makes_period() { rules.push("period") }
  }

  if end_of_loose(prose, 1) == last { rules.push("loose") }
  rules.join(", ")
}

test rules_taking {
  "-"            => "named, figures, period, loose"
  "–Fri "        => "named, figures, period, loose"
  " - "          => "named, period, loose"
  "—"            => "named, period, loose"
  " to Friday "  => "named, period, loose"
  " and the "    => "named, period, loose"
  ", "           => "named, loose"
  "/"            => "named, loose"
  " & "          => "named, loose"
  " to: "        => "period, loose"
  "; "           => "loose"
  " through to " => "loose"
  " "            => ""
}

test "both days of a range are shifted, whichever words join them" {
  expect sent("between the 9th and the 12th of March 2021")
    == "between the [14th of January 2020 and the 17th of January 2020]"
  expect sent("9 till 12 March 2021") == "[14 January 2020 till 17 January 2020]"
}

test "both days are moved, whichever words join them before a month's name" (
  last: Day,
  pick: Size,
) {
  date = Date.from_day_number(last)
  if date.day == 1 { return }
  length = 1 + pick % (date.day - 1)
  for link in ["and", "or", "to", "till", "until", "through"] {
    for article in ["", "the "] {
      document = "{date.day - length} {link} {article}{written(date, :long, :day_first)}"
      expect_disguised(document, [last - length, last], "", :day_first, usual_shift)
    }
  }
}

test "both ends of any range of days are moved" (last: Day, pick: Size, roll: Size) {
  date = Date.from_day_number(last)
  if date.day == 1 { return }
  length = 1 + pick % (date.day - 1)
  for form in Form.all.filter(form => form is not :american | :iso) {
    for dash in ["-", "–"] {
      document = "{date.day - length}{dash}{written(date, form, :day_first)}"
      expect_disguised(document, [last - length, last], "", :day_first, shift.pick(roll))
    }
  }
}

test "each day is moved in any long list that's joined by dashes" (last: Day, pick: Size) {
  date = Date.from_day_number(last)
  if date.day < 4 { return }
  count = 4 + pick % (date.day - 3)
  days = List.filled_by(count, i => last - count + 1 + i)
  earlier = days[..days.size - 1].map(day => "{Date.from_day_number(day).day}")
  for form in [Form.long, :short_name, :ordinal, :hyphens] {
    for dash in ["-", "–"] {
      document = (earlier + [written(date, form, :day_first)]).join(dash)
      expect days_in(document, :day_first) == days
    }
  }
}

test "any two whole dates that are joined by a dash are two dates" (a: Day, b: Day, order: Order) {
  days = [Int(min(a, b)), Int(max(a, b))]
  for form in Form.all {
    for dash in ["-", "–"] {
      document = days.map(day => written(Date.from_day_number(day), form, order)).join(dash)
      expect_disguised(document, days, dash, order, usual_shift)
    }
  }
}

test "a dash joins dates of one year in any two forms" (
  last: Day,
  pick: Size,
  forms: (Form, Form),
) {
  later = Date.from_day_number(last)
  earlier = Date { ..later, month: 1 + pick % later.month, day: 1 + pick % min(later.day, 28) }

  // 01-02-07-16 May 07 is a list of four days as well, and is read as that.
  is_rising = earlier.day < earlier.month < later.year % 100 < later.day
  if is_rising and forms.0 == :short_hyphens { return }
  for dash in ["-", "–"] {
    document = written(earlier, forms.0, :day_first) + dash + written(later, forms.1, :day_first)
    expect_disguised(document, [earlier.day_number(), last], dash, :day_first, usual_shift)
  }
}

test "the number of a ward or a paragraph doesn't begin a range of days" {
  document = "She was on Ward 7 until 15 March 2021."
  expect sent(document) == "She was on Ward 7 until [20 January 2020]."
  expect still_showing(document) == ["Ward", "7"] and timeline(document) == [("15 Mar 2021", none)]
  expect sent("See para 3 - 9 March 2021.") == "See para 3 - [14 January 2020]."
  expect still_showing("See para 3 - 9 March 2021.") == ["3"]
  expect sent("She was in from 7 until 15 March 2021.")
    == "She was in from [12 January 2020 until 20 January 2020]."
}

const numbered_things: List<Text> = [
  "ward", "Ward", "WARD", "wards", "bed", "Bay", "room", "page", "Item", "clause", "paragraph",
  "Para", "paras", "section", "RULE", "article", "schedule", "version",
]

// Expects just this day to be shifted, and these figures to stay in the copy and be listed.
fn expect_only_date(document: Str, day: Int, figures: Str, before: Str, after: Str) {
  expect (document, days_in(document, :day_first)) == (document, [day].list())
  expect (document, sent(document, order: :day_first).map(text => outside_brackets(text)))
    == (document, some("{before}{after}"))
  expect (document, still_showing(document).any(text => text.starts_with(figures)))
    == (document, true)
}

test "the number of any such thing stays and is listed, whatever joins it to any date" (
  day: Day,
  pick: u8,
  form: Form,
) {
  date = Date.from_day_number(day)
  if date.day == 1 { return }
  number = "{1 + Int(pick) % (date.day - 1)}"
  for thing in numbered_things {
    for link in [" until ", " - ", "-", "–", " and the ", " & ", " to Friday ", ". To ", " to\n"] {
      before = "in {thing} {number}{link}"
      expect_only_date("{before}{written(date, form, :day_first)}.", day, number, before, ".")
    }
  }
}

test "the days after such a number are still a list, and such a word doesn't reach further" {
  expect sent("Bed 3, 8 and 9 March 2021") == "Bed 3, [13 January 2020 and 14 January 2020]"
  expect sent("on the ward 9 March 2021") == "on the ward [14 January 2020]"
  for before in ["the ward. ", "the ward, ", "the ward\n", "a steward "] {
    expect sent("{before}8 to 9 March 2021") == "{before}[13 January 2020 to 14 January 2020]"
  }

  expect sent("in bed 8th to 9th March 2021") == "in bed [13th January 2020 to 14th January 2020]"
}
