import ./helpers { Day, Form, stand_ins_in, written }
import ./setup { sent, usual_shift }
import ./shift

fn shifted(text: Str, order: Order = :day_first) -> List<Text> {
  find(Prose(text), order).map(date => date.rewrite(day => usual_shift.apply(day)))
}

test "a shifted date is written as the real one was" {
  for (real, expected) in [
    ("9 March 2021", "14 January 2020"),
    ("09 MAR 2021", "14 JAN 2020"),
    ("the 9th day of March, 2021", "14th day of January, 2020"),
    ("17th of March 2021", "22nd of January 2020"),
    ("March 9, 2021", "January 14, 2020"),
    ("Mar. 9th 2021", "Jan. 14th 2020"),
    ("March the 9th, 2021", "January the 14th, 2020"),
    ("the ninth of March 2021", "14th of January 2020"),
    ("March Twenty-Third, 2021", "January 28th, 2020"),
    ("the thirtieth of March 2021", "4th of February 2020"),
    ("the thirty-first of March 2021", "5th of February 2020"),
    ("09 / 03 / 2021", "14 / 01 / 2020"),
    ("10:05 to 9 March 2021", "14 January 2020"),
    ("9 march 2021", "14 January 2020"),
    ("9 March\r\n2021", "14 January 2020"),
    ("9-Mar-21", "14-Jan-20"),
    ("Mar-9-21", "Jan-14-20"),
    ("9 Mar ’21", "14 Jan ’20"),
    ("2021-03-09T10:15", "2020-01-14"),
    ("09/03/2021", "14/01/2020"),
    ("9.3.2021", "14.1.2020"),
    ("09.03.21", "14.01.20"),
  ] {
    expect shifted(real) == [expected]
  }
}

test "full stops may join a month's name to its day and year" {
  expect sent("09.Mar.21 and 9.March.2021") == "[14.Jan.20] and [14.January.2020]"
}

test "every day in a range or a list is moved" {
  expect shifted("25–28 March 2021") == ["30 January 2020 – 2 February 2020"]
  expect shifted("March 9 and 10, 2021") == ["January 14, 2020 and January 15, 2020"]
  expect shifted("9, 10 or 11 Mar 2021") == ["14 Jan 2020, 15 Jan 2020 or 16 Jan 2020"]
  expect shifted("paragraph 3, 9 March 2021") == ["14 January 2020"]
  expect shifted("9-Mar-21 to 25-Mar-21") == ["14-Jan-20", "30-Jan-20"]
  expect shifted("09/03/2021-10/03/2021") == ["14/01/2020", "15/01/2020"]
}

test "a date with no year or no day moves with the others" {
  expect shifted("from 9 March to 10 March 2021") == ["14 January", "15 January 2020"]
  expect shifted("from 9 March to 10 March 2022") == ["13 January", "14 January 2021"]
  expect shifted("29 February, 1 March 2021") == ["5 January", "6 January 2020"]
  expect shifted("in March 2021") == ["January 2020"]
  expect shifted("March 9–11") == ["January 14 – January 16"]
  expect shifted("Ms May 9 March 2021") == ["14 January 2020"]
}

test "a date with no year is still hidden beside a short one" {
  expect sent("March 22 to 25.3.21") == "[January 27] to [30.1.20]"
}

test "a date with no year moves with the date beside it, each time that it's written" {
  expect sent("9 March to 10 March 2021, and a year later 9 March to 10 March 2022")
    == "[14 January] to [15 January 2020], and a year later [13 January] to [14 January 2021]"
}

test "a period that runs over the new year keeps its length" {
  expect sent("28 December to 3 January 2021") == "[4 November] to [10 November 2019]"
  expect sent("1 May 2019. 28 February to 2 March 2020")
    == "[7 March 2018]. [4 January] to [7 January 2019]"
}

fn long_form(day: Int, has_year: Bool) -> Text {
  whole = written(Date.from_day_number(day), :long, :day_first)
  if has_year { whole } else { whole.cut_last(' ').0 }
}

test "a period whose year is written at just one end is moved as if both had it" (
  first: Day,
  length: u8,
  other: Day,
  roll: Size,
) {
  moved_by = shift.pick(roll)
  nearby = written(Date.from_day_number(other), :iso, :day_first)
  for link in [" to ", " and ", " – "] {
    for has_year in [0, 1] {
      ends = [first, first + length]
      real = [0, 1].map(i => long_form(ends[i], i == has_year))
      moved = [0, 1].map(i => long_form(ends[i] - moved_by.weeks * 7, i == has_year))
      copy_text = sent("{nearby}. {real.join(link)}. {nearby}", moved_by: moved_by) else ""
      expect stand_ins_in(copy_text)[1..3] == moved
    }
  }
}

test "other numbers aren't taken for dates" {
  text = each(
    "clause 1.2.21",
    "10.11.12.13",
    "31 February 2021",
    "31/02/2021",
    "all 5 may go",
    "in March second thoughts set in",
    "in March. 2021 was",
    "in March\n14. Next",
    "9 Marchmont Road",
    "[2019] EWHC 12",
  )
  expect shifted(text).is_empty()
}

test "figures are read in the document's order, unless they can't be" {
  expect shifted("03/09/2021", order: :month_first) == ["01/14/2020"]
  expect shifted("25/03/2021", order: :month_first) == ["01/30/2020"]
}

// These write all four digits of the year, so they suit days after 2039 too.
type FullYearForm = Form where it is :long | :american | :iso | :slashes

test "shifted dates read back as days that are just as far apart" (
  days: List<(u16, FullYearForm)>,
  order: Order,
  roll: Size,
) {
  moved_by = shift.pick(roll)
  real = days.map(((day, form)) => written(Date.from_day_number(day), form, order))
  found = find(Prose(real.join(" and ")), order)
  disguised = found.map(date => date.rewrite(day => moved_by.apply(day))).join(" and ")
  read_back = find(Prose(disguised), order).flat_map(date => date.days)
  expect read_back.map(date => date.day_number() + moved_by.days())
    == days.map(((day, _)) => Int(day))
}
