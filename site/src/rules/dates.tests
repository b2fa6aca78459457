import ./date_order { Evidence }
import ./helpers { Form, written }
import ./setup { usual_shift }
import ./shift

fn shifted(text: Str, order: Order = :day_first) -> List<Text> {
  find(Prose(text), order).map(date => date.rewrite(day => usual_shift.apply(day)))
}

test "a shifted date is written as the real one was" {
  for (real, expected) in [
    ("9 March 2021", "14 January 2020"),
    ("09 MAR 2021", "14 JAN 2020"),
    ("the 9th day of March, 2021", "14th day of January, 2020"),
    ("17th of March 2021", "22nd of January 2020"),
    ("March 9, 2021", "January 14, 2020"),
    ("Mar. 9th 2021", "Jan. 14th 2020"),
    ("March the 9th, 2021", "January the 14th, 2020"),
    ("the ninth of March 2021", "14th of January 2020"),
    ("March Twenty-Third, 2021", "January 28th, 2020"),
    ("the thirtieth of March 2021", "4th of February 2020"),
    ("the thirty-first of March 2021", "5th of February 2020"),
    ("09 / 03 / 2021", "14 / 01 / 2020"),
    ("10:05 to 9 March 2021", "14 January 2020"),
    ("9 march 2021", "14 January 2020"),
    ("9 March\r\n2021", "14 January 2020"),
    ("9-Mar-21", "14-Jan-20"),
    ("Mar-9-21", "Jan-14-20"),
    ("9 Mar ’21", "14 Jan ’20"),
    ("2021-03-09T10:15", "2020-01-14"),
    ("09/03/2021", "14/01/2020"),
    ("9.3.2021", "14.1.2020"),
    ("09.03.21", "14.01.20"),
  ] {
    expect shifted(real) == [expected]
  }
}

test "every day in a range or a list is moved" {
  expect shifted("25–28 March 2021") == ["30 January 2020 – 2 February 2020"]
  expect shifted("March 9 and 10, 2021") == ["January 14, 2020 and January 15, 2020"]
  expect shifted("9, 10 or 11 Mar 2021") == ["14 Jan 2020, 15 Jan 2020 or 16 Jan 2020"]
  expect shifted("paragraph 3, 9 March 2021") == ["14 January 2020"]
  expect shifted("9-Mar-21 to 25-Mar-21") == ["14-Jan-20", "30-Jan-20"]
  expect shifted("09/03/2021-10/03/2021") == ["14/01/2020", "15/01/2020"]
}

test "a date with no year or no day moves with the others" {
  expect shifted("from 9 March to 10 March 2021") == ["14 January", "15 January 2020"]
  expect shifted("from 9 March to 10 March 2022") == ["13 January", "14 January 2021"]
  expect shifted("29 February, 1 March 2021") == ["5 January", "6 January 2020"]
  expect shifted("in March 2021") == ["January 2020"]
  expect shifted("March 9–11") == ["January 14 – January 16"]
  expect shifted("Ms May 9 March 2021") == ["14 January 2020"]
}

test "other numbers aren't taken for dates" {
  text = each(
    "clause 1.2.21",
    "10.11.12.13",
    "31 February 2021",
    "31/02/2021",
    "all 5 may go",
    "in March second thoughts set in",
    "in March. 2021 was",
    "in March\n14. Next",
    "9 Marchmont Road",
    "[2019] EWHC 12",
  )
  expect shifted(text).is_empty()
}

test "figures are read in the document's order, unless they can't be" {
  expect shifted("03/09/2021", order: :month_first) == ["01/14/2020"]
  expect shifted("25/03/2021", order: :month_first) == ["01/30/2020"]
}

test "a document's dates show their order, or leave it open" {
  expect date_order.evidence(Prose("3/4/2021 and 3/25/2021"))
    == Evidence { shown: :month_first, example: "3/4/2021" }
  expect date_order.evidence(Prose("25/3/2021, 3/25/2021 and 3/4/2021")).shown is none
  expect date_order.evidence(Prose("4/4/2021 and 2021-03-04"))
    == Evidence { shown: none, example: none }
}

// These write all four digits of the year, so they suit days after 2039 too.
type FullYearForm = Form where it is :long | :american | :iso | :slashes

test "shifted dates read back as days that are just as far apart" (
  days: List<(u16, FullYearForm)>,
  order: Order,
  roll: Size,
) {
  moved_by = shift.pick(roll)
  real = days.map(((day, form)) => written(Date.from_day_number(day), form, order))
  found = find(Prose(real.join(" and ")), order)
  disguised = found.map(date => date.rewrite(day => moved_by.apply(day))).join(" and ")
  read_back = find(Prose(disguised), order).flat_map(date => date.days)
  expect read_back.map(date => date.day_number() + moved_by.days())
    == days.map(((day, _)) => Int(day))
}
