import ./setup { sent }

test "two digits after a day and a month's name are its year" {
  expect sent("15 Mar 21 she had a scan.") == "[20 Jan 20] she had a scan."
  expect sent("Seen 15th March 21 and 15Mar21.") == "Seen [20th January 20] and [20Jan20]."
  expect sent("the 15th of March 21") == "the [20th of January 20]"
  expect sent("Admitted:22-25 Mar 21") == "Admitted:[27 Jan 20 - 30 Jan 20]"
  for after in [
    " 10:15", ": 10 mg", ". 15 days", " am", " 1930 hrs", ", 1430 hrs", " - May be broken", "\nMay",
  ] {
    expect sent("15 Mar 21{after}") == "[20 Jan 20]{after}"
  }

  expect sent("15 Mar 61.15") == "[20 Jan 60].15"
}

test "two digits that begin a time aren't a year" {
  expect sent("Seen 9 March 2021, 12 March 10:15 and 15 March 10 am.")
    == "Seen [14 January 2020], [17 January] 10:15 and [20 January] 10 am."
  for clock in ["09:05", "23.59", "10am", "10 pm", "12 P.M.", "11 o’clock"] {
    expect sent("9 March 2021, 12 March {clock}") == "[14 January 2020], [17 January] {clock}"
  }
}

test "two digits that begin another date aren't a year" {
  for (other, expected) in [
    ("25 March 2021", "30 January 2020"),
    ("25 march 21", "30 January 20"),
    ("25th March 2021", "30th January 2020"),
    ("25Mar21", "30Jan20"),
    ("25-Mar-21", "30-Jan-20"),
    ("25/03/2021", "30/01/2020"),
    ("25.3.21", "30.1.20"),
    ("12-14 March 2021", "17 January 2020 - 19 January 2020"),
    ("22-25 Mar 21", "27 Jan 20 - 30 Jan 20"),
  ] {
    expect sent("9 March {other}") == "[14 January] [{expected}]"
  }

  expect sent("2021-03-01, 9 March 25 March") == "[2020-01-06], [14 January] [30 January]"
  expect sent("2021-03-01, 9 March 25th") == "[2020-01-06], [14 January] 25th"
}

test "two digits aren't a year on the next line, after a mark, or with the month first" {
  for after in ["\n21 came", ", 21 came", ". 21 came"] {
    expect sent("2021-03-01, 15 March{after}") == "[2020-01-06], [20 January]{after}"
  }

  expect sent("2021-03-01, March 9-11") == "[2020-01-06], [January 14 - January 16]"
  expect sent("Item 3 March 21, 2021") == "Item 3 [January 26, 2020]"
  expect sent("10:15 March 21 2021") == "10:15 [January 26 2020]"
}

test "a two-digit year isn't taken for the first day of a range" {
  expect sent("15 Mar 21-28 Mar 21") == "[20 Jan 20]-[2 Feb 20]"
  expect sent("15 Mar 21 and 28 March 2021") == "[20 Jan 20] and [2 February 2020]"
  expect sent("15 Mar 21 and 28 March") == "[20 Jan 20] and [2 February]"
}
