import ./setup { sent, timeline }

test "a date of birth with a two-digit year is in the past" {
  document = "She was born on 25/07/61 and fell on 25/03/21."
  expect sent(document) == "She was born on [31/05/60] and fell on [30/01/20]."
  expect timeline(document) == [("25 Jul 1961", none), ("25 Mar 2021", 21_793)]
  expect timeline("31/12/39, 01/01/40") == [("1 Jan 1940", none), ("31 Dec 2039", 36_524)]
}

test "a year that's shifted to before 1940 is written in full" {
  expect sent("25/07/40, 9 Mar ’40 and 25/07/41") == "[01/06/1939], [14 Jan 1939] and [31/05/40]"
}
