import ./chronologies { days_in }
import ./helpers { Day, written }
import ./setup { sent, still_showing }

test "figures with full stops are a date, with or without leading zeros" {
  expect sent("12.3.21 she saw her doctor.", order: :day_first) == "[17.1.20] she saw her doctor."
  expect sent("DOB.25.7.61.She fell") == "DOB.[31.5.60].She fell"
}

test "a date is shifted when its own mark joins it to a word" {
  expect sent("DOB/25/03/61, 25-03-21-seen") == "DOB/[30/01/60], [30-01-20]-seen"
}

test "a clause's number stays as it's written, and is listed to be checked" {
  document = "See Clause 4.2.11 and item 1.4.2.11, signed 9 March 2021."
  expect sent(document) == "See Clause 4.2.11 and item 1.4.2.11, signed [14 January 2020]."
  expect still_showing(document) == ["Clause", "4.2.11"]
}

test "each word for a part of a document makes the figures after it a clause's number" {
  word = each("clause", "paragraph", "para", "section", "rule", "article", "schedule", "version")
  for spelled in ["{word}", "{word}s", word.upper_ascii()] {
    for number in ["4.2.11", "10.11.12", "25.03.21"] {
      document = "the {spelled} {number} applies"
      expect sent(document) == document and still_showing(document).has(number)
    }
  }
}

test "such a word doesn't reach past a full stop or a line's end, or to other forms of date" {
  expect sent("He broke a rule. 25.3.21 she fell.") == "He broke a rule. [30.1.20] she fell."
  expect sent("a caesarean section\n25.3.21 home") == "a caesarean section\n[30.1.20] home"
  expect sent("version 25.3.2021, version 25/3/21") == "version [30.1.2020], version [30/1/20]"
}

test "dotted figures that make a day are always either shifted or listed" (
  day: Day,
  is_padded: Bool,
  order: Order,
) {
  figures = written(Date.from_day_number(day), if is_padded { :padded_dots } else { :dots }, order)
  for before in ["", "on ", "seen.", "1. ", "(", "rule ", "Rules ", "rule: ", "overrule "] {
    for after in ["", ".", ".then", ". 5 days", "a", "/5"] {
      document = "{before}{figures}{after}"
      is_shifted = days_in(document, order) == [Int(day)]
      expect is_shifted != still_showing(document).has(figures)
      expect is_shifted == (before is not "rule " | "Rules ")
    }
  }
}

test "the first day of a range in figures is shifted" {
  expect sent("In 22-25/03/2021.") == "In [27/01/2020 - 30/01/2020]."
  expect sent("Off 25/03/21-28/03/21 and 26–29/03/21.")
    == "Off [30/01/20]-[02/02/20] and [31/01/20 – 03/02/20]."
  expect sent("Admitted:22-25.3.21") == "Admitted:[27.1.20 - 30.1.20]"
  expect sent("22nd-25/03/21") == "[27/01/20 - 30/01/20]"
  expect sent("22-25-03-21") == "[27-01-20 - 30-01-20]"
  expect sent("9 March 22-25/03/21") == "[14 January] [27/01/20 - 30/01/20]"
}

test "figures only end a range if they're read day first" {
  expect sent("2-5/03/2021") is none
  expect sent("2-5/03/2021", order: :day_first) == "[7/1/2020 - 10/1/2020]"
  expect sent("2-5/03/2021", order: :month_first) == "2-[3/9/2020]"
  expect sent("22-25/03/2021", order: :month_first) == "[01/27/2020 - 01/30/2020]"
  expect sent("2-03/25/2021") == "2-[01/30/2020]"
  expect sent("2-2021-03-25") == "2-[2020-01-30]"
}

test "only a smaller day that's joined by a bare dash begins a range in figures" {
  for before in [
    "25-", "28-", "0-", "122-", "22 - ", "22 ", "22—", "10:15-", "28/2-", "1.4.2.11-",
  ] {
    expect sent("{before}25/03/2021") == "{before}[30/01/2020]"
  }
}

test "days that are listed with hyphens before a month's name aren't a range in figures" {
  expect sent("9-10-11-12 March 2021", order: :day_first)
    == "[14 January 2020 - 15 January 2020 - 16 January 2020 - 17 January 2020]"
  expect sent("2021-03-01, March 9-10-11-12")
    == "[2020-01-06], [January 14 - January 15 - January 16 - January 17]"
}

test "a date with hyphens in it can be joined by one to a date in another form" {
  expect sent("15 Mar 21-28-03-21") == "[20 Jan 20]-[02-02-20]"
  expect sent("25-03-21-28 Mar 21") == "[30-01-20]-[2 Feb 20]"
}
