import ./chronologies { days_in }
import ./date_scraps { unnoticed }
import ./setup { sent, still_showing }

test "a time in hours isn't a year" {
  for (clock, unit) in [("1430", "hrs"), ("2030", "hours")] {
    document = "She fell on 2 March 2021 and was admitted on 9 March {clock} {unit}."
    expect sent(document)
      == "She fell on [7 January 2020] and was admitted on [14 January] {clock} {unit}."
    expect still_showing(document) == [clock]
  }
}

type Clock = Int where 1000 <= it <= 2359

test "no time in hours becomes a year, whatever date it follows" (clock: Clock) {
  for date in ["25 March ", "25th of March, ", "March 25 ", "March 25, ", "25-Mar-", "25Mar"] {
    for unit in [" hrs", "hrs", " hours", "\u{a0}HRS", " Hours"] {
      document = "2021-03-01, {date}{clock}{unit}"
      copy_text = sent(document) else ""
      expect (document, days_in(document, :day_first).size) == (document, 1)
      expect copy_text.contains("30") and copy_text.ends_with("{clock}{unit}")
      expect (document, unnoticed(document.replace(unit, " hrs"), :day_first)) == (document, "hrs")
    }
  }

  for date in ["March ", "25/03/", "25.03.", "25 - 03 - ", "25.Mar.", "25\nMarch "] {
    document = "{date}{clock} hrs"
    expect sent(document) == document
    expect (document, unnoticed(document, :day_first)) == (document, "hrs")
  }
}

test "a year is still a year if anything but spaces comes between it and the hours" {
  for after in [" 1430 hrs", " at 1430 hours", ", hours later", ". Hours passed", "\nhours: 8"] {
    expect sent("9 March 2021{after}") == "[14 January 2020]{after}"
  }
}

test "a numbered line and a bare time can't be told from a range and a year" {
  expect sent("1 - 9 March 2021 fall") == "[6 January 2020 - 14 January 2020] fall"
  expect sent("on 9 March 1430.") == "on [13 January 1429]."
}
