import ./restoration { lease_document, send }
import ./setup { guesses_with }

fn guesses(draft: Str) -> List<(Text, Text?)> { guesses_with(draft, send(lease_document).1) }

test "a stand-in that was altered is recognized" {
  expect guesses("[tenant], [Tenant surname’s], [Landlord\nsurname], Tenant surname and [Landlord")
    == [
      ("[tenant]", "Anna Ito"), ("[Tenant surname’s]", "Ito's"), ("[Landlord\nsurname]", "Bell"),
      ("Tenant surname", "Ito"), ("[Landlord", "Ken Bell"),
    ]
  expect guesses("The Tenant [sic] and Tenant surnames").is_empty()
  expect guesses("[Agent]") == [("[Agent]", none)]
}

test "a new date is offered on the real calendar, and only changed if that's accepted" {
  draft = "Due [21 January 2020] or 2020-01-15, not [14 January 2020]."
  expect guesses(draft) == [("[21 January 2020]", "16 March 2021"), ("2020-01-15", "2021-03-10")]
  expect restoration.of(draft, send(lease_document).1).finish(["[21 January 2020]"]).text
    == "Due 16 March 2021 or 2020-01-15, not 9 March 2021."
}

const chronology = """
  She fell on 9 March 2021.
  12.3.21 she saw her doctor.
  15 Mar 21 she had a scan.
  She was in hospital 22-25/03/2021.
  """

test "a new date that's written short is offered on the real calendar" {
  (disguised, file) = send(chronology)
  expect restoration.of(disguised, file).text == chronology
    and guesses_with(disguised, file).is_empty()
  expect guesses_with("{disguised} Review on 27 Jan 20, and again on 2.2.20.", file)
    == [("27 Jan 20", "22 Mar 21"), ("2.2.20", "28.3.21")]
  expect guesses_with("[20 Jan 20] and 27 Jan 20, off 3-5/02/20, under rule 2.2.20", file)
    == [("27 Jan 20", "22 Mar 21"), ("3-5/02/20", "29/3/21 - 31/3/21")]

  // The expert never saw the real 12.3.21, so this one is theirs.
  expect guesses_with("12.3.21", file) == [("12.3.21", "6.5.22")]
}

test "a date or a year that was hidden in a web address is new if the editor writes it" {
  linked = "Anna Ito wrote www.x.example/2021/03/09/Ito and x.com/2020/a on 12 March 2021."
  (disguised, file) = send(linked)
  expect restoration.of(disguised, file).text == linked and guesses_with(disguised, file).is_empty()
  expect guesses_with("{disguised} In 2020, on 2021/03/09.", file)
    == [("2020", none), ("2021/03/09", "2022/05/03")]
}

test "what the editor adds to a date's stand-in is flagged, and so is a shifted year" {
  file = send("She fell on March 9, and left on 12 March 2021.").1
  expect guesses_with("[January 14], 2020", file) == [("2020", none)]
  expect guesses_with("on 15 and [17 January 2020]", file) == [("15", none)]
  expect guesses_with("the 2020 accident", file) == [("2020", none)]
  expect guesses_with("[January 14] to 20 January 2020", file)
    == [("20 January 2020", "15 March 2021")]
}

// The editor can only know the shifted calendar, so none of these may pass without a look.
table Addition | before: Str     | after: Str            | own: Str {
  year         | ""              | " 2020"               | "2020"
  comma_year   | ""              | ", 2020"              | "2020"
  earlier_day  | "2 and "        | ""                    | "2"
  ordinal      | "2nd to "       | ""                    | "2nd"
  later_date   | ""              | " to 28 January 2020" | "28 January 2020"
  earlier_date | "2 January to " | ""                    | "2 January"
}

test "whatever the editor writes of a date beside a stand-in is flagged, and nothing else is" (
  addition: Addition,
) {
  for real in ["9 March", "March 9", "9 March 2021", "March 2021", "25/03/2021"] {
    (disguised, file) = send("{real}\n12 March 2021, in 2019")
    [stand_in, rest] = disguised.lines() else panic("there should be two lines")

    // A lone number is only a day before a date that begins with a day and a month's name.
    if addition is :earlier_day | :ordinal and not real.starts_with("9 March") { continue }
    draft = "{rest}. So {addition.before}{stand_in}{addition.after}."
    expect (draft, restoration.of(draft, file).loose_ends.map(end => end.text))
      == (draft, [addition.own])
  }
}

test "a day that the editor adds before a stand-in is flagged the same with weekdays" {
  file = send("She fell on 9 March 2021.").1
  expect guesses_with("from Monday 6 to Tuesday [14 January 2020]", file) == [("6", none)]
  expect guesses_with("from Monday 30 to Tuesday [14 January 2020]", file) == [("30", none)]
}
