import ./day_lists { Entries, Entry, Figure, Frame, Joiner, Named, days_read, sentence_of }
import ./setup { sent, still_showing }

test "days are read the same with weekdays among them" {
  expect sent("She was off work from Monday 8 to Friday 12 March 2021.")
    == "She was off work from Monday [13 January 2020 to Friday 17 January 2020]."
  expect sent("Mon 8th - Fri 12th March 2021") == "Mon [13th January 2020 - Fri 17th January 2020]"
  expect sent("Mon 22-Thu 25/03/2021") == "Mon [27/01/2020 - Thu 30/01/2020]"
  expect sent("Monday 28 December to Sunday 3 January 2021")
    == "Monday [4 November] to Sunday [10 November 2019]"

  document = "from Monday 29 to Friday 2 April 2021"
  expect sent(document) == "from Monday 29 to Friday [7 February 2020]"
  expect still_showing(document) == ["29"]
}

test "any range or list is read the same with weekdays, or with endings that have come loose" (
  entries: Entries,
  frame: Frame,
) {
  // With no weekdays, 8–9–10 and 8 - 9 - 10 are dates in figures, and not lists.
  for dash in [Joiner.dash, :bare_dash] {
    if entries.count(entry => entry.joiner == dash) > 1 { return }
  }

  // Only a full date is followed onto the next line.
  if entries.last()?.figure == :own_line and frame is :no_year | :small { return }
  plain = entries.map(entry => {
    figure = if entry.figure is :loose | :own_line { Figure.ordinal } else { entry.figure }
    Entry { ..entry, figure, named: :unnamed }
  })

  document = sentence_of(entries, frame).0
  expect (document, days_read(document)) == (document, days_read(sentence_of(plain, frame).0))
}

test "a period over the new year is read the same with weekdays" (named: Named) {
  for link in [" to ", " – ", " and the "] {
    (joiner, article) = (link.trim_suffix("the "), if link == " and the " { "the " } else { "" })
    between = "{named.after}{joiner}{named.before}{article}"
    for document in ["28 December{between}3 January 2021", "28 December 2020{between}3 January"] {
      expect (document, days_read(document).map(day => "{day}"))
        == (document, ["2020-12-28", "2021-01-03"].list().map(day => "{day}"))
    }
  }
}
