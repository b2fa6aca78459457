import time { Date }
import ./helpers { Day }
import ./setup { reviewed, still_showing }
import ./written_dates { Order }

test "what may be part of a date, and isn't shifted, is listed to be checked" {
  for (document, expected) in [
    ("seen 15 Mar, 21.", "21"),
    ("seen 15 Mar. 21.", "21"),
    ("off 22 - 25/03/2021.", "22"),
    ("off 28-02/04/2021.", "28"),
    ("seen 9. March 2021.", "9"),
    ("born 25 03 61.", "25 03 61"),
    ("seen on 9 march.", "9 march"),
  ] {
    expect still_showing(document) == [expected]
  }
}

test "a list's number, a time or a count beside a whole date isn't listed" {
  document =
    "1. 9 March 2021, 12 came.\n2) 25/03/21 10:15 to 26/03/21, 9 May 10am, and all 5 may go."
  expect still_showing(document).is_empty()
}

// The words that are neither replaced nor listed, without those that only join others.
pub fn unnoticed(document: Str, order: Order) -> Text {
  result = reviewed(document, order: order)
  var bytes = document.bytes.list()
  for span in result.items.map(item => item.span) + result.leftovers.flat_map(left => left.spans) {
    bytes[span.start..span.end].fill(' ')
  }

  words = bytes.map(byte => if byte is '0'..='9' | 'A'..='Z' | 'a'..='z' { byte } else { ' ' })
  words.utf8_lossy()
    .words()
    .list()
    .filter(word => word is not "and" | "to")
    .map(word => "{word}")
    .join(" ")
}

const marks: List<Text> = [" ", ", ", ". ", ".", "-", " - ", "–", "/", "\\"]

test "however a day, a month and a year are joined, each is either replaced or listed" (
  day: Day,
  order: Order,
) {
  date = Date.from_day_number(day)
  (month, year) = (time.month_names[date.month - 1][..3], (date.year % 100).zero_pad(2))
  for mark in marks {
    for other in marks {
      for document in [
        "{date.day}{mark}{month}{other}{year}",
        "{date.day}{mark}{month}{other}{date.year}",
        "{month}{mark}{date.day}{other}{year}",
      ] {
        expect (document, unnoticed(document, order)) == (document, "")
      }
    }

    figures = "{date.day.zero_pad(2)}{mark}{date.month.zero_pad(2)}{mark}{year}"
    if mark is not ", " | ". " { expect (figures, unnoticed(figures, order)) == (figures, "") }
  }
}
