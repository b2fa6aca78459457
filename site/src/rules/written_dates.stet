// A date as the text writes it, and how to write it again once it has been moved.
import json { Json }
import time { Date }
import ./date_style { Part }
import ./prose { Span }
import ./shift

// Which comes first in a date such as 03/04/2021.
pub type Order = day_first | month_first
pub Order is Json

pub type Precision = full | no_year | no_day

// A date with no year is tried in a leap year, so that 29 February is one.
pub const leap_year = 2000

// A date in the text. It has several `days` if it's like "3 to 5 May 2021", and then `links` has
// the words between them. A missing day or year is filled in with a guess.
pub data WrittenDate {
  span: Span,
  days: List<Date>,
  links: List<Text> = [],
  style: List<Part>,
  precision: Precision = :full,
}

// Whether this is written as 03/04/2021 is, which a reader has to know the order of.
pub fn WrittenDate.depends_on_order(self) -> Bool {
  @style.any(part => part is :month_number(_)) and @style[0] is not :year(_)
}

// Whether its stand-in has this word of it as written, as it has the "Day" of "9th Day of March".
pub fn WrittenDate.copies(self, word: Str) -> Bool {
  @links.any(link => link.contains(word)) or @style.has(:text(" {word}"))
}

// The date that has this span in it. The dates are in order.
pub fn containing(dates: [WrittenDate], span: Span) -> read WrittenDate? {
  date = try dates.get(dates.partition_point(other => other.span.end <= span.start))
  if date.span.contains(span) { date } else { none }
}

// Writes this date as it would be if each day were `move(day)`. Each gets its own month and year,
// since a range may be moved across the end of either.
pub fn WrittenDate.rewrite(self, move: fn(Date) -> Date) -> Text {
  claim result == range_list(0, @days.size).flat_map(i => {
    moved = move(@days[i])
    date_style.write(moved, @style_for(moved)).bytes + (@links.get(i) else "").bytes
  })

  var text = ""
  for i, day in @days {
    moved = move(day)
    text.add(date_style.write(moved, @style_for(moved)))
    if @links.get(i) is some(link) { text.add(link) }
  }

  text
}

// 1939 written as "39" would be read as 2039, which is a century off from the other dates.
fn WrittenDate.style_for(self, moved: Date) -> List<Part> {
  claim result == @style or result == date_style.with_full_year(@style)
  claim if @precision == :full and result.has(:year(true)) { 1940 <= moved.year <= 2039 }

  needs_century = @precision == :full and year_ending_in(moved.year % 100) != moved.year
  if needs_century { date_style.with_full_year(@style) } else { @style }
}

// The year that these last two digits are taken for.
fn year_ending_in(ending: Int) -> Int {
  if ending < 40 { 2000 + ending } else { 1900 + ending }
}

// Reads a year of four digits, or of two.
pub fn read_year(digits: Str) -> Int? {
  // Two digits mean the one year from 1940 to 2039 that ends in them.
  claim if digits.size == 2 and digits.parse_digits(10) is some(ending) {
    result is some(year) and 1940 <= year <= 2039 and year % 100 == ending
  }

  number = try digits.parse_digits(10)
  match digits.size {
    2 => year_ending_in(number)
    4 if shift.first_year <= number <= shift.last_year => number
    else => none
  }
}
