// Writes dates for the drawn tests, and reads a copy as a person would. None of this may call the
// page's own code, or a slip there would be made here too. The helpers that do are in setup.tests.
import time { Date }
import ./written_dates { Order }

// A day from 1 January 1940 to 31 December 2039, which every form can write.
pub type Day = Int where -10_958 <= it <= 25_566

pub type Form =
  | long
  | american
  | iso
  | slashes
  | short_slashes
  | short_hyphens
  | hyphens
  | apostrophe
  | dots
  | padded_dots
  | short_name
  | ordinal
  | run_together
  | dotted_name

pub table Joint | words: Str {
  line          | "\n"
  column        | "\t"
  comma         | ", "
  also          | " and "
  until         | " to "
  dash          | " – "
  sentence      | " she was seen. "
}

table suffix(day: Int) -> Str {
  1 or 21 or 31 => "st"
  2 or 22       => "nd"
  3 or 23       => "rd"
  else          => "th"
}

pub fn written(date: Date, form: Form, order: Order) -> Text {
  month = time.month_names[date.month - 1]
  year = (date.year % 100).zero_pad(2)
  (first, second) = if order == :day_first {
    (date.day, date.month)
  } else {
    (date.month, date.day)
  }

  match form {
    :long => "{date.day} {month} {date.year}"
    :american => "{month} {date.day}, {date.year}"
    :iso => "{date}"
    :slashes => "{first}/{second}/{date.year}"
    :short_slashes => "{first.zero_pad(2)}/{second.zero_pad(2)}/{year}"
    :dots => "{first}.{second}.{year}"
    :padded_dots => "{first.zero_pad(2)}.{second.zero_pad(2)}.{year}"
    :short_name => "{date.day} {month[..3]} {year}"
    :ordinal => "{date.day}{suffix(date.day)} {month} {year}"
    :run_together => "{date.day.zero_pad(2)}{month[..3].upper_ascii()}{year}"
    :short_hyphens => "{first.zero_pad(2)}-{second.zero_pad(2)}-{year}"
    :hyphens => "{date.day}-{month[..3]}-{year}"
    :dotted_name => "{date.day.zero_pad(2)}.{month[..3]}.{year}"
    :apostrophe => "{date.day} {month[..3]} '{year}"
  }
}

pub fn outside_brackets(text: Str) -> Text {
  text.split(']').list().map(part => "{part.cut('[').0}").join("")
}

// What each stand-in says, without the number of its spelling.
pub fn stand_ins_in(text: Str) -> List<Text> {
  text.split('[').list()[1..].map(part => "{part.cut(']').0.cut_text(", spelling ").0}")
}

const months: List<Text> = [
  "jan", "feb", "mar", "apr", "may", "jun", "jul", "aug", "sep", "oct", "nov", "dec",
]

// The days from 1 January 1970 to the one full date that's written here, in any Form.
pub fn read_date(text: Str, order: Order) -> Int? {
  named = months.find_where(month => text.lower_ascii().contains(month))
  figures = text.bytes.map(byte => if byte.is_digit() { byte } else { ' ' }).utf8_lossy()
  (year, month, day) = match (named, figures.words().list()[..]) {
    (some(at), [d, y]) => (y, at + 1, d)
    (none, [y, m, d]) if y.size == 4 => (y, try m.to_int(), d)
    (none, [d, m, y]) if order == :day_first => (y, try m.to_int(), d)
    (none, [m, d, y]) => (y, try m.to_int(), d)
    else => return none
  }

  number = try year.to_int()
  century = if year.size == 4 { 0 } else if number < 40 { 2000 } else { 1900 }
  count_days(century + number, month, try day.to_int())
}

// Every fourth year from 1901 to 2099 is a leap year.
fn count_days(year: Int, month: Int, day: Int) -> Int? {
  lengths = [31, if year % 4 == 0 { 29 } else { 28 }, 31, 30, 31, 30, 31, 31, 30, 31, 30, 31]
  if not 1901 <= year <= 2099 or not 1 <= day <= try lengths.get(month - 1) { return none }
  leap_days = (year - 1969).floor_div(4)
  (year - 1970) * 365 + leap_days + lengths[..month - 1].sum() + day - 1
}

test read_date {
  "1 January 1970", :day_first => some(0)
  "2021-03-25", :month_first   => some(18_711)
  "03/15/10", :month_first     => some(14_683)
  "01JAN40", :day_first        => some(-10_958)
  "29.2.21", :day_first        => none
  "20 Jan", :day_first         => none
  "20 Jan 20 21", :day_first   => none
}
