// How a date is written, so that the shifted one can be written in the same way.
import time { Date }

pub type Part =
  | day(is_padded: Bool)
  | ordinal_suffix
  | month_number(is_padded: Bool)
  | month_name(is_short: Bool, is_capitals: Bool)
  | year(is_short: Bool)
  | text(Text)

pub fn write(date: Date, style: [Part]) -> Text {
  style.map(part => write_part(date, part)).join("")
}

fn write_part(date: Date, part: Part) -> Text {
  match part {
    :day(is_padded) => date.day.zero_pad(if is_padded { 2 } else { 1 })
    :ordinal_suffix => ordinal_suffix(date.day)
    :month_number(is_padded) => date.month.zero_pad(if is_padded { 2 } else { 1 })
    :month_name(is_short, is_capitals) => {
      name = time.month_names[date.month - 1].first_chars(if is_short { 3 } else { 9 })
      if is_capitals { name.upper_ascii() } else { name }
    }
    :year(is_short) => if is_short { (date.year % 100).zero_pad(2) } else { date.year.zero_pad(4) }
    :text(text) => text
  }
}

// The same style with all four digits of the year, and no apostrophe in place of the first two.
pub fn with_full_year(style: [Part]) -> List<Part> {
  style.map(part => match part {
    :year(_) => Part.year(false)
    :text(text) if text.contains("'") or text.contains("’") => Part.text(" ")
    else => part
  })
}

table ordinal_suffix(day: Int) -> Str {
  1 or 21 or 31 => "st"
  2 or 22       => "nd"
  3 or 23       => "rd"
  else          => "th"
}

// As in "9 Mar 2021", which reads the same everywhere.
pub fn plain(date: Date) -> Text {
  write(date, [:day(false), :text(" "), :month_name(true, false), :text(" "), :year(false)])
}
