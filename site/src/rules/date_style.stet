// How a date is written, so that the shifted one can be written in the same way.
import time { Date }

pub type Part =
  | day(is_padded: Bool)
  | ordinal_suffix
  | month_number(is_padded: Bool)
  | month_name(is_short: Bool, is_capitals: Bool)
  | year(is_short: Bool)
  | text(Text)

// Whether a reader would take these words for this part of the date.
spec fn reads_as(words: [u8], date: Date, part: Part) -> Bool {
  match part {
    :day(_) => parsed_int(words) == some(Int(date.day))
    :ordinal_suffix => words == "st" or words == "nd" or words == "rd" or words == "th"
    :month_number(_) => parsed_int(words) == some(Int(date.month))
    :month_name(_, _) => {
      name = time.month_names[date.month - 1].bytes
      words == name
        or words == name[..3]
        or words == name.upper_ascii()
        or words == name[..3].upper_ascii()
    }
    :year(is_short) => parsed_int(words) == some(if is_short { date.year % 100 } else { date.year })
    :text(text) => words == text
  }
}

pub fn write(date: Date, style: [Part]) -> Text {
  claim result == style.flat_map(part => write_part(date, part).bytes)

  style.map(part => write_part(date, part)).join("")
}

fn write_part(date: Date, part: Part) -> Text {
  claim reads_as(result, date, part)

  match part {
    :day(is_padded) => date.day.zero_pad(if is_padded { 2 } else { 1 })
    :ordinal_suffix => ordinal_suffix(date.day)
    :month_number(is_padded) => date.month.zero_pad(if is_padded { 2 } else { 1 })
    :month_name(is_short, is_capitals) => {
      name = time.month_names[date.month - 1].first_chars(if is_short { 3 } else { 9 })
      if is_capitals { name.upper_ascii() } else { name }
    }
    :year(is_short) => if is_short { (date.year % 100).zero_pad(2) } else { date.year.zero_pad(4) }
    :text(text) => text
  }
}

// The same style with all four digits of the year, and no apostrophe in place of the first two.
pub fn with_full_year(style: [Part]) -> List<Part> {
  claim result.size == style.size
  claim every i, part in style {
    match part {
      :year(_) => result[i] == :year(false)
      :text(_) => result[i] == part or result[i] == :text(" ")
      else => result[i] == part
    }
  }

  style.map(part => match part {
    :year(_) => Part.year(false)
    :text(text) if text.contains("'") or text.contains("’") => Part.text(" ")
    else => part
  })
}

pub table ordinal_suffix(day: Int) -> Str {
  1 or 21 or 31 => "st"
  2 or 22       => "nd"
  3 or 23       => "rd"
  else          => "th"
}

// As in "9 Mar 2021", which reads the same everywhere.
pub fn plain(date: Date) -> Text {
  write(date, [:day(false), :text(" "), :month_name(true, false), :text(" "), :year(false)])
}
