// Finds the dates in prose.
import json { Json }
import time { Date }
import ./bare_years
import ./date_style { Part }
import ./day_of_month
import ./named_dates
import ./numeric_dates
import ./prose { Prose, Span, squeeze }
import ./shift
import ./weekdays

// Which comes first in a date such as 03/04/2021.
pub type Order = day_first | month_first
pub Order is Json

pub type Precision = full | no_year | no_day

// A date in the text. It has several `days` if it's like "3 to 5 May 2021", and then `links` has
// the words between them. A missing day or year is filled in with a guess.
pub data WrittenDate {
  span: Span,
  days: List<Date>,
  links: List<Text> = [],
  style: List<Part>,
  precision: Precision = :full,
}

// Whether this is written as 03/04/2021 is, which a reader has to know the order of.
pub fn WrittenDate.depends_on_order(self) -> Bool {
  @style.any(part => part is :month_number(_)) and @style[0] is not :year(_)
}

// What's between two days, spaced to go between two whole dates.
pub fn link_as_written(between: Str) -> Text {
  var spaced: Text = between
  for dash in ["-", "–", "—"] { spaced = spaced.replace(dash, " {dash} ") }
  link = squeeze(spaced)
  if link.starts_with(",") { "{link} " } else { " {link} " }
}

// Writes this date as it would be if each day were `move(day)`. Each gets its own month and year,
// since a range may be moved across the end of either.
pub fn WrittenDate.rewrite(self, move: fn(Date) -> Date) -> Text {
  claim result == range_list(0, @days.size).flat_map(i => {
    moved = move(@days[i])
    date_style.write(moved, @style_for(moved)).bytes + (@links.get(i) else "").bytes
  })

  var text = ""
  for i, day in @days {
    moved = move(day)
    text.add(date_style.write(moved, @style_for(moved)))
    if @links.get(i) is some(link) { text.add(link) }
  }

  text
}

// 1939 written as "39" would be read as 2039, which is a century off from the other dates.
fn WrittenDate.style_for(self, moved: Date) -> List<Part> {
  claim result == @style or result == date_style.with_full_year(@style)
  claim if @precision == :full and result.has(:year(true)) { 1940 <= moved.year <= 2039 }

  needs_century = @precision == :full and year_ending_in(moved.year % 100) != moved.year
  if needs_century { date_style.with_full_year(@style) } else { @style }
}

// Returns the dates in the order that they're written. None overlaps another. `names` has the spans
// of the parties' names, and `sites` has those of the web addresses.
pub fn find(
  prose: Prose,
  order: Order,
  names: [Span] = [],
  sites: [Span] = [],
) -> List<WrittenDate> {
  claim every a in result {
    every b in result {
      if a.precision == :full and b.precision == :full and a.span.overlaps(b.span) { a == b }
    }
  }

  // The full dates are found first, so that part of one is never taken for a shorter date.
  full = scan(prose, sites, (words, at) => read_full(words, at, order, names))
  partial = scan(prose, sites, (words, at) => read_partial(words, at, full))
    .map(date => with_likely_year(prose, date, full))
  (full + partial).sorted_by(date => date.span.start)
}

fn read_full(prose: Prose, at: Int, order: Order, names: [Span]) -> WrittenDate? {
  claim if result is some(date) { date.span.start == prose.words[at].span.start }

  if numeric_dates.read(prose, at, order) is some(date) { return date }
  date = try named_dates.read_full(prose, at)

  // "Ms May 2/03/2021" has a date in figures, and not two days in May.
  if numeric_dates.read(prose, at + 1, order)?.span.end == date.span.end { return none }
  if bare_years.has_false_year(prose, date, order, names) { none } else { date }
}

// A reading that overlaps a full date is dropped here, and not after the scan, so that the "21 and
// 28 March" in "15 Mar 21 and 28 March" doesn't take the real "28 March" with it.
fn read_partial(prose: Prose, at: Int, full: [WrittenDate]) -> WrittenDate? {
  claim if result is some(date) {
    date.precision != :full and date.span.start == prose.words[at].span.start
  }

  date = try named_dates.read_partial(prose, at)
  next = full.partition_point(other => other.span.end <= date.span.start)
  if full.get(next) is some(other) and other.span.overlaps(date.span) { none } else { date }
}

fn scan(prose: Prose, sites: [Span], read_at: fn(Prose, Int) -> WrittenDate?) -> List<WrittenDate> {
  claim every date in result {
    any at in 0..prose.words.size { read_at(prose, at) == date }
  }

  claim every later in 0..result.size {
    every earlier in 0..later { result[earlier].span.end <= result[later].span.start }
  }

  var found = List<WrittenDate>(), done = 0
  for at, word in prose.words {
    invariant every earlier in found { earlier.span.end <= done }

    if word.span.start < done { continue }
    date = read_at(prose, at) else continue

    // The 3 isn't the first of two days in "a.com/3 and 9 March" or "Bay 3 to 9 March".
    if date.days.size > 1
        and word.is_number()
        and (not word.span.is_clear_of(sites) or day_of_month.is_number_of_thing(prose, at)) {
      continue
    }

    // A date begins at the word that it's read from, and so after the one before has ended.
    prove date.span.start == word.span.start
    done = date.span.end
    found.push(date)
  }

  found
}

// "9 March" should move with the "9 March 2021" beside it, which depends on the leap days between.
fn with_likely_year(prose: Prose, date: WrittenDate, full: [WrittenDate]) -> WrittenDate {
  if date.precision != :no_year { return date }
  year = likely_year(prose, date, full) else return date
  WrittenDate { ..date, days: date.days.map(day => Date.of(year, day.month, day.day) else day) }
}

// A period runs forward, so "28 December to 3 January 2021" begins in 2020.
fn likely_year(prose: Prose, date: WrittenDate, full: [WrittenDate]) -> Int? {
  own = (date.days[0].month, date.days[0].day)
  next = full.partition_point(other => other.span.start < date.span.start)
  if full.get(next) is some(later) and make_period(prose, date.span, later.span) {
    end = later.days[0]
    return if own > (end.month, end.day) { end.year - 1 } else { end.year }
  }

  if full.get(next - 1) is some(earlier) and make_period(prose, earlier.span, date.span) {
    start = earlier.days[0]
    return if own < (start.month, start.day) { start.year + 1 } else { start.year }
  }

  full.min_by(other => (other.span.start - date.span.start).abs())?.days[0].year
}

// Whether just a dash, or a word such as "to", comes between two dates and their weekdays.
fn make_period(prose: Prose, first: Span, second: Span) -> Bool {
  at = prose.words_before(second.start)
  (after, word) = weekdays.skip(prose, prose.words_before(first.end)) else return false
  if after == at { return word.mark() is "-" | "–" | "—" }
  (next, article) = weekdays.skip(prose, after + 1) else return false
  named_dates.is_link(prose, after)
    and (next == at or (article.folded == "the" and weekdays.skip(prose, next + 1)?.0 == at))
}

// The year that these last two digits are taken for.
fn year_ending_in(ending: Int) -> Int {
  if ending < 40 { 2000 + ending } else { 1900 + ending }
}

// Reads a year of four digits, or of two.
pub fn read_year(digits: Str) -> Int? {
  // Two digits mean the one year from 1940 to 2039 that ends in them.
  claim if digits.size == 2 and digits.parse_digits(10) is some(ending) {
    result is some(year) and 1940 <= year <= 2039 and year % 100 == ending
  }

  number = try digits.parse_digits(10)
  match digits.size {
    2 => year_ending_in(number)
    4 if shift.first_year <= number <= shift.last_year => number
    else => none
  }
}
