// Finds the dates in prose. Start here, and read down, since none of these imports one above it.
// - bare_years decides whether the 21 of "15 Mar 21" is a year.
// - named_dates reads a date that names its month.
// - numeric_dates reads one that's all figures.
// - day_links reads what joins two days.
// - day_of_month, weekdays, months and times each read one part.
// - written_dates and date_style have what the readers make, and write it out again.
import time { Date }
import ./bare_years
import ./day_links
import ./named_dates
import ./numeric_dates
import ./prose { Prose, Span }
import ./written_dates { Order, WrittenDate }

// Returns the dates in the order that they're written. None overlaps another. `names` has the spans
// of the parties' names, and `sites` has those of the web addresses.
pub fn find(
  prose: Prose,
  order: Order,
  names: [Span] = [],
  sites: [Span] = [],
) -> List<WrittenDate> {
  claim every a in result {
    every b in result {
      if a.precision == :full and b.precision == :full and a.span.overlaps(b.span) { a == b }
    }
  }

  // The full dates are found first, so that part of one is never taken for a shorter date.
  full = scan(prose, sites, (words, at) => read_full(words, at, order, names))
  partial = scan(prose, sites, (words, at) => read_partial(words, at, full))
    .map(date => with_likely_year(prose, date, full))
  (full + partial).sorted_by(date => date.span.start)
}

fn read_full(prose: Prose, at: Int, order: Order, names: [Span]) -> WrittenDate? {
  claim if result is some(date) { date.span.start == prose.words[at].span.start }

  if numeric_dates.read(prose, at, order) is some(date) { return date }
  date = try named_dates.read_full(prose, at)

  // "Ms May 2/03/2021" has a date in figures, and not two days in May.
  if numeric_dates.read(prose, at + 1, order)?.span.end == date.span.end { return none }
  if bare_years.has_false_year(prose, date, order, names) { none } else { date }
}

// A reading that overlaps a full date is dropped here, and not after the scan, so that the "21 and
// 28 March" in "15 Mar 21 and 28 March" doesn't take the real "28 March" with it.
fn read_partial(prose: Prose, at: Int, full: [WrittenDate]) -> WrittenDate? {
  claim if result is some(date) {
    date.precision != :full and date.span.start == prose.words[at].span.start
  }

  date = try named_dates.read_partial(prose, at)
  next = full.partition_point(other => other.span.end <= date.span.start)
  if full.get(next) is some(other) and other.span.overlaps(date.span) { none } else { date }
}

fn scan(prose: Prose, sites: [Span], read_at: fn(Prose, Int) -> WrittenDate?) -> List<WrittenDate> {
  claim every date in result {
    any at in 0..prose.words.size { read_at(prose, at) == date }
  }

  claim every later in 0..result.size {
    every earlier in 0..later { result[earlier].span.end <= result[later].span.start }
  }

  var found = List<WrittenDate>(), done = 0
  for at, word in prose.words {
    invariant every earlier in found { earlier.span.end <= done }

    if word.span.start < done { continue }
    date = read_at(prose, at) else continue

    // The 3 isn't the first of two days in "a.com/3 and 9 March".
    if date.days.size > 1 and word.is_number() and not word.span.is_clear_of(sites) { continue }

    // A date begins at the word that it's read from, and so after the one before has ended.
    prove date.span.start == word.span.start
    done = date.span.end
    found.push(date)
  }

  found
}

// "9 March" should move with the "9 March 2021" beside it, which depends on the leap days between.
fn with_likely_year(prose: Prose, date: WrittenDate, full: [WrittenDate]) -> WrittenDate {
  if date.precision != :no_year { return date }
  year = likely_year(prose, date, full) else return date
  WrittenDate { ..date, days: date.days.map(day => Date.of(year, day.month, day.day) else day) }
}

// A period runs forward, so "28 December to 3 January 2021" begins in 2020.
fn likely_year(prose: Prose, date: WrittenDate, full: [WrittenDate]) -> Int? {
  own = (date.days[0].month, date.days[0].day)
  next = full.partition_point(other => other.span.start < date.span.start)
  if full.get(next) is some(later) and make_period(prose, date.span, later.span) {
    end = later.days[0]
    return if own > (end.month, end.day) { end.year - 1 } else { end.year }
  }

  if full.get(next - 1) is some(earlier) and make_period(prose, earlier.span, date.span) {
    start = earlier.days[0]
    return if own < (start.month, start.day) { start.year + 1 } else { start.year }
  }

  full.min_by(other => (other.span.start - date.span.start).abs())?.days[0].year
}

fn make_period(prose: Prose, first: Span, second: Span) -> Bool {
  link = day_links.read(prose, prose.words_before(first.end)) else return false
  link.end() == prose.words_before(second.start) and link.makes_period()
}
