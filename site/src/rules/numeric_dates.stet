// Reads dates that are all figures: 09/03/2021, 3.9.2021, 9-3-21, 2021-03-09 and 9-11/03/21.
import time { Date }
import ./date_style { Part }
import ./day_links
import ./day_of_month
import ./months
import ./prose { Prose, Word }
import ./times
import ./vocabulary
import ./written_dates { Order, WrittenDate }

// Reads the date that begins at this word, or the range of days.
pub fn read(prose: Prose, at: Int, order: Order) -> WrittenDate? {
  read_date(prose, at, at, order) else read_range(prose, at, order)
}

// A smaller day, a dash and a date that's read day first, as in 22-25/03/2021.
fn read_range(prose: Prose, at: Int, order: Order) -> WrittenDate? {
  // Neither the 15 of "10:15-25/03/2021" nor the 2 of "28/2-5/3/2021" is a day.
  if not prose.is_number(at) or day_of_month.ends_number(prose, at) or is_slashed(prose, at) {
    return none
  }

  day = try day_of_month.read(prose, at)
  link = try day_links.read(prose, day.end)
  if not link.joins_figures() { return none }
  figures = try figures_at(prose, link.end())
  if order == :month_first and reading(figures, :month_first) is not none { return none }

  last = try reading(figures, :day_first)
  if day.number >= last.day { return none }
  date = try read_date(prose, at, link.end(), order)
  first = Date { ..last, day: day.number }
  WrittenDate { ..date, days: [first, last], links: [link.as_it_looks(prose)] }
}

// Reads the figures at `at`, as a date that's written from `start`. One that only makes sense the
// other way round is read that way, but it's given the style of `order`, so that the disguised
// dates all agree.
fn read_date(prose: Prose, start: Int, at: Int, order: Order) -> WrittenDate? {
  figures = try figures_at(prose, at)
  if is_in_longer_number(prose, start, at) or times.is_hours(prose, at + 2) { return none }
  span = prose.span(start, at + 3)
  between = Part.text(figures[1].gap)
  is_padded = figures.all(figure => figure.text.size > 1)
  (day, month) = (Part.day(is_padded), Part.month_number(is_padded))

  if year_first_reading(figures) is some(date) {
    return WrittenDate { span, days: [date], style: [:year(false), between, month, between, day] }
  }

  if names_clause(prose, at, figures) { return none }
  date = try (reading(figures, order)
    else reading(figures, :day_first)
    else reading(figures, :month_first))
  (first, second) = if order == :day_first { (day, month) } else { (month, day) }
  year = Part.year(figures[2].text.size == 2)
  WrittenDate { span, days: [date], style: [first, between, second, between, year] }
}

// A date's figures may only make a day in one order, or may make a different day in each.
pub type Clue = only_reads(Order) | two_days

// What the figures that end this date say about their order, if anything.
pub fn clue(prose: Prose, date: WrittenDate) -> Clue? {
  figures = try figures_at(prose, prose.words_before(date.span.end) - 3)
  match (reading(figures, :day_first), reading(figures, :month_first)) {
    (some(one), some(other)) => if one == other { none } else { :two_days }
    _ if is_doubtful(figures) => none
    (some(_), none) => :only_reads(:day_first)
    (none, some(_)) => :only_reads(:month_first)
    (none, none) => none
  }
}

// 25.3.21 may be an item's number after all, so it's no guide to the dates around it.
fn is_doubtful(figures: [Word]) -> Bool {
  is_short_and_dotted(figures) and figures.any(figure => figure.text.size == 1)
}

// Whether the three words from here would be a date, if they didn't follow a word such as "clause".
pub fn is_clause_number(prose: Prose, at: Int) -> Bool {
  figures = figures_at(prose, at) else return false
  names_clause(prose, at, figures) and makes_day(figures) and not is_in_longer_number(prose, at, at)
}

// Whether the three words from here would be a date, if they had a mark that dates are read with,
// or if "hrs" didn't follow.
pub fn is_unread_date(prose: Prose, at: Int) -> Bool {
  figures = prose.words.slice(at, at + 3) else return false
  has_odd_mark = figures[1].gap is " " | "\\" and figures[2].gap == figures[1].gap
  ends_in_hours = figures_at(prose, at) is not none and times.is_hours(prose, at + 2)
  (has_odd_mark or ends_in_hours) and makes_day(figures)
}

// Whether the two words from here make a day and a month, as in 25/3, and no more figures go with
// them. They may be a fraction, so they aren't read as a date.
pub fn is_day_and_month(prose: Prose, at: Int) -> Bool {
  if not is_slashed(prose, at + 1) or is_slashed(prose, at) or is_slashed(prose, at + 2) {
    return false
  }

  (first, second) = (prose.words[at], prose.words[at + 1])
  date_in(written_dates.leap_year, first, second) is not none
    or date_in(written_dates.leap_year, second, first) is not none
}

// Whether this word and the one before are numbers with a slash between them.
fn is_slashed(prose: Prose, at: Int) -> Bool {
  prose.is_number(at - 1) and prose.is_number(at) and prose.words[at].gap == "/"
}

fn names_clause(prose: Prose, at: Int, figures: [Word]) -> Bool {
  before = prose.words.get(at - 1) else return false
  is_short_and_dotted(figures)
    and figures[0].follows_closely()
    and vocabulary.names_clause(before.folded)
}

fn is_short_and_dotted(figures: [Word]) -> Bool {
  figures[1].gap == "." and figures.all(figure => figure.text.size <= 2)
}

// Three numbers with the same mark between them.
fn figures_at(prose: Prose, at: Int) -> [Word]? {
  figures = try prose.words.slice(at, at + 3)
  mark = figures[1].gap
  if mark.trim_chars(ascii_set(" ")) is not "/" | "-" | "." | "–" or figures[2].gap != mark {
    return none
  }

  if figures.all(figure => figure.is_number()) { figures } else { none }
}

// With no full year to vouch for them, the figures at `at` might be part of something longer.
fn is_in_longer_number(prose: Prose, start: Int, at: Int) -> Bool {
  if prose.words[at..at + 3].any(figure => figure.text.size == 4) { return false }

  // A mark beside a word only takes the place of a space, as in "DOB.25.7.61" and "25-07-61-seen".
  mark = prose.words[at + 1].gap
  runs_back = prose.is_number(start - 1) and prose.words[start].gap == mark
  runs_on = prose.is_number(at + 3) and prose.words[at + 3].gap == mark
  if mark is not "-" | "–" { return runs_back or runs_on }

  // A dash may join things that are whole, so 25-03-21-28-03-21 and 25-03-21-28 Mar 21 are each two
  // dates. It may also be no link at all, as the first isn't in "ward 3-25-03-21".
  (runs_back and not looks_like_date(prose, start - 3) and day_links.read(prose, start) is not none)
    or (runs_on and not looks_like_date(prose, at + 3))
    or lists_days(prose, start)
}

// Whether the three words from here make a day, or have a month's name.
fn looks_like_date(prose: Prose, at: Int) -> Bool {
  figures = figures_at(prose, at) else return has_month(prose, at)
  makes_day(figures) or year_first_reading(figures) is not none
}

fn has_month(prose: Prose, at: Int) -> Bool {
  any i in at..at + 3 { months.is_month(prose, i) }
}

// As in 9-10-11-12 March. With only three numbers, a date in figures is more likely.
fn lists_days(prose: Prose, start: Int) -> Bool {
  var first = start, last = start
  while follows_smaller_day(prose, first) { first -= 1 }
  while follows_smaller_day(prose, last + 1) { last += 1 }
  last - first >= 3 and (months.is_month(prose, first - 1) or has_month(prose, last))
}

fn follows_smaller_day(prose: Prose, at: Int) -> Bool {
  before = day_of_month.read(prose, at - 1) else return false
  day = day_of_month.read(prose, at) else return false
  before.number < day.number and prose.words[at].gap is "-" | "–"
}

fn makes_day(figures: [Word]) -> Bool {
  Order.all.any(order => reading(figures, order) is not none)
}

fn year_first_reading(figures: [Word]) -> Date? {
  if figures[0].text.size == 4 { date_of(figures[0], figures[1], figures[2]) } else { none }
}

fn reading(figures: [Word], order: Order) -> Date? {
  match order {
    :day_first => date_of(figures[2], figures[1], figures[0])
    :month_first => date_of(figures[2], figures[0], figures[1])
  }
}

fn date_of(year: Word, month: Word, day: Word) -> Date? {
  date_in(try written_dates.read_year(year.text), month, day)
}

fn date_in(year: Int, month: Word, day: Word) -> Date? {
  if month.text.size > 2 or day.text.size > 2 { return none }
  Date.of(year, try month.text.to_int(), try day.text.to_int())
}
