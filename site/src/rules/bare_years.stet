// The 21 in "15 Mar 21" has no mark to show that it's a year, so what comes after it has to tell.
import ./day_of_month
import ./named_dates
import ./numeric_dates
import ./prose { Prose, Span }
import ./times
import ./written_dates { Order, WrittenDate }

// Whether this date's year is two bare digits that belong to something else.
pub fn has_false_year(prose: Prose, date: WrittenDate, order: Order, names: [Span]) -> Bool {
  at = prose.words_before(date.span.end) - 1
  if prose.words[at].text.size != 2 or not prose.words[at].follows_closely() { return false }

  times.begins_time(prose, at)
    or begins_date(prose, at, date.days[0].year, order, names)
    or is_day_after_month(prose, at, order)
}

// `year` is what the digits would mean if they didn't.
fn begins_date(prose: Prose, at: Int, year: Int, order: Order, names: [Span]) -> Bool {
  if day_of_month.read(prose, at) is some(day) and day.is_ordinal { return true }
  in_figures = numeric_dates.read(prose, at, order)
  other = in_figures
    else named_dates.read_full(prose, at)
    else named_dates.read_partial(prose, at)
    else return false
  next = prose.words[at + 1]
  if other.days.size > 1 {
    return next.gap is "-" | "–" and not closes_period(other, year)
  }

  // There's no 21 April in "15 Mar 21 April Jones", or 21 May in "15 Mar 21 May left", if she's a
  // party.
  opens_name = names.any(name => name.start == next.span.start and other.span.end <= name.end)
  if opens_name and other.precision != :full { return false }

  // Nor is there a 21 May in "15 Mar 21 - May be broken", or in "15 Mar 21 May 3, 2021".
  is_joined = next.follows_closely() or next.gap is "-" | "/"
  in_figures is not none or (is_joined and named_dates.read_full(prose, at + 1) is none)
}

// "15 Mar 19-28 Mar 21" is a period from one whole date to another, but "9 March 12-14 April 2021"
// ends in a range of days. A period goes forward, and keeps to one year or to two-digit ones.
fn closes_period(range: WrittenDate, opening_year: Int) -> Bool {
  year = range.days[0].year
  range.precision == :full
    and (opening_year == year or (opening_year < year and range.style.has(:year(true))))
}

// As in "item 3 March 21, 2021" and "10:15 March 21 2021". After "15 Mar 21", four digits with no
// comma, or that aren't a likely year, are more often a time or a dose.
fn is_day_after_month(prose: Prose, at: Int, order: Order) -> Bool {
  other = named_dates.read_full(prose, at - 1) else return false
  year_at = prose.words_before(other.span.end) - 1
  (prose.words[year_at].mark() == "," or times.begins_time(prose, at - 3))
    and 1900 <= other.days[0].year <= 2099
    and numeric_dates.read(prose, year_at, order) is none
}
