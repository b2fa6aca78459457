// Finds what may be a real date, or part of one, that no rule for reading dates has taken.
import ./day_links
import ./day_of_month
import ./months
import ./numeric_dates
import ./prose { Prose, Span }
import ./times
import ./written_dates { WrittenDate }

// The position after the last word of a scrap that begins at `first`. `days` has those that a range
// or list has left unshifted. They and the dates are in order.
pub fn end_of(prose: Prose, first: Int, shifted: [WrittenDate], days: [Span]) -> Int? {
  if numeric_dates.is_day_and_month(prose, first) { return first + 2 }

  // A date has taken the 25 of "15 Mar 25/3".
  if numeric_dates.is_day_and_month(prose, first - 1) { return first + 1 }

  next = shifted.partition_point(date => date.span.start < prose.words[first].span.start)
  if shifted.get(next - 1) is some(date) and trails(prose, first, date) { return first + 1 }
  if numeric_dates.is_unread_date(prose, first) { return first + 3 }
  if unread_named_end(prose, first) is some(end) { return end }

  day = try day_of_month.read(prose, first)
  is_ordinal_number = day.is_ordinal and prose.is_number(first)
  if is_ordinal_number or prose.words[first].span.is_inside_any(days) { day.end } else { none }
}

// A date's span, along with any scrap on either side of it. `days` is as for `end_of`.
pub fn around(prose: Prose, date: WrittenDate, days: [Span]) -> Span {
  (first, end) = (prose.words_before(date.span.start), prose.words_before(date.span.end))
  var start = first
  if days.get(days.partition_point(day => day.end <= date.span.start) - 1) is some(day) {
    after = prose.words_before(day.end)
    if after == first or day_links.end_of_loose(prose, after) == first {
      start = prose.words_before(day.start)
    }
  }

  prose.span(start, if trails(prose, end, date) { end + 1 } else { end })
}

// As the 21 does in "15 Mar, 21".
fn trails(prose: Prose, at: Int, date: WrittenDate) -> Bool {
  date.precision == :no_year and prose.words_before(date.span.end) == at and may_be_year(prose, at)
}

fn may_be_year(prose: Prose, at: Int) -> Bool {
  prose.is_number(at)
    and prose.words[at].text.size <= 2
    and not prose.words[at].starts_line()
    and not times.begins_time(prose, at)
}

// A day and a month's name in either order, with any year, as in "9 march" and "Mar–9–21".
fn unread_named_end(prose: Prose, first: Int) -> Int? {
  month_at = if months.is_month(prose, first) { first } else { first + 1 }
  day_at = if month_at == first { first + 1 } else { first }
  if not months.is_month(prose, month_at) or not prose.is_number(day_at) { return none }

  // There's no date in "all 5 may go".
  if day_of_month.read(prose, day_at) is none
      or prose.words[month_at].text == "may"
      or prose.words[first + 1].starts_line() {
    return none
  }

  if may_be_year(prose, first + 2) { first + 3 } else { first + 2 }
}
