// Finds the days in a range or list of dates that no date has taken. It goes by looser rules than
// reading a date does, since a mistake here only costs a look.
import ./day_links
import ./day_of_month
import ./months
import ./numeric_dates
import ./prose { Prose, Span }
import ./times
import ./weekdays { is_weekday }
import ./written_dates { WrittenDate }

// The spans of those days, in order. The dates are in order too.
pub fn unshifted(prose: Prose, shifted: [WrittenDate]) -> List<Span> {
  var found = List<Span>(), at = 0
  while at < prose.words.size { at = max(at + 1, read_list(prose, at, shifted, edit found)) }
  found
}

// Goes through the days and dates that are joined one to the next from `start`, and returns the
// position after them. A day is `found` if there's a month on either side of it.
fn read_list(prose: Prose, start: Int, shifted: [WrittenDate], edit found: List<Span>) -> Int {
  var at = start, end = start, waiting = List<Span>()
  var follows_date = false, follows_month = false
  loop {
    var is_dated = true
    if date_at(prose, at, shifted) is some(date) {
      end = prose.words_before(date.span.end)
      (follows_date, follows_month) = (true, date.precision == :no_year)
    } else {
      day = day_of_month.read(prose, at) else return end
      if times.begins_time(prose, at - 1) or times.begins_time(prose, at) { return end }

      // Once a date has ended in its year, it takes a weekday to tell a day from a count.
      has_weekday = any i in end..at { is_weekday(prose, i) }
      if (follows_date and has_weekday) or is_after_month(prose, at, shifted) {
        follows_month = true
      }

      end = day.end
      waiting.push(prose.span(at, end))
      is_dated = (follows_month and prose.is_number(at))
        or is_before_month(prose, end, shifted)
        or numeric_dates.is_day_and_month(prose, at)
    }

    if is_dated { found.append(replace(edit waiting, [])) }
    at = day_links.end_of_loose(prose, end) else return end
  }
}

// The date that has this word in it.
fn date_at(prose: Prose, at: Int, shifted: [WrittenDate]) -> read WrittenDate? {
  written_dates.containing(shifted, try prose.words.get(at)?.span)
}

// There's no month in "3 or 4 may go".
fn is_month(prose: Prose, at: Int) -> Bool {
  months.is_month(prose, at) and prose.words[at].text != "may"
}

// As the 8 is in "march 8".
fn is_after_month(prose: Prose, at: Int, shifted: [WrittenDate]) -> Bool {
  is_month(prose, at - 1)
    and prose.words[at].follows_space()
    and date_at(prose, at - 1, shifted) is none
}

// As a day that ends here is in "9. March 2021", but not in "item 3 March 21, 2021".
fn is_before_month(prose: Prose, end: Int, shifted: [WrittenDate]) -> Bool {
  at = if prose.is_one_of(end, ["of"]) { end + 1 } else { end }
  if not is_month(prose, at) or date_at(prose, at, shifted)?.precision == :full { return false }
  month = prose.words[at]
  not month.starts_line() or (month.mark().is_empty() and not month.starts_paragraph())
}
