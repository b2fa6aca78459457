// Finds the days in a range or list of dates that no date has taken. It goes by looser rules than
// reading a date does, since a mistake here only costs a look.
import ./day_of_month
import ./months
import ./numeric_dates
import ./prose { Prose, Span, Word }
import ./times
import ./vocabulary
import ./weekdays { is_weekday }
import ./written_dates { WrittenDate }

// The spans of those days, in order. The dates are in order too.
pub fn unshifted(prose: Prose, shifted: [WrittenDate]) -> List<Span> {
  var found = List<Span>(), at = 0
  while at < prose.words.size { at = max(at + 1, read_list(prose, at, shifted, edit found)) }
  found
}

// Goes through the days and dates that are joined one to the next from `start`, and returns the
// position after them. A day is `found` if there's a month on either side of it.
fn read_list(prose: Prose, start: Int, shifted: [WrittenDate], edit found: List<Span>) -> Int {
  var at = start, end = start, waiting = List<Span>()
  var follows_date = false, follows_month = false
  loop {
    var is_dated = true
    if date_at(prose, at, shifted) is some(date) {
      end = prose.words_before(date.span.end)
      (follows_date, follows_month) = (true, date.precision == :no_year)
    } else {
      day = day_of_month.read(prose, at) else return end
      if times.begins_time(prose, at - 1) or times.begins_time(prose, at) { return end }

      // Once a date has ended in its year, it takes a weekday to tell a day from a count.
      has_weekday = any i in end..at { is_weekday(prose, i) }
      if (follows_date and has_weekday) or is_after_month(prose, at, shifted) {
        follows_month = true
      }

      end = day.end
      waiting.push(prose.span(at, end))
      is_dated = (follows_month and prose.is_number(at))
        or is_before_month(prose, end, shifted)
        or numeric_dates.is_day_and_month(prose, at)
    }

    if is_dated { found.append(replace(edit waiting, [])) }
    at = link_end(prose, end) else return end
  }
}

// The date that has this word in it.
fn date_at(prose: Prose, at: Int, shifted: [WrittenDate]) -> read WrittenDate? {
  word = try prose.words.get(at)
  date = try shifted.get(shifted.partition_point(it => it.span.end <= word.span.start))
  if date.span.contains(word.span) { date } else { none }
}

// There's no month in "3 or 4 may go".
fn is_month(prose: Prose, at: Int) -> Bool {
  months.is_month(prose, at) and prose.words[at].text != "may"
}

// As the 8 is in "march 8".
fn is_after_month(prose: Prose, at: Int, shifted: [WrittenDate]) -> Bool {
  is_month(prose, at - 1)
    and prose.words[at].follows_space()
    and date_at(prose, at - 1, shifted) is none
}

// As a day that ends here is in "9. March 2021", but not in "item 3 March 21, 2021".
fn is_before_month(prose: Prose, end: Int, shifted: [WrittenDate]) -> Bool {
  at = if prose.is_one_of(end, ["of"]) { end + 1 } else { end }
  if not is_month(prose, at) or date_at(prose, at, shifted)?.precision == :full { return false }
  month = prose.words[at]
  not month.starts_line() or (month.mark().is_empty() and not month.starts_paragraph())
}

// If what's at `start` may join one day to another, this is the position where that one would be.
pub fn link_end(prose: Prose, start: Int) -> Int? {
  var is_linked = false
  for at in start..prose.words.size {
    word = Word { ..prose.words[at], gap: weekdays.plain_gap(prose, at) }
    is_link = vocabulary.joins_days(word.folded) or word.folded == "thru"
    has_link_mark = not word.mark().is_empty() and word.mark().char_list().all(is_link_mark)
    if not is_link {
      is_plain = word.mark().is_empty() or has_link_mark or weekdays.follows_link_word(prose, at)
      if word.starts_paragraph() or not is_plain { return none }
    }

    is_filler = is_link or is_weekday(prose, at)
    is_linked = is_linked or is_filler or has_link_mark
    if not is_filler and word.folded is not "the" | "up" | "st" | "nd" | "rd" | "th" {
      return if is_linked { at } else { none }
    }
  }

  none
}

fn is_link_mark(char: Char) -> Bool { char is '-' | '–' | '—' | '/' | ',' | ';' | '&' | '+' | ' ' }
