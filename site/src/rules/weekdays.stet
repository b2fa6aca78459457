// Reads past the weekdays in a range or list of days, which make no difference to it.
import ./prose { Prose, Word }
import ./times
import ./vocabulary

const names: List<Text> = [
  "monday", "tuesday", "wednesday", "thursday", "friday", "saturday", "sunday", "mon", "tue",
  "tues", "wed", "weds", "thu", "thur", "thurs", "fri", "sat", "sun",
]

// Whether there's a word at this position, and it's a weekday's name, full or short.
pub fn is_weekday(prose: Prose, at: Int) -> Bool {
  prose.words.get(at) is some(word) and names.has(word.folded)
}

// The gap before this word, less the brackets and the full stop that are a weekday's own.
pub fn plain_gap(prose: Prose, at: Int) -> Str {
  var gap = prose.words[at].gap[..]
  if is_weekday(prose, at - 1) {
    if not prose.words[at - 1].folded.ends_with("day") { gap = gap.trim_prefix(".") }
    gap = gap.trim_prefix(")")
  }

  if is_weekday(prose, at) { gap.trim_suffix("(") } else { gap }
}

// A word and its position. It has the gap that it would have if the weekdays before it weren't
// there, so the 12 of "8 - Fri. 12" follows " - ".
pub data Reached { at: Int, word: Word }

// The first word from `start` that isn't a day's weekday.
pub fn skip(prose: Prose, start: Int) -> Reached? {
  var at = start, word = Word { ..try prose.words.get(start), gap: plain_gap(prose, start) }
  while is_weekday(prose, at) and not times.begins_time(prose, at + 1) {
    next = Word { ..try prose.words.get(at + 1), gap: plain_gap(prose, at + 1) }
    if not word.mark().is_empty() or vocabulary.joins_days(prose.folded(at - 1)) {
      // It comes before its day, as in "to Friday, 12".
      if next.starts_paragraph() or next.mark() is not "" | "," { break }
      word = Word { ..next, gap: word.gap }
    } else {
      // It comes after its day, as in "8 (Monday), 9".
      if word.starts_line() { break }
      word = next
    }

    at += 1
  }

  Reached { at, word }
}
