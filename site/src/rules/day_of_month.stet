// Reads the day in a date that names its month: "9", "9th" or "twenty-ninth".
import ./date_style
import ./months
import ./prose { Prose }
import ./vocabulary

// `end` is the position after its last word.
pub data Day { number: Int, end: Int, is_ordinal: Bool }

const ordinals: List<Text> = [
  "first", "second", "third", "fourth", "fifth", "sixth", "seventh", "eighth", "ninth", "tenth",
  "eleventh", "twelfth", "thirteenth", "fourteenth", "fifteenth", "sixteenth", "seventeenth",
  "eighteenth", "nineteenth", "twentieth",
]

pub fn read(prose: Prose, at: Int) -> Day? {
  word = try prose.words.get(at)
  if word.is_number() { in_figures(prose, at) } else { in_words(prose, at) }
}

// Whether this word ends a time or a dotted number, as the 15 does in 10:15 and 1.15. No range or
// list of days begins there.
pub fn ends_number(prose: Prose, at: Int) -> Bool {
  prose.words[at].gap is ":" | "." and prose.is_number(at - 1)
}

fn in_figures(prose: Prose, at: Int) -> Day? {
  digits = prose.words[at].text
  number = try digits.to_int()
  if digits.size > 2 or not 1 <= number <= 31 { return none }
  is_ordinal = is_ending(prose, at + 1, number)
  Day { number, end: if is_ordinal { at + 2 } else { at + 1 }, is_ordinal }
}

// A raised "th" may be pasted apart from its day. But "21 St Mary's" and "12 st 4 lb" have none.
fn is_ending(prose: Prose, at: Int, day: Int) -> Bool {
  if not vocabulary.is_ordinal_ending(prose.folded(at)) { return false }
  word = prose.words[at]
  month_at = if prose.is_one_of(at + 1, ["of"]) { at + 2 } else { at + 1 }
  word.mark().is_empty()
    and (word.gap.is_empty()
      or word.folded == "th"
      or word.text == date_style.ordinal_suffix(day)
      or months.is_month(prose, month_at))
}

fn in_words(prose: Prose, at: Int) -> Day? {
  (number, end) = match prose.words[at].folded {
    "twenty" => (20 + try ordinal(prose, at + 1), at + 2)
    "thirty" => (30 + try ordinal(prose, at + 1), at + 2)
    "thirtieth" => (30, at + 1)
    else => (try ordinal(prose, at), at + 1)
  }

  Day { number, end, is_ordinal: true }
}

fn ordinal(prose: Prose, at: Int) -> Int? {
  word = try prose.words.get(at)
  ordinals.find(word.folded).map(index => index + 1)
}
