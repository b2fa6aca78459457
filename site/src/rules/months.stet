// The names of the months, full or short.
import time
import ./prose { Prose, Word }

const names: List<Text> = time.month_names.map(name => name.lower_ascii())

// Whether there's a word at this position, and it's a month's name.
pub fn is_month(prose: Prose, at: Int) -> Bool {
  prose.words.get(at) is some(word) and number_of(word) is not none
}

// January is 1.
pub fn number_of(word: Word) -> Int? {
  name = word.folded
  if name.size < 3 { return none }
  is_short = name.size == 3 or name == "sept"
  1 + try names.find_where(month => if is_short { month.starts_with(name) } else { month == name })
}

// "May" is its own abbreviation. In 9-May-21 and 9.May.21, it's taken for one.
pub fn is_abbreviated(word: Word) -> Bool {
  if word.folded == "may" {
    word.gap is "-" | "."
  } else {
    word.folded.size == 3 or word.folded == "sept"
  }
}
