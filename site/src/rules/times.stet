// Tells a time of day from the day or the year that its figures could be.
import ./prose { Prose }

// As in 10:15, 10.15, 10am, 10 p.m. and 10 o'clock.
pub fn begins_time(prose: Prose, at: Int) -> Bool {
  hour = prose.words.get(at)?.text.to_int() else return false
  next = prose.words.get(at + 1) else return false
  if next.text.to_int() is some(minutes) {
    return next.gap is ":" | "." and next.text.size == 2 and hour <= 24 and minutes < 60
  }

  is_clock_word = match next.folded {
    "am" | "pm" => true
    "a" | "p" => prose.is_one_of(at + 2, ["m"])
    "o" => prose.is_one_of(at + 2, ["clock"])
    else => false
  }

  is_clock_word and next.follows_closely() and 1 <= hour <= 12
}

// Whether this word is four figures that aren't a year, as in "1430 hrs" and "2030 hours".
pub fn is_hours(prose: Prose, at: Int) -> Bool {
  prose.is_one_of(at + 1, ["hrs", "hours"])
    and prose.words[at + 1].follows_closely()
    and prose.words[at].text.size == 4
}
