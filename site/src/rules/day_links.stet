// Reads what joins one day to the next. Weekdays make no difference to any of it.
//
// There are four rules, which differ on purpose:
// - `joins_named_days` takes most marks and words, since a month's name vouches for the days.
// - `joins_figures` takes just a bare dash, since a number before figures may be anything.
// - `makes_period` takes no comma or slash, since only a period is sure to run forward.
// - `end_of_loose` takes the most, since it only lists a day, and a mistake costs just a look.
import ./day_of_month
import ./prose { Prose, Word, squeeze }
import ./vocabulary
import ./weekdays { Reached }

// What comes after a day: a word such as "to", with any `article` after it, or else just a gap.
// `next` is the word that it leads to, which may be no day at all.
pub type Link { start: Int, has_word: Bool, article: Word? = none, next: Reached }

// `start` is the position after the day's last word. Nothing joins a ward's number to a date.
pub fn read(prose: Prose, start: Int) -> Link? {
  if is_number_of_thing(prose, start - 1) { return none }
  first = try weekdays.skip(prose, start)
  if not vocabulary.joins_days(first.word.folded) {
    return Link { start, has_word: false, next: first }
  }

  second = try weekdays.skip(prose, first.at + 1)
  if second.word.folded != "the" { return Link { start, has_word: true, next: second } }
  Link {
    start,
    has_word: true,
    article: second.word,
    next: try weekdays.skip(prose, second.at + 1),
  }
}

// As the 7 is in "Ward 7 until 15 March". The 7th of "in bed 7th to 9th March" is a day.
fn is_number_of_thing(prose: Prose, at: Int) -> Bool {
  vocabulary.takes_number(prose.folded(at - 1))
    and prose.words[at].follows_closely()
    and day_of_month.read(prose, at) is some(day)
    and not day.is_ordinal
}

// The position of the word that it leads to.
pub fn Link.end(self) -> Int { @next.at }

pub fn Link.is_comma(self) -> Bool { not @has_word and @next.word.mark() == "," }

// As in "9, 10 and the 12th of March" and "March 9–11".
pub fn Link.joins_named_days(self, is_before_month: Bool) -> Bool {
  if @next.word.starts_paragraph() { return false }
  mark = @next.word.mark()
  if not @has_word { return is_dash(mark) or mark is "&" | "," | "/" }

  // Only a month still to come shows that "and the 12" is a day.
  if @article is some(the) and not (is_before_month and the.mark().is_empty()) { return false }
  mark.is_empty()
}

// As in 22-25/03/2021.
pub fn Link.joins_figures(self) -> Bool { not @has_word and @next.word.gap is "-" | "–" }

// As in "28 December to 3 January 2021", where each end is a date by itself.
pub fn Link.makes_period(self) -> Bool { @has_word or is_dash(@next.word.mark()) }

fn is_dash(mark: Str) -> Bool { mark is "-" | "–" | "—" }

// For a stand-in that names its month, which copies the link's own characters.
pub fn Link.as_typed(self, prose: Prose) -> Text {
  spaced(prose.text[prose.words[@start - 1].span.end..@next.word.span.start])
}

// For a stand-in in figures, which has plain hyphens whichever kind was typed.
pub fn Link.as_it_looks(self, prose: Prose) -> Text {
  passed = prose.words[@start..@end()].map(word => word.gap + word.text).join("")
  spaced(passed + prose.words[@end()].gap)
}

// Spaces a link to go between two whole dates.
fn spaced(between: Str) -> Text {
  var text: Text = between
  for dash in ["-", "–", "—"] { text = text.replace(dash, " {dash} ") }
  link = squeeze(text)
  if link.starts_with(",") { "{link} " } else { " {link} " }
}

// If what's at `start` may join one day to another, this is the position where that one would be.
// It takes any run of joining marks and words, as in "8; and/or up to the 12th".
pub fn end_of_loose(prose: Prose, start: Int) -> Int? {
  var is_linked = false
  for at in start..prose.words.size {
    word = Word { ..prose.words[at], gap: weekdays.plain_gap(prose, at) }
    is_link = vocabulary.joins_days(word.folded) or word.folded == "thru"
    has_link_mark = not word.mark().is_empty() and word.mark().char_list().all(is_loose_mark)
    if not is_link {
      is_plain =
        word.mark().is_empty() or has_link_mark or vocabulary.joins_days(prose.folded(at - 1))
      if word.starts_paragraph() or not is_plain { return none }
    }

    is_filler = is_link or weekdays.is_weekday(prose, at)
    is_linked = is_linked or is_filler or has_link_mark
    is_passed =
      is_filler or word.folded is "the" | "up" or vocabulary.is_ordinal_ending(word.folded)
    if not is_passed {
      return if is_linked { at } else { none }
    }
  }

  none
}

fn is_loose_mark(char: Char) -> Bool { char is '-' | '–' | '—' | '/' | ',' | ';' | '&' | '+' | ' ' }
