// Finds what's left that might still identify someone: capitalized words, years, references, and
// scraps of dates and names.
import ./date_scraps
import ./day_lists
import ./name_scraps
import ./numeric_dates
import ./parties { Party }
import ./prose { Prose, Span, Word, fold, has_capital, is_all_capitals, squeeze }
import ./vocabulary
import ./written_dates { WrittenDate }

// A phrase, and every place where it's left. `folded` is what those places have in common.
pub data Leftover { key folded: Text, text: Text, spans: List<Span> }

// Whether each capitalized word of a party's name is listed, unless it overlaps a `covered` span.
pub spec fn lists_every_name(
  found: [Leftover],
  prose: Prose,
  covered: [Span],
  parties: [Party],
) -> Bool {
  every at, word in prose.words {
    if (any party in parties { name_scraps.gives_away(prose, at, party) })
        and every span in covered { not span.overlaps(word.span) } {
      any leftover in found {
        any span in leftover.spans { span.contains(word.span) }
      }
    }
  }
}

// `covered` has the spans that are already dealt with, in order. `shifted` has the dates among
// those, and `names` has the names that are hidden. Phrases are listed as they first appear.
pub fn find(
  prose: Prose,
  covered: [Span],
  shifted: [WrittenDate] = [],
  names: [Span] = [],
  parties: [Party] = [],
) -> List<Leftover> {
  claim lists_every_name(result, prose, covered, parties)

  phrases = worth_a_look(prose, covered, shifted, names, parties)

  // Whatever else explains its capital, a word of a party's name may be that party.
  named = name_scraps.name_words_in(prose, parties)
  unlisted = named.filter(
    span => (span.is_clear_of(covered) or is_copied_by_date(prose, span, shifted))
      and not span.is_inside_any(phrases)
  )
  prove every word in named {
    if every span in covered { not span.overlaps(word) } {
      unlisted.has(word) or any span in phrases { span.contains(word) }
    }
  }

  by_phrase(prose, (phrases + unlisted).sorted_by(span => span.start))
}

fn worth_a_look(
  prose: Prose,
  covered: [Span],
  shifted: [WrittenDate],
  names: [Span],
  parties: [Party],
) -> List<Span> {
  var is_free = List.filled(prose.text.size, true)
  for span in covered { is_free[span.start..span.end].fill(false) }

  days = day_lists.unshifted(prose, shifted)
  name_words = name_scraps.words_of_each(parties)
  var spans = List<Span>(), done = 0
  for first, word in prose.words {
    if first < done or not is_free[word.span.start] or prose.is_possessive_ending(first) {
      continue
    }

    if phrase_end(prose, first, is_free, shifted, days) is some(end) {
      done = end
    } else if name_scraps.is_stray_initial(prose, first, names)
        or name_words.any(words => name_scraps.is_run_together(word.folded, words)) {
      done = first + 1
    } else {
      continue
    }

    spans.push(prose.span(first, done))
  }

  spans
}

fn by_phrase(prose: Prose, spans: [Span]) -> List<Leftover> {
  claim every span in spans {
    any leftover in result { leftover.spans.has(span) }
  }

  var found = Map<Text, Leftover>()
  for span in spans {
    text = squeeze(prose.at(span))
    found.get_or_insert(fold(text), Leftover { folded: fold(text), text, spans: [] }).spans
      .push(span)
  }

  found.values()
}

// As "Day" is by the stand-in for "9th Day of March". The dates are in order.
fn is_copied_by_date(prose: Prose, word: Span, shifted: [WrittenDate]) -> Bool {
  date = shifted.get(shifted.partition_point(it => it.span.end <= word.start)) else return false
  text = prose.at(word)
  date.span.contains(word)
    and (date.links.any(link => link.contains(text)) or date.style.has(:text(" {text}")))
}

// The position after the last word of a phrase that begins at `first`, if it's worth a look.
fn phrase_end(
  prose: Prose,
  first: Int,
  is_free: [Bool],
  shifted: [WrittenDate],
  days: [Span],
) -> Int? {
  // What's taken for a clause's number may have been a date.
  if numeric_dates.is_clause_number(prose, first) {
    return min(first + 3, run_end(prose, first, is_free, next => next.gap == "."))
  }

  end = run_end(prose, first, is_free, next => next.gap is "" | "/" | "-")
  if is_reference(prose.words[first..end]) { return end }
  if date_scraps.end_of(prose, first, shifted, days) is some(scrap_end) {
    return run_end(
      prose,
      first,
      is_free,
      next => next.span.end <= prose.words[scrap_end - 1].span.end and not next.starts_paragraph(),
    )
  }

  if not has_capital(prose.words[first].text) or is_plain_opening(prose, first) { return none }

  name_end = run_end(prose, first, is_free, continues_name)
  words = prose.words[first..name_end]
  is_telling = words.count(other => other.is_letter()) > 1
    or words.any(other => not other.is_letter() and not vocabulary.is_harmless(other.folded))
  if is_telling or prose.follows_honorific(first) { name_end } else { none }
}

fn run_end(prose: Prose, first: Int, is_free: [Bool], continues: fn(Word) -> Bool) -> Int {
  var end = first + 1
  while prose.words.get(end) is some(next) and is_free[next.span.start] and continues(next) {
    end += 1
  }

  end
}

fn continues_name(word: Word) -> Bool {
  is_attached = word.follows_space() or word.gap is "-" | "." | "'" | "’" | " & "
  is_attached and has_capital(word.text) and not is_title_or_shouted(word) and word.text != "I"
}

// A year, a long number, a day such as "16th", or a code such as "PI/0042".
fn is_reference(words: [Word]) -> Bool {
  digits = words.filter(word => word.is_number()).sum(word => word.text.size)
  is_ordinal = words.size == 2 and vocabulary.is_ordinal_ending(words[1].folded)
  digits >= 4 or (digits > 0 and (is_ordinal or words.any(word => is_all_capitals(word.text))))
}

// Whether a word's capital is explained by its being a title, in a heading or first in a sentence.
fn is_plain_opening(prose: Prose, at: Int) -> Bool {
  word = prose.words[at]
  if prose.follows_honorific(at) { return word.folded == "justice" or word.folded == "and" }
  is_title_or_shouted(word) or (starts_sentence(prose, at) and vocabulary.is_ordinary(word.folded))
}

fn is_title_or_shouted(word: Word) -> Bool {
  is_shouted =
    is_all_capitals(word.text) and not word.is_letter() and vocabulary.is_ordinary(word.folded)
  vocabulary.is_title(word.folded) or is_shouted
}

fn starts_sentence(prose: Prose, at: Int) -> Bool {
  at == 0
    or prose.words[at].starts_line()
    or prose.words[at].gap.char_list()
      .any(char => char is '.' | '!' | '?' | ':' | '"' | '“' | '‘' | '(' | ')')
}
