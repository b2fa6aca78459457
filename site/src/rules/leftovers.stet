// Finds what's left that might still identify someone: capitalized words, years, references, and
// scraps of dates and names.
import ./date_scraps
import ./day_lists
import ./name_scraps
import ./numeric_dates
import ./parties { Party }
import ./prose { Prose, Span, Word, fold, has_capital, is_all_capitals, squeeze }
import ./vocabulary
import ./written_dates { WrittenDate }

// A phrase, and every place where it's left. `folded` is what those places have in common. `spans`
// has those in the open text, and `in_dates` has those that a date's stand-in copies.
pub data Leftover {
  key folded: Text,
  text: Text,
  first_place: Span,
  spans: List<Span> = [],
  in_dates: List<Span> = [],
}

pub fn Leftover.count(self) -> Int { @spans.size + @in_dates.size }

// The `spans` that are already dealt with, and the `dates` and hidden `names` among them. Each list
// is in order.
pub data Covered { spans: List<Span> = [], dates: List<WrittenDate> = [], names: List<Span> = [] }

// Whether each capitalized word of a party's name is listed, unless it overlaps a `covered` span.
pub spec fn lists_every_name(
  found: [Leftover],
  prose: Prose,
  covered: [Span],
  parties: [Party],
) -> Bool {
  every at, word in prose.words {
    if (any party in parties { name_scraps.gives_away(prose, at, party) })
        and every span in covered { not span.overlaps(word.span) } {
      any leftover in found {
        any span in leftover.spans { span.contains(word.span) }
      }
    }
  }
}

// Phrases are listed as they first appear.
pub fn find(prose: Prose, covered: Covered, parties: [Party] = []) -> List<Leftover> {
  claim lists_every_name(result, prose, covered.spans, parties)

  phrases = Search(prose, covered, parties).phrases()

  // Whatever else explains its capital, a word of a party's name may be that party.
  named = name_scraps.name_words_in(prose, parties)
  unlisted =
    named.filter(span => span.is_clear_of(covered.spans) and not span.is_inside_any(phrases))
  prove every word in named {
    if every span in covered.spans { not span.overlaps(word) } {
      unlisted.has(word) or any span in phrases { span.contains(word) }
    }
  }

  copied = named.filter(
    span => written_dates.containing(covered.dates, span) is some(date)
      and date.copies(prose.at(span))
  )
  by_phrase(prose, phrases + unlisted, copied)
}

fn by_phrase(prose: Prose, spans: [Span], in_dates: [Span]) -> List<Leftover> {
  claim every span in spans {
    any leftover in result { leftover.spans.has(span) }
  }

  places = (spans.map(span => (span, false)) + in_dates.map(span => (span, true))).sorted_by(
    ((span, _)) => span.start
  )
  prove every span in spans { places.has((span, false)) }
  var found = Map<Text, Leftover>()
  for i, (span, is_in_date) in places {
    invariant every place in places[..i] {
      place.1
        or found.get(fold(squeeze(prose.at(place.0)))) is some(known) and known.spans.has(place.0)
    }

    text = squeeze(prose.at(span))
    folded = fold(text)
    edit leftover = found.get_or_insert(folded, Leftover { folded, text, first_place: span })
    if is_in_date { leftover.in_dates.push(span) } else { leftover.spans.push(span) }
  }

  found.values()
}

// What it takes to tell whether a word is worth a look. `is_free` says whether each byte is outside
// what's covered, `days` has those that a range or list has left unshifted, and
// `run_together_parts` has a list for each party.
type Search {
  prose: read Prose,
  covered: read Covered,
  is_free: List<Bool>,
  days: List<Span>,
  run_together_parts: List<List<Text>>,
}

fn Search.new(prose: Prose, covered: Covered, parties: [Party]) -> Search {
  var is_free = List.filled(prose.text.size, true)
  for span in covered.spans { is_free[span.start..span.end].fill(false) }

  Search {
    prose,
    covered,
    is_free,
    days: day_lists.unshifted(prose, covered.dates),
    run_together_parts: parties.filter_map(name_scraps.run_together_parts),
  }
}

// The spans that are worth a look, in order.
fn Search.phrases(self) -> List<Span> {
  var spans = List<Span>(), done = 0
  for first, word in @prose.words {
    if first < done or not @is_free[word.span.start] or @prose.is_possessive_ending(first) {
      continue
    }

    done =
      @figures_end(first) else @capitalized_end(first) else @name_scrap_end(first) else continue
    spans.push(@prose.span(first, done))
  }

  spans
}

// The position after the last word of a reference or a scrap of a date that begins at `first`.
fn Search.figures_end(self, first: Int) -> Int? {
  // What's taken for a clause's number may have been a date.
  if numeric_dates.is_clause_number(@prose, first) {
    return min(first + 3, @run_end(first, next => next.gap == "."))
  }

  end = @run_end(first, next => next.gap is "" | "/" | "-")
  if is_reference(@prose.words[first..end]) { return end }
  scrap_end = try date_scraps.end_of(@prose, first, @covered.dates, @days)
  @run_end(
    first,
    next => next.span.end <= @prose.words[scrap_end - 1].span.end and not next.starts_paragraph(),
  )
}

// The same for capitalized words, unless something else explains their capitals.
fn Search.capitalized_end(self, first: Int) -> Int? {
  if not has_capital(@prose.words[first].text) or is_plain_opening(@prose, first) { return none }

  end = @run_end(first, continues_name)
  words = @prose.words[first..end]
  is_telling = words.count(other => other.is_letter()) > 1
    or words.any(other => not other.is_letter() and not vocabulary.is_harmless(other.folded))
  if is_telling or @prose.follows_honorific(first) { end } else { none }
}

// The same for a stray initial, or a party's names run together.
fn Search.name_scrap_end(self, first: Int) -> Int? {
  word = @prose.words[first]
  is_scrap = name_scraps.is_stray_initial(@prose, first, @covered.names)
    or @run_together_parts.any(parts => name_scraps.is_run_together(word.folded, parts))
  if is_scrap { first + 1 } else { none }
}

fn Search.run_end(self, first: Int, continues: fn(Word) -> Bool) -> Int {
  var end = first + 1
  while @prose.words.get(end) is some(next) and @is_free[next.span.start] and continues(next) {
    end += 1
  }

  end
}

fn continues_name(word: Word) -> Bool {
  is_attached = word.follows_space() or word.gap is "-" | "." | "'" | "’" | " & "
  is_attached and has_capital(word.text) and not is_title_or_shouted(word) and word.text != "I"
}

// A year, a long number, a day such as "16th", or a code such as "PI/0042".
fn is_reference(words: [Word]) -> Bool {
  digits = words.filter(word => word.is_number()).sum(word => word.text.size)
  is_ordinal = words.size == 2 and vocabulary.is_ordinal_ending(words[1].folded)
  digits >= 4 or (digits > 0 and (is_ordinal or words.any(word => is_all_capitals(word.text))))
}

// Whether a word's capital is explained by its being a title, in a heading or first in a sentence.
fn is_plain_opening(prose: Prose, at: Int) -> Bool {
  word = prose.words[at]
  if prose.follows_honorific(at) { return word.folded == "justice" or word.folded == "and" }
  is_title_or_shouted(word) or (starts_sentence(prose, at) and vocabulary.is_ordinary(word.folded))
}

fn is_title_or_shouted(word: Word) -> Bool {
  is_shouted =
    is_all_capitals(word.text) and not word.is_letter() and vocabulary.is_ordinary(word.folded)
  vocabulary.is_title(word.folded) or is_shouted
}

fn starts_sentence(prose: Prose, at: Int) -> Bool {
  at == 0
    or prose.words[at].starts_line()
    or prose.words[at].gap.char_list()
      .any(char => char is '.' | '!' | '?' | ':' | '"' | '“' | '‘' | '(' | ')')
}
