// Finds what a key couldn't put back in a draft, because the editor changed it or made it up.
import ./date_scraps
import ./dates
import ./day_lists
import ./key { Entry, Key }
import ./key_file { KeyFile }
import ./prose { Prose, Span, is_all_capitals }
import ./spellings
import ./unhidden { Unhidden }
import ./vocabulary
import ./weekdays
import ./written_dates { Order, WrittenDate }

// The first two cases have what the text probably stands for.
pub type Guess = altered_stand_in(Text) | new_date(Text) | part_of_date | unknown

pub data LooseEnd { span: Span, text: Text, guess: Guess }

pub fn LooseEnd.suggestion(self) -> Str? {
  match @guess {
    :altered_stand_in(real) | :new_date(real) => real
    :part_of_date | :unknown => none
  }
}

// `text` has been restored, and `put_back` has the spans that the key filled in, in order. Its
// paragraphs may be from any of the case's documents, but a new date is read in this `order`.
pub fn find(text: Str, put_back: [Span], file: KeyFile, order: Order) -> List<LooseEnd> {
  prose = Prose(text)
  written = dates.find(prose, order)
  unhidden = Unhidden(file)

  whole = strange_stand_ins(text, file.key) + new_dates(prose, written, unhidden)
  parts = additions(prose, written, put_back, file) + new_years(prose, written, unhidden)
  without_overlaps(whole + parts, put_back).map(span => {
    words = text[span.start..span.end]
    guessed = guess(words, file, order) else if parts.has(span) { :part_of_date } else { :unknown }
    LooseEnd { span, text: words, guess: guessed }
  })
}

// Of two spans that overlap, the one that's proposed first is kept, and none may overlap what's
// been put back. Returns them in the text's order.
fn without_overlaps(proposed: [Span], put_back: [Span]) -> List<Span> {
  var kept = List<Span>()
  for span in proposed {
    if span.is_clear_of(put_back) and span.is_clear_of(kept) {
      kept.insert(kept.partition_point(other => other.start < span.start), span)
    }
  }

  kept
}

// What looks like a stand-in, though the key didn't restore it.
fn strange_stand_ins(text: Str, key: Key) -> List<Span> {
  // What an original also said, such as "[sic]", isn't the editor's doing.
  (bracketed(text) + unbracketed_labels(text, key.entries)).filter(
    span => not key.was_said(text[span.start..span.end])
  )
}

fn new_dates(prose: Prose, written: [WrittenDate], unhidden: Unhidden) -> List<Span> {
  written.map(date => date.span).filter(span => not unhidden.has_date(prose.at(span)))
}

// What the editor has added to each date that the key put back.
fn additions(prose: Prose, written: [WrittenDate], put_back: [Span], file: KeyFile) -> List<Span> {
  days = day_lists.unshifted(prose, written)
  written
    .filter(date => not date.span.is_clear_of(put_back))
    .flat_map(
      date => added_to_stand_ins(prose, date_scraps.around(prose, date, days), put_back, file)
    )
}

// "[14 January] 2020" is restored as "9 March 2020", whose year is still on the shifted calendar.
// Returns the editor's own stretches of such a date.
pub fn added_to_stand_ins(prose: Prose, date: Span, put_back: [Span], file: KeyFile) -> List<Span> {
  if file.key.was_said(prose.at(date)) { return [] }
  var added = List<Span>(), is_running = false
  for at in prose.words_before(date.start)..prose.words_before(date.end) {
    if not prose.words[at].span.is_clear_of(put_back) {
      is_running = false
    } else if not vocabulary.joins_days(prose.folded(at))
        and not weekdays.is_weekday(prose, at)
        and not prose.is_one_of(at, ["the", "day", "of"]) {
      span = prose.words[at].span
      if is_running {
        added[added.size - 1] = Span { ..added[added.size - 1], end: span.end }
      } else {
        added.push(span)
      }

      is_running = true
    }
  }

  added
}

// A year that no copy showed by itself was likely taken from the shifted dates.
fn new_years(prose: Prose, written: [WrittenDate], unhidden: Unhidden) -> List<Span> {
  shown = unhidden.words_beside_dates() else return []
  prose.without(written.map(date => date.span)).words
    .filter(word => word.text.to_int() is some(1900..=2099) and not shown.has(word.text))
    .map(word => word.span)
}

// Each pair of square brackets that has no others inside it.
fn bracketed(text: Str) -> List<Span> {
  var spans = List<Span>(), opened: Int? = none
  for at, byte in text.bytes {
    if byte == '[' { opened = at }
    if byte == ']' and opened.take() is some(start) { spans.push(Span { start, end: at + 1 }) }
  }

  spans
}

// Labels that have lost a bracket, or both, with the longest first. One word with neither, such as
// "Claimant", is likelier to be the editor's own.
fn unbracketed_labels(text: Str, entries: [Entry]) -> List<Span> {
  var spans = List<Span>()
  for entry in entries.filter(entry => entry.owner != :date) {
    label = entry.stand_in[1..entry.stand_in.size - 1]
    for span in whole_word_spans(text, label) {
      start = if text[..span.start].ends_with("[") { span.start - 1 } else { span.start }
      end = if text[span.end..].starts_with("]") { span.end + 1 } else { span.end }
      if label.has(' ') or end - start > label.size { spans.push(Span { start, end }) }
    }
  }

  spans.sorted_by(span => -span.size())
}

fn whole_word_spans(text: Str, words: Str) -> List<Span> {
  var spans = List<Span>(), end = 0
  while not words.is_empty() and text.bytes[end..].find_bytes(words) is some(offset) {
    start = end + offset
    end = start + words.size
    neighbors = text[..start].last_bytes(1) + text[end..].first_bytes(1)
    if Prose(neighbors).words.is_empty() { spans.push(Span { start, end }) }
  }

  spans
}

fn guess(written: Str, file: KeyFile, order: Order) -> Guess? {
  date = lone_date(written, order)
  has_figures = date is some(found) and found.depends_on_order()
  words = spellings.words_of(written)
  alike = file.key.entries.filter(
    entry => spellings.words_of(entry.stand_in) == words
      and not (has_figures and is_in_other_order(entry, file, order))
  )
  if alike.first() is some(first) and alike.all(entry => entry.owner == first.owner) {
    same_case =
      alike.find_where(entry => is_all_capitals(entry.stand_in) == is_all_capitals(written))
    return :altered_stand_in(alike[same_case else 0].original)
  }

  :new_date((try date).rewrite(day => file.shift.undo(day)))
}

fn lone_date(written: Str, order: Order) -> WrittenDate? {
  inside = written.trim_prefix("[").trim_suffix("]").trim()
  match dates.find(Prose(inside), order) {
    [date] if date.span.size() == inside.size => date
    else => none
  }
}

// One document's [01/09/2020] is in January, and isn't the 1 September of another's draft.
fn is_in_other_order(entry: Entry, file: KeyFile, order: Order) -> Bool {
  file.documents().any(sent => sent.order != order and sent.text.contains(entry.original))
}
