// Restores a draft that has come back, and says how far to trust the result.
import ./key { Document, Entry }
import ./key_file { KeyFile }
import ./loose_ends { LooseEnd }
import ./prose { Prose, Span }
import ./written_dates { Order }

// `text` is the draft with its stand-ins restored, and the spans are in that. `taken_for` is the
// position of the `original` among the case's documents.
pub data Restoration {
  taken_for: Int,
  original: Document,
  text: Text,
  put_back: List<(Span, Entry)>,
  loose_ends: List<LooseEnd>,
}

// Restores a draft as the document that's been `chosen`, or else as the likeliest.
pub fn of_pasted(draft: Str, file: KeyFile, chosen: Int? = none) -> Restoration {
  claim if chosen is none
      and any sent in file.documents() { sent.text == file.key.restore(draft) } {
    result.original.text == file.key.restore(draft)
  }

  documents = file.documents()
  taken_for = if chosen is some(at) and 0 <= at < documents.size {
    at
  } else {
    likeliest(draft, file)
  }

  of(with_line_ends_of(documents[taken_for].text, draft), file, taken_for: taken_for)
}

// The position of the document that has the most wording in common with a draft, or of the latest
// on a tie.
fn likeliest(draft: Str, file: KeyFile) -> Int {
  claim 0 <= result < file.documents().size

  // An unedited copy is taken for its own document, even if a later one has all of its wording.
  claim if any sent in file.documents() { sent.text == file.key.restore(draft) } {
    file.documents()[result].text == file.key.restore(draft)
  }

  if file.key.earlier.is_empty() { return 0 }
  (documents, text) = (file.documents(), file.key.restore(draft))
  plain = with_newlines(text)
  unedited = documents.find_last_where(sent => sent.text == text)
    else documents.find_last_where(sent => with_newlines(sent.text) == plain)
  if unedited is some(at) { return at }

  words = words_in(text)
  scores = documents.map(sent => wording_in_common(words, words_in(sent.text)))
  var best = 0
  for at, score in scores {
    if score >= scores[best] { best = at }
  }

  best
}

// How many phrases two texts share, and then how many words, which are all that a short draft has.
fn wording_in_common(these: [Text], those: [Text]) -> (Int, Int) {
  (count_shared(phrases_of(these), phrases_of(those)), count_shared(these, those))
}

fn count_shared(these: [Text], those: [Text]) -> Int {
  known = Set.of(those)
  Set.of(these).keys().count(text => known.has(text))
}

pub fn of(draft: Str, file: KeyFile, taken_for: Int = 0) -> Restoration {
  require 0 <= taken_for < file.documents().size
  claim result.text == file.key.restore(draft)
  claim result.original == file.documents()[taken_for] and result.taken_for == taken_for

  var text = "", put_back = List<(Span, Entry)>()
  for piece in file.key.restore_pieces(draft) {
    if piece.entry is some(entry) and not piece.text.is_empty() {
      put_back.push((Span { start: text.size, end: text.size + piece.text.size }, entry))
    }

    text.add(piece.text)
  }

  sent = file.documents()[taken_for]
  Restoration {
    taken_for,
    original: sent,
    text,
    put_back,
    loose_ends: loose_ends.find(text, put_back.map(((span, _)) => span), file, sent.order),
  }
}

// The finished document, whose figures are read in this `order`. The spans are in its `text`, and
// say what the key has `put_back` and where a guess has been used.
pub data Finished {
  text: Text = "",
  order: Order,
  put_back: List<(Span, Entry)> = [],
  guessed: List<Span> = [],
  is_unedited: Bool = false,
}

// Everything that the key or a guess has filled in, in order.
pub fn Finished.real_spans(self) -> List<Span> {
  (@put_back.map(((span, _)) => span) + @guessed).sorted_by(span => span.start)
}

// A guess is only used for the loose ends whose text is in `accepted`.
pub fn Restoration.finish(self, accepted: [Text]) -> Finished {
  claim if accepted.is_empty() {
    result.text == if @is_unedited() { @original.text } else { @text }
  }

  order = @original.order
  if @is_unedited() {
    return Finished {
      text: @original.text,
      order,
      put_back: @put_back_in_original(),
      is_unedited: true,
    }
  }

  var finished = Finished { order }, done = 0
  for end in @loose_ends {
    if not accepted.has(end.text) { continue }
    real = end.suggestion() else continue
    finished.add_stretch(self, done, end.span.start)
    finished.add_guess(real)
    done = end.span.end
  }

  finished.add_stretch(self, done, @text.size)
  finished
}

// Adds these bytes of the restored text as they are, along with what the key put back in them.
fn Finished.add_stretch(edit self, restored: Restoration, start: Int, end: Int) {
  moved_by = @text.size - start
  first = restored.put_back.partition_point(((span, _)) => span.start < start)
  for (span, entry) in restored.put_back[first..] {
    if span.start >= end { break }
    @put_back.push((Span { start: span.start + moved_by, end: span.end + moved_by }, copy entry))
  }

  @text.add(restored.text[start..end])
}

fn Finished.add_guess(edit self, real: Str) {
  if not real.is_empty() {
    @guessed.push(Span { start: @text.size, end: @text.size + real.size })
  }

  @text.add(real)
}

// What the key put back in an unedited copy, with the spans that those have in the original. The
// two texts differ at most in their line ends.
fn Restoration.put_back_in_original(self) -> List<(Span, Entry)> {
  if @text == @original.text { return @put_back }
  (before, after) = (places_within_lines(@text), places_within_lines(@original.text))
  @put_back.filter_map(((span, entry)) => {
    first = before.partition_point(at => at < span.start)
    places = after[first..before.partition_point(at => at < span.end)]
    (Span { start: try places.first(), end: (try places.last()) + 1 }, entry)
  })
}

// The position of each byte that isn't part of a line's end.
fn places_within_lines(text: Str) -> List<Int> {
  List.filled_by(text.size, at => at).filter(at => text[at] is not '\r' | '\n')
}

// Pasting or saving a copy may change its line ends, which is no edit.
fn Restoration.is_unedited(self) -> Bool { with_newlines(@text) == with_newlines(@original.text) }

fn with_newlines(text: Str) -> Text { text.replace("\r\n", "\n").replace("\r", "\n") }

// Every key has a [Claimant], so another case's key would put the wrong names in without a hitch.
// The signs of one are prose that's in none of its documents, or bracketed dates that it doesn't
// know.
pub fn Restoration.suspects_wrong_key(self, file: KeyFile) -> Bool {
  known = Set.of(file.documents().flat_map(sent => phrases_of(words_in(sent.text))))
  phrases = phrases_of(words_in(@text))
  is_strange =
    phrases.size >= least_phrases and phrases.count(phrase => known.has(phrase)) * 5 < phrases.size

  strange_dates = @loose_ends.count(end => end.guess is :new_date(_) and end.text.starts_with("["))
  is_strange or strange_dates > @put_back.count(((_, entry)) => entry.owner == :date)
}

// A shorter draft is too little to judge by.
const least_phrases = 10

fn words_in(text: Str) -> List<Text> { Prose(text).words.map(word => word.folded) }

// Each run of three words.
fn phrases_of(words: [Text]) -> List<Text> {
  List.filled_by(max(0, words.size - 2), i => words[i..i + 3].join(" "))
}

// A browser drops the carriage returns from what's pasted. If the original had them, they go back.
pub fn with_line_ends_of(original: Str, draft: Str) -> Text {
  is_windows = original.has('\n') and original.count("\r\n") == original.count("\n")
  if is_windows and not draft.has('\r') { draft.replace("\n", "\r\n") } else { draft }
}
