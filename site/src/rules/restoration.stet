// Restores a draft that has come back, and says how far to trust the result.
import ./key { Entry }
import ./key_file { KeyFile }
import ./loose_ends { LooseEnd }
import ./prose { Prose, Span }

// `text` is the draft with its stand-ins restored, and the spans are in that.
pub data Restoration {
  original: Text,
  text: Text,
  put_back: List<(Span, Entry)>,
  loose_ends: List<LooseEnd>,
}

pub fn of(draft: Str, file: KeyFile) -> Restoration {
  claim result.text == file.key.restore(draft) and result.original == file.key.document

  var text = "", put_back = List<(Span, Entry)>()
  for piece in file.key.restore_pieces(draft) {
    if piece.entry is some(entry) and not piece.text.is_empty() {
      put_back.push((Span { start: text.size, end: text.size + piece.text.size }, entry))
    }

    text.add(piece.text)
  }

  Restoration {
    original: file.key.document,
    text,
    put_back,
    loose_ends: loose_ends.find(text, put_back.map(((span, _)) => span), file),
  }
}

// The finished document. A guess is only used for the loose ends whose text is in `accepted`.
pub fn Restoration.finish(self, accepted: [Text]) -> Text {
  claim if accepted.is_empty() {
    result == if @is_unedited() { @original } else { @text }
  }

  if @is_unedited() { return @original }
  var text = "", done = 0
  for end in @loose_ends {
    if not accepted.has(end.text) { continue }
    text.add(@text[done..end.span.start] + (end.suggestion() else end.text))
    done = end.span.end
  }

  text + @text[done..]
}

// Pasting or saving a copy may change its line ends, which is no edit.
fn Restoration.is_unedited(self) -> Bool { with_newlines(@text) == with_newlines(@original) }

fn with_newlines(text: Str) -> Text { text.replace("\r\n", "\n").replace("\r", "\n") }

// Every key has a [Claimant], so another case's key would put the wrong names in without a hitch.
// The signs of one are prose that isn't the original's, or bracketed dates that it doesn't know.
pub fn Restoration.suspects_wrong_key(self, file: KeyFile) -> Bool {
  known = Set.of(phrases_in(file.key.document))
  phrases = phrases_in(@text)
  is_strange =
    phrases.size >= least_phrases and phrases.count(phrase => known.has(phrase)) * 5 < phrases.size

  strange_dates = @loose_ends.count(end => end.guess is :new_date(_) and end.text.starts_with("["))
  is_strange or strange_dates > @put_back.count(((_, entry)) => entry.owner == :date)
}

// A shorter draft is too little to judge by.
const least_phrases = 10

// Each run of three words.
fn phrases_in(text: Str) -> List<Text> {
  words = Prose(text).words.map(word => word.folded)
  List.filled_by(max(0, words.size - 2), i => words[i..i + 3].join(" "))
}

// A browser drops the carriage returns from what's pasted. If the original had them, they go back.
pub fn with_line_ends_of(original: Str, draft: Str) -> Text {
  is_windows = original.has('\n') and original.count("\r\n") == original.count("\n")
  if is_windows and not draft.has('\r') { draft.replace("\n", "\r\n") } else { draft }
}
