// A text, and the words in it. Everything that looks for names or dates works on these.
import unicode

// A stretch of a text, in bytes.
pub data Span { start: Size, end: Size } where start < end

pub fn Span.size(self) -> Int { @end - @start }

pub fn Span.overlaps(self, other: Span) -> Bool { @start < other.end and other.start < @end }

pub fn Span.contains(self, other: Span) -> Bool { @start <= other.start and other.end <= @end }

// The `others` are in order.
pub fn Span.is_clear_of(self, others: [Span]) -> Bool {
  next = others.get(others.partition_point(other => other.end <= @start)) else return true
  not next.overlaps(self)
}

// The `others` are in order.
pub fn Span.is_inside_any(self, others: [Span]) -> Bool {
  next = others.get(others.partition_point(other => other.end <= @start)) else return false
  next.contains(self)
}

// A run of letters or a run of digits, so "14th" is two words with nothing between them. `gap` is
// whatever comes between it and the word before, as it looks and not as it was typed.
pub data Word { span: Span, text: Text, folded: Text, gap: Text }

pub type Prose { pub readonly text: Text, pub readonly words: List<Word> }

pub fn Prose.new(text: Str) -> Prose {
  var words = List<Word>(), previous_end = 0
  for span in word_spans(text) {
    typed = text[span.start..span.end]
    word: Text = if typed[0].is_digit() { as_it_looks(typed) } else { typed }
    words.push(Word {
      span,
      text: word,
      folded: fold(word),
      gap: as_it_looks(text[previous_end..span.start]),
    })

    previous_end = span.end
  }

  Prose { text, words }
}

// The same text, with the words in these spans taken for part of the gaps between the others. The
// spans are in order.
pub fn Prose.without(self, spans: [Span]) -> Prose {
  var words = List<Word>(), previous_end = 0
  for word in @words {
    if not word.span.is_clear_of(spans) { continue }
    words.push(Word { ..word, gap: as_it_looks(@text[previous_end..word.span.start]) })
    previous_end = word.span.end
  }

  Prose { text: @text, words }
}

// Chinese and Japanese have no spaces, so each of their characters is a word by itself.
type Run = letters | digits | ideograph | between_words

fn word_spans(text: Str) -> List<Span> {
  var spans = List<Span>(), start = 0, run = Run.between_words
  for (at, char) in unicode.char_indices(text) {
    if run != :between_words and is_invisible(char) { continue }
    next = run_of(char)
    if next == run and run != :ideograph { continue }
    if run != :between_words { spans.push(Span { start, end: at }) }
    (start, run) = (at, next)
  }

  if run != :between_words { spans.push(Span { start, end: text.size }) }
  spans
}

fn run_of(char: Char) -> Run {
  if char.is_digit() { return :digits }
  if not unicode.is_letter(char) { return :between_words }
  if unicode.char_width(char) == 2 { :ideograph } else { :letters }
}

// An accent that's a character of its own, or a soft hyphen, doesn't end a word.
fn is_invisible(char: Char) -> Bool {
  char > '~' and (unicode.mark_category(char) is not none or unicode.is_default_ignorable(char))
}

// Word processors have hyphens and spaces of their own, and marks that can't be seen.
fn as_it_looks(text: Str) -> Text {
  if text.bytes.all(byte => byte < 128) { return text }
  Text.from_chars(text.char_list().filter(char => not is_invisible(char)).map(char => match char {
    '\u{2010}'..='\u{2012}' | '\u{2212}' => '-'
    '\u{a0}' | '\u{2000}'..='\u{200a}' | '\u{202f}' => ' '
    else => char
  }))
}

// Drops case and accents, so that "JOSE" is taken for "José".
pub fn fold(text: Str) -> Text {
  if text.bytes.all(byte => byte < 128) { return text.lower_ascii() }
  plain = unicode.nfkd(text).char_list().filter(char => not is_invisible(char))
  unicode.fold_full(Text.from_chars(plain))
}

// Turns each run of white space into one space, and trims the ends.
pub fn squeeze(text: Str) -> Text { unicode.words(text).map(word => "{word}").join(" ") }

pub fn has_capital(text: Str) -> Bool { text.char_list().any(unicode.is_upper) }

pub fn is_all_capitals(text: Str) -> Bool {
  has_capital(text) and not text.char_list().any(unicode.is_lower)
}

pub fn Word.is_number(self) -> Bool { @text[0].is_digit() }

pub fn Word.is_capitalized(self) -> Bool { @text.first_chars(1).char_list().any(unicode.is_upper) }

pub fn Word.is_letter(self) -> Bool { @folded.char_count() == 1 and not @is_number() }

// The punctuation before this word, without the space around it.
pub fn Word.mark(self) -> Str { unicode.trim(@gap) }

pub fn Word.starts_line(self) -> Bool { @gap.has('\n') }

pub fn Word.starts_paragraph(self) -> Bool { @gap.count("\n") > 1 }

// This word as it would be if the line above had gone on. A blank line stays. Without this,
// a line break counts for `gap` and `follows_space`, though never for `mark`.
pub fn Word.ignoring_line_break(self) -> Word {
  (above, some(below)) = @gap.cut('\n') else return self
  if @starts_paragraph() { return self }
  space = if above.trim_end() == "-" { "" } else { " " }
  Word { ..self, gap: "{above.trim_end()}{space}{below.trim_start()}" }
}

// Whether only spaces come between this word and the one before.
pub fn Word.follows_space(self) -> Bool {
  not @gap.is_empty() and @mark().is_empty() and not @starts_line()
}

// Whether only spaces, or nothing at all, come between this word and the one before.
pub fn Word.follows_closely(self) -> Bool { @gap.is_empty() or @follows_space() }

// As "Brien" does in "O'Brien".
pub fn Word.follows_apostrophe(self) -> Bool {
  @gap is "'" | "’" and @is_capitalized() and not @is_letter()
}

// The span from the word at `first` up to the one at `end`, which isn't included.
pub fn Prose.span(self, first: Int, end: Int) -> Span {
  Span { start: @words[first].span.start, end: @words[end - 1].span.end }
}

pub fn Prose.at(self, span: Span) -> Str { @text[span.start..span.end] }

// The folded word at this position, which is empty if there's none.
pub fn Prose.folded(self, at: Int) -> Str {
  if @words.get(at) is some(word) { word.folded } else { "" }
}

// Whether there's a word at this position, and it's one of these folded words.
pub fn Prose.is_one_of(self, at: Int, choices: [Str]) -> Bool {
  @words.get(at) is some(word) and choices.has(word.folded)
}

// The "S" of "OKAFOR'S" doesn't begin anyone's name.
pub fn Prose.is_possessive_ending(self, at: Int) -> Bool {
  at > 0 and @words[at].folded == "s" and @words[at].gap is "'" | "’"
}

// Whatever follows "Mr" is a name, however ordinary a word it is.
pub fn Prose.follows_honorific(self, at: Int) -> Bool {
  @is_honorific(at - 1) and @words[at].gap is " " | ". "
}

pub fn Prose.follows_honorific_ignoring_line_break(self, at: Int) -> Bool {
  @is_honorific(at - 1) and @words[at].ignoring_line_break().gap is " " | ". "
}

fn Prose.is_honorific(self, at: Int) -> Bool { @is_one_of(at, ["mr", "mrs", "ms", "miss", "dr"]) }

// Whether there's a word at this position, and it's a number.
pub fn Prose.is_number(self, at: Int) -> Bool { @words.get(at) is some(word) and word.is_number() }

// How many words begin before this byte.
pub fn Prose.words_before(self, byte: Int) -> Int {
  @words.partition_point(word => word.span.start < byte)
}
