// Finds web addresses by their shape. One may have anything in it, so it's found before the rest.
import unicode
import ./details
import ./prose { Prose, Span }

pub spec fn are_apart(spans: [Span]) -> Bool {
  every a in spans {
    every b in spans { a == b or not a.overlaps(b) }
  }
}

// Returns the addresses in the order that they're written.
pub fn find(prose: Prose) -> List<Span> {
  claim are_apart(result)

  var found = List<Span>(), done = 0, after_email = 0
  for first, word in prose.words {
    invariant every earlier in found { earlier.end <= done }

    if word.span.start < done or first < after_email { continue }
    if details.email_end(prose, first) is some(end) {
      after_email = end
    } else if has_prefix(prose, first) or begins_dotted_name(prose, first) {
      rest = unicode.split_prefix_where(prose.text[word.span.start..], char => not is_white(char)).0
      span = trimmed(prose, word.span.start, word.span.start + rest.size) else continue
      found.push(span)
      done = span.end
    }
  }

  found
}

fn has_prefix(prose: Prose, at: Int) -> Bool {
  gap = prose.words.get(at + 1)?.gap else return false
  is_prefix = match prose.words[at].folded {
    "http" | "https" => gap.starts_with("://")
    "www" => gap.starts_with(".")
    else => false
  }

  is_prefix and not gap.char_list().any(is_white)
}

fn begins_dotted_name(prose: Prose, first: Int) -> Bool {
  // Only the first word of a name is tried, so a long run isn't read again for each word.
  if first > 0 and is_joined(prose, first) { return false }
  var at = first + 1
  while is_joined(prose, at) {
    is_ending =
      prose.words[at].gap == "." and prose.is_one_of(at, ["com", "org", "net", "gov", "edu", "uk"])
    if is_ending and prose.words.get(at + 1)?.gap is not some("" | ".") { return true }
    at += 1
  }

  false
}

// Whether there's a word at this position, and it could be in one dotted name with the word before.
fn is_joined(prose: Prose, at: Int) -> Bool {
  prose.words.get(at) is some(word) and word.gap is "" | "." | "-" | "_" | "'" | "’"
}

// What's left of an address once the dates that run into it or out of it have had their share, as
// in "a.com/9 March 2021".
pub fn apart_from(prose: Prose, address: Span, dates: [Span]) -> Span? {
  claim if result is some(span) {
    address.contains(span)
      and every date in dates { span.contains(date) or not span.overlaps(date) }
  }

  var span = address
  while dates.first_where(date => span.overlaps(date) and not span.contains(date)) is some(date) {
    span = try if date.start < span.start {
      trimmed(prose, date.end, span.end)
    } else {
      trimmed(prose, span.start, date.start)
    }
  }

  span
}

// These bytes, less the punctuation that opens or closes them.
fn trimmed(prose: Prose, start: Size, end: Size) -> Span? {
  claim if result is some(span) { start <= span.start and span.end <= end }

  if start >= end { return none }
  (opening, rest) =
    unicode.split_prefix_where(prose.text[start..end], char => not unicode.is_word_char(char))
  closing = unicode.split_suffix_where(rest, is_closing).1
  if closing.size == rest.size { return none }
  Span { start: start + opening.size, end: end - closing.size }
}

fn is_closing(char: Char) -> Bool {
  not unicode.is_word_char(char) and char is not '/' | '=' | '_' | '#' | '%' | '+' | '&' | '~'
}

fn is_white(char: Char) -> Bool { unicode.trim(Text.from_chars([char])).is_empty() }
