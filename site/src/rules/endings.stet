// Decides whether the punctuation after a name is part of it.
import ./prose { Prose, Span }
import ./vocabulary

// Returns the span of the name whose words are from `first` up to `end`, along with its own full
// stop and its possessive ending, and whether it has that ending.
pub fn extend(prose: Prose, first: Int, end: Int) -> (Span, Bool) {
  name = prose.span(first, end)
  stop = if has_own_stop(prose, end) { name.end + 1 } else { name.end }
  ending = possessive_size(prose, end, stop)
  (Span { start: name.start, end: stop + ending }, ending > 0)
}

// The stop in "M.O. agreed" is the name's own. In "signed by M.O. The", the sentence needs it.
fn has_own_stop(prose: Prose, end: Int) -> Bool {
  next = prose.words.get(end) else return false
  is_mid_sentence = not next.starts_line() and not next.is_capitalized()
  vocabulary.is_abbreviation(prose.words[end - 1].folded)
    and next.gap.starts_with(".")
    and (is_mid_sentence or next.gap.starts_with(".,") or next.gap.starts_with(".)"))
}

fn possessive_size(prose: Prose, end: Int, stop: Int) -> Int {
  apostrophe = prose.text[stop..].first_chars(1)
  if apostrophe is not "'" | "’" { return 0 }
  if prose.is_one_of(end, ["s"]) and prose.words[end].span.start == stop + apostrophe.size {
    return prose.words[end].span.end - stop
  }

  // Left behind, the bare apostrophe of "Jones' car" would show how the name ends.
  is_bare = prose.words[end - 1].folded.ends_with("s") and not is_in_quotes(prose, end - 1)
  if is_bare { apostrophe.size } else { 0 }
}

// Whether a single quotation mark is open at this word, going by the words before it on its line.
fn is_in_quotes(prose: Prose, at: Int) -> Bool {
  for i in reverse 0..=at {
    word = prose.words[i]
    is_apostrophe = i > 0 and word.gap is "'" | "’"
    if not is_apostrophe and word.gap.last_bytes(3).contains("‘") { return true }
    if not is_apostrophe and word.gap.ends_with("'") { return true }
    if word.starts_line()
        or (not is_apostrophe and (word.gap.has('\'') or word.gap.contains("’"))) {
      return false
    }
  }

  false
}
