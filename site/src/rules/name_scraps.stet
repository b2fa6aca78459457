// Finds what may be a party's name, or part of one, that no spelling of it has taken.
import ./names
import ./parties { Party }
import ./prose { Prose, Span, fold, has_capital }
import ./spellings

// Whether this word has a capital, and is in one of this party's names.
pub spec fn gives_away(prose: Prose, at: Int, party: Party) -> Bool {
  opaque

  has_capital(prose.words[at].text)
    and not prose.is_possessive_ending(at)
    and words_to_list(party).has(prose.words[at].folded)
}

// Each place where the text has a capitalized word of a party's name.
pub fn name_words_in(prose: Prose, parties: [Party]) -> List<Span> {
  claim every at, word in prose.words {
    if any party in parties { gives_away(prose, at, party) } { result.has(word.span) }
  }

  telling = Set.of(parties.flat_map(words_to_list))
  var spans = List<Span>()
  for at, word in prose.words {
    invariant every done in 0..at {
      if any party in parties { gives_away(prose, done, party) } {
        spans.has(prose.words[done].span)
      }
    }

    if telling.has(word.folded) and has_capital(word.text) and not prose.is_possessive_ending(at) {
      spans.push(word.span)
    }
  }

  spans
}

// The folded words of a party's names, less a person's title and five words that tell nothing.
fn words_to_list(party: Party) -> List<Text> {
  party.names().flat_map(written => {
    name = Prose(written)
    title = if party.kind == :person { names.read(written).title } else { "" }
    List
      .filled_by(name.words.size, at => at)
      .filter(at => not name.is_possessive_ending(at))
      .map(at => name.words[at].folded)
      .filter(word => word != title and word is not "the" | "a" | "an" | "and" | "of")
  })
}

// The folded words that a party's names may be run together from, both as typed and spelled out.
// It's none if there's just one.
pub fn run_together_parts(party: Party) -> List<Text>? {
  typed = party.names().join(" ").replace("&", " and ")
  var words = Prose(typed).words.map(word => word.folded)
  if words.size < 2 { return none }
  for word in spellings.words_of(typed) { words.push_unique(word) }
  words
}

// Whether a folded word is two or more of these, as "margaretokafor" is.
pub fn is_run_together(word: [u8], parts: [Text]) -> Bool {
  if not parts.any(part => part.size < word.size and word.starts_with(part)) { return false }

  // Which lengths of the word's front are made of parts.
  var is_made = List.filled(word.size + 1, false)
  is_made[0] = true
  for at in 0..word.size {
    if not is_made[at] { continue }
    for part in parts {
      if part.size < word.size and word[at..].starts_with(part) { is_made[at + part.size] = true }
    }
  }

  is_made[word.size]
}

// Whether this word is a lone capital that's straight before or after one of these names, as in
// "Okafor, M." The names are in order.
pub fn is_stray_initial(prose: Prose, at: Int, names: [Span]) -> Bool {
  word = prose.words[at]
  if not word.is_letter() or not word.is_capitalized() { return false }
  if is_hyphenated(prose, at) or is_hyphenated(prose, at + 1) { return false }
  if word.text is "A" | "I" and not prose.text[word.span.end..].starts_with(".") { return false }

  next = names.partition_point(name => name.start < word.span.start)
  (names.get(next - 1) is some(before) and are_close(prose, before, word.span))
    or (names.get(next) is some(after) and are_close(prose, word.span, after))
}

// As "ray" is in "X-ray".
fn is_hyphenated(prose: Prose, at: Int) -> Bool {
  at > 0 and prose.words.get(at) is some(word) and word.gap == "-"
}

// Whether only spaces, commas, full stops, "and" and "&" come between two spans.
fn are_close(prose: Prose, first: Span, second: Span) -> Bool {
  between = prose.words[prose.words_before(first.end)..prose.words_before(second.start)]
  between.all(word => word.folded == "and")
    and fold(prose.text[first.end..second.start])
      .replace("and", "").bytes
      .all(byte => byte is ' ' | '\t' | ',' | '.' | '&')
}
