// Notices when a mention that fits just one party may still not be that party. Assigning it would
// give two people one stand-in, and the other might not be on the list at all.
import unicode
import ./longer_names
import ./matches { Match }
import ./names
import ./parties { Party }
import ./prose { Prose, Word, has_capital }
import ./spellings { TypedName }
import ./vocabulary

pub type Doubt =
  | longer_name(Text)  // It's part of this name, which nobody listed has.
  | mixed_titles       // The document gives this name to both a Mr and a Ms.
  | loose_initial      // Another party has the surname, and the letter may not be an initial.
  | plain_word         // It may not be a name at all.

// `mixed` has the parties whose names come with both kinds of title.
pub fn about(
  prose: Prose,
  found: Match,
  parties: [Party],
  typed: [TypedName],
  mixed: [Int],
) -> Doubt? {
  if longer_names.around(prose, found, parties) is some(name) { return :longer_name(name) }
  if has_loose_initial(prose, found, parties, typed) { return :loose_initial }
  titles = titles_before(prose, found.first)
  if mixed.has(found.spelling.party) and may_be_spouse(found, titles, parties) {
    return :mixed_titles
  }

  if could_be_plain_word(prose, found, is_titled: not titles.is_empty()) {
    :plain_word
  } else {
    none
  }
}

// A wife may go by her husband's whole name, as in "Mrs Daniel Okafor".
fn may_be_spouse(found: Match, titles: [Text], parties: [Party]) -> Bool {
  is_surname = found.spelling.form == :surname or found.spelling.words == found.surname(parties)
  if is_surname {
    not titles.is_empty()
  } else {
    found.is_whole_name(parties) and titles.has("mrs")
  }
}

// The D of "bin D. Okafor denies it" mustn't settle which Okafor that is.
fn has_loose_initial(prose: Prose, found: Match, parties: [Party], typed: [TypedName]) -> Bool {
  if found.spelling.form != :abbreviated { return false }
  surname = found.surname(parties)
  is_shared = spellings.is_in_other_name(surname, found.spelling.party, typed)
  letters = prose.words[found.first..found.end - surname.size].map(word => word.folded).join("")
  is_word = letters.size > 1 and vocabulary.means_something(letters)
  is_shared and (is_word or not is_introduced(prose, found.first))
}

// Whether a name is expected at this word. At the start of a line, a letter may number a list.
fn is_introduced(prose: Prose, at: Int) -> Bool {
  word = prose.words[at]
  if at == 0 or word.starts_line() or prose.words[at - 1].is_letter() { return false }
  if word.mark() is "." | "," | ";" | "(" { return true }

  // "C and D" are two letters.
  word.follows_space()
    and vocabulary.introduces_name(prose.words[at - 1].folded)
    and not (at > 1 and prose.words[at - 2].is_letter())
}

// Such a word is only a name after a title, and may not be one even then, as in "ms may recur".
pub fn is_plain_word(word: Word) -> Bool {
  not has_capital(word.text)
    and (word.is_letter()
      or vocabulary.is_ordinary(word.folded)
      or vocabulary.is_everyday_name(word.folded))
}

fn could_be_plain_word(prose: Prose, found: Match, is_titled: Bool) -> Bool {
  word = prose.words[found.first]
  if is_titled { return found.end == found.first + 1 and is_plain_word(word) }
  if found.spelling.form == :initials {
    return vocabulary.means_something(found.spelling.words.join(""))
  }

  is_lowered = word.text == unicode.lower(word.text)
    and found.spelling.text != unicode.lower(found.spelling.text)
  found.end == found.first + 1
    and (is_lowered
      or vocabulary.is_ordinary(word.folded)
      or vocabulary.is_also_name(word.folded)
      or vocabulary.is_month_or_verb(word.folded))
}

// The titles before a name, of which "Mr and Mrs" has two.
pub fn titles_before(prose: Prose, at: Int) -> List<Text> {
  var titles = List<Text>()
  for i in reverse 0..at {
    word = prose.words[i]
    if prose.words[i + 1].mark() is not "" | "." | "&" | ". &" { break }
    if word.folded == "and" and not titles.is_empty() { continue }
    if not vocabulary.is_title(word.folded) { break }
    titles.push(word.folded)
  }

  titles
}

pub fn parties_with_mixed_titles(prose: Prose, matches: [Match], parties: [Party]) -> List<Int> {
  typed = spellings.typed_names(parties)
  var mixed = List<Int>()
  for party in parties {
    // The title before a shared surname may be the other person's, though not a firm's.
    own = matches.filter(
      found => found.spelling.party == party.id
        and not spellings.is_in_other_name(found.spelling.words, party.id, typed)
    )
    titles =
      [names.read(party.name).title] + own.flat_map(found => titles_before(prose, found.first))
    if titles.has("mr") and titles.any(title => title is "mrs" | "ms" | "miss") {
      mixed.push(party.id)
    }
  }

  mixed
}
