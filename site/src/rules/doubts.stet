// Notices when a mention that fits just one party may still not be that party. Assigning it would
// give two people one stand-in, and the other might not be on the list at all.
import unicode
import ./mentions { Match }
import ./months
import ./names
import ./parties { Party }
import ./prose { Prose, Word, fold, has_capital, squeeze }
import ./spellings { Spelling, TypedName }
import ./vocabulary

pub type Doubt =
  | longer_name(Text)  // It's part of this name, which nobody listed has.
  | mixed_titles       // The document gives this name to both a Mr and a Ms.
  | loose_initial      // Another party has the surname, and the letter may not be an initial.
  | plain_word         // It may not be a name at all.

// `mixed` has the parties whose names come with both kinds of title.
pub fn about(
  prose: Prose,
  found: Match,
  parties: [Party],
  typed: [TypedName],
  mixed: [Int],
) -> Doubt? {
  if longer_name(prose, found, parties) is some(name) { return :longer_name(name) }
  if has_loose_initial(prose, found, parties, typed) { return :loose_initial }
  titles = titles_before(prose, found.first)
  if mixed.has(found.spelling.party) and may_be_spouse(found, titles, parties) {
    return :mixed_titles
  }

  if could_be_plain_word(prose, found, is_titled: not titles.is_empty()) {
    :plain_word
  } else {
    none
  }
}

// A wife may go by her husband's whole name, as in "Mrs Daniel Okafor".
fn may_be_spouse(found: Match, titles: [Text], parties: [Party]) -> Bool {
  is_surname = found.spelling.form == :surname or found.spelling.words == surname_of(found, parties)
  if is_surname {
    not titles.is_empty()
  } else {
    is_whole_name(found, parties) and titles.has("mrs")
  }
}

// Whether this is a person's surname, along with their first name or initials if they have any.
pub fn is_whole_name(found: Match, parties: [Party]) -> Bool {
  found.spelling.form is :full | :abbreviated and party_of(found, parties).kind == :person
}

fn party_of(found: Match, parties: [Party]) -> read Party {
  parties.first_where(party => party.id == found.spelling.party)
    else panic("a spelling has no party")
}

fn longer_name(prose: Prose, found: Match, parties: [Party]) -> Text? {
  var first = found.first, end = found.end
  if start_before_surname(prose, found, parties) is some(start)
      and may_be_surname(found.spelling, party_of(found, parties)) {
    first = start
  }

  is_whole = is_whole_name(found, parties)
  if is_whole or found.spelling.form is :surname | :given | :middle | :short {
    while first > 0
        and is_attached(prose, first)
        and adds_to_name(prose, first - 1, parties, is_whole) {
      first -= 1
    }

    while is_attached(prose, end) and adds_to_name(prose, end, parties, is_whole) { end += 1 }
  }

  // Mr James isn't James Ito.
  if found.spelling.form is :given | :middle
      and first == found.first
      and prose.follows_honorific(first, may_wrap: true) {
    first -= 1
  }

  if prose.is_one_of(end, ["jr", "sr", "junior", "senior"])
      and prose.words[end].is_capitalized()
      and prose.words[end].mark() is "" | "," {
    end += 1
  }

  if (first, end) == (found.first, found.end) { return none }
  squeeze(prose.at(prose.span(first, end)))
}

// Where someone else's name begins, if this is its surname, as in "A. Patel", "de Souza" and a
// "John Smith" that's split over two lines.
fn start_before_surname(prose: Prose, found: Match, parties: [Party]) -> Int? {
  party = party_of(found, parties)
  before = try prose.words.get(found.first - 1)
  word = prose.words[found.first].unwrapped()
  if word.starts_paragraph() { return none }

  is_initial = before.is_letter() and before.is_capitalized() and word.mark() == "."
  if is_initial and not has_initial(party, before.folded) { return found.first - 1 }
  if start_of_other_particles(prose, found.first, party) is some(start) { return start }

  // A heading is often just above a first name.
  is_wrapped = prose.words[found.first].starts_line()
    and found.spelling.form is :surname | :short | :full
    and joins(before, word)
    and adds_to_name(prose, found.first - 1, parties, is_whole_name(found, parties))
  if is_wrapped { found.first - 1 } else { none }
}

// One party's first name is another person's surname, as in "Dr A. James".
fn may_be_surname(spelling: Spelling, party: Party) -> Bool {
  match spelling.form {
    :surname | :given | :middle | :abbreviated | :family => true
    :short => party.kind == :person or spelling.words.size == 1
    :full | :alias => party.kind == :person and names.read(spelling.text).given.is_empty()
    :initials | :address | :street => false
  }
}

// Whether the first name in any of a party's names begins with this folded letter.
fn has_initial(party: Party, letter: Str) -> Bool {
  ([party.name] + party.aliases).any(
    name => names.read(name).given.first() is some(given) and fold(given).starts_with(letter)
  )
}

fn has_word(party: Party, word: Str) -> Bool {
  ([party.name] + party.aliases).any(name => spellings.words_of(name).has(word))
}

// Where the particles before this word begin, if one that sets a surname apart isn't the party's.
fn start_of_other_particles(prose: Prose, at: Int, party: Party) -> Int? {
  for i in reverse 0..at {
    (particle, next) = (prose.words[i].folded, prose.words[i + 1].unwrapped())
    if not vocabulary.is_particle(particle) or not (next.follows_space() or next.gap == "-") {
      break
    }

    if vocabulary.sets_surname_apart(particle, has_hyphen: next.gap == "-")
        and not has_word(party, particle) {
      return i
    }
  }

  none
}

// Whether this word and the one before it could be parts of one name.
fn is_attached(prose: Prose, at: Int) -> Bool {
  prose.words.get(at) is some(word) and joins(prose.words[at - 1], word)
}

fn joins(before: Word, word: Word) -> Bool {
  follows_initial = before.is_letter() and word.gap is "." | ". "
  word.follows_space() or word.gap is "-" | " & " or follows_apostrophe(word) or follows_initial
}

// As "Brien" does in "O'Brien".
pub fn follows_apostrophe(word: Word) -> Bool {
  word.gap is "'" | "’" and word.is_capitalized() and not word.is_letter()
}

// A whole name often has a date or a degree beside it, or the next party in a list.
fn adds_to_name(prose: Prose, at: Int, parties: [Party], is_whole: Bool) -> Bool {
  word = prose.words[at]
  if not is_name(word, parties) { return false }
  not is_whole
    or not (months.is_month(prose, at)
      or vocabulary.is_honor(word.folded)
      or parties.any(party => spellings.words_of(party.name).has(word.folded)))
}

// A role isn't a name, so "Surgeon Reyes" is just Reyes.
fn is_name(word: Word, parties: [Party]) -> Bool {
  word.is_capitalized()
    and not vocabulary.is_ordinary(word.folded)
    and not parties.any(party => fold(party.role) == word.folded)
}

// The words of the surname that this match's party has.
pub fn surname_of(found: Match, parties: [Party]) -> List<Text> {
  spellings.words_of(names.read(party_of(found, parties).name).surname)
}

// The D of "bin D. Okafor denies it" mustn't settle which Okafor that is.
fn has_loose_initial(prose: Prose, found: Match, parties: [Party], typed: [TypedName]) -> Bool {
  if found.spelling.form != :abbreviated { return false }
  surname = surname_of(found, parties)
  is_shared = spellings.is_in_other_name(surname, found.spelling.party, typed)
  letters = prose.words[found.first..found.end - surname.size].map(word => word.folded).join("")
  is_word = letters.size > 1 and vocabulary.means_something(letters)
  is_shared and (is_word or not is_introduced(prose, found.first))
}

// Whether a name is expected at this word. At the start of a line, a letter may number a list.
fn is_introduced(prose: Prose, at: Int) -> Bool {
  word = prose.words[at]
  if at == 0 or word.starts_line() or prose.words[at - 1].is_letter() { return false }
  if word.mark() is "." | "," | ";" | "(" { return true }

  // "C and D" are two letters.
  word.follows_space()
    and vocabulary.introduces_name(prose.words[at - 1].folded)
    and not (at > 1 and prose.words[at - 2].is_letter())
}

// Such a word is only a name after a title, and may not be one even then, as in "ms may recur".
pub fn is_plain_word(word: Word) -> Bool {
  not has_capital(word.text)
    and (word.is_letter()
      or vocabulary.is_ordinary(word.folded)
      or vocabulary.is_everyday_name(word.folded))
}

fn could_be_plain_word(prose: Prose, found: Match, is_titled: Bool) -> Bool {
  word = prose.words[found.first]
  if is_titled { return found.end == found.first + 1 and is_plain_word(word) }
  if found.spelling.form == :initials {
    return vocabulary.means_something(found.spelling.words.join(""))
  }

  is_lowered = word.text == unicode.lower(word.text)
    and found.spelling.text != unicode.lower(found.spelling.text)
  found.end == found.first + 1
    and (is_lowered
      or vocabulary.is_ordinary(word.folded)
      or vocabulary.is_also_name(word.folded)
      or vocabulary.is_month_or_verb(word.folded))
}

// The titles before a name, of which "Mr and Mrs" has two.
pub fn titles_before(prose: Prose, at: Int) -> List<Text> {
  var titles = List<Text>()
  for i in reverse 0..at {
    word = prose.words[i]
    if prose.words[i + 1].mark() is not "" | "." | "&" | ". &" { break }
    if word.folded == "and" and not titles.is_empty() { continue }
    if not vocabulary.is_title(word.folded) { break }
    titles.push(word.folded)
  }

  titles
}

pub fn parties_with_mixed_titles(prose: Prose, matches: [Match], parties: [Party]) -> List<Int> {
  typed = spellings.typed_names(parties)
  var mixed = List<Int>()
  for party in parties {
    // The title before a shared surname may be the other person's, though not a firm's.
    own = matches.filter(
      found => found.spelling.party == party.id
        and not spellings.is_in_other_name(found.spelling.words, party.id, typed)
    )
    titles =
      [names.read(party.name).title] + own.flat_map(found => titles_before(prose, found.first))
    if titles.has("mr") and titles.any(title => title is "mrs" | "ms" | "miss") {
      mixed.push(party.id)
    }
  }

  mixed
}
