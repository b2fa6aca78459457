// Notices when a party's name is part of a longer one, which may be someone else's.
//
// A line break ends a name, except just before what may be a surname, after a particle and after an
// honorific. There it takes a blank line. "Jr" and "Sr" count across either.
import ./matches { Match }
import ./months
import ./names
import ./parties { Party }
import ./prose { Prose, Word, fold, squeeze }
import ./spellings { Spelling }
import ./vocabulary

// The longer name that this match is part of, if there is one.
pub fn around(prose: Prose, found: Match, parties: [Party]) -> Text? {
  var first = start_of_prefix(prose, found, parties) else found.first, end = found.end
  if found.is_whole_name(parties) or found.spelling.form is :surname | :given | :middle | :short {
    while takes_word_before(prose, first, found, parties) { first -= 1 }
    while takes_word_at(prose, end, found, parties) { end += 1 }
  }

  // Mr James isn't James Ito.
  if found.spelling.form is :given | :middle
      and first == found.first
      and prose.follows_honorific_ignoring_line_break(first) {
    first -= 1
  }

  if is_generation(prose, end) { end += 1 }
  if (first, end) == (found.first, found.end) { return none }
  squeeze(prose.at(prose.span(first, end)))
}

// Where the initial or the particles before a surname begin, if they aren't the party's. These
// count even if they aren't names by themselves, as the "A" of "A. Patel" and the "de" of "de
// Souza" aren't.
fn start_of_prefix(prose: Prose, found: Match, parties: [Party]) -> Int? {
  party = found.party(parties)
  start =
    try (other_initial(prose, found.first, party) else other_particles(prose, found.first, party))
  if may_be_surname(found.spelling, party) { start } else { none }
}

// The position of the initial before this word, if it isn't the party's.
fn other_initial(prose: Prose, at: Int, party: Party) -> Int? {
  before = try prose.words.get(at - 1)
  if not before.is_letter() or not before.is_capitalized() { return none }
  word = prose.words[at].ignoring_line_break()
  is_initial = word.mark() == "." and not word.starts_paragraph()
  if is_initial and not has_initial(party, before.folded) { at - 1 } else { none }
}

// Where the particles before this word begin, if one that sets a surname apart isn't the party's.
fn other_particles(prose: Prose, at: Int, party: Party) -> Int? {
  for i in reverse 0..at {
    (particle, next) = (prose.words[i].folded, prose.words[i + 1].ignoring_line_break())
    if not vocabulary.is_particle(particle) or not (next.follows_space() or next.gap == "-") {
      break
    }

    if vocabulary.sets_surname_apart(particle, has_hyphen: next.gap == "-")
        and not has_word(party, particle) {
      return i
    }
  }

  none
}

// Whether the first name in any of a party's names begins with this folded letter.
fn has_initial(party: Party, letter: Str) -> Bool {
  party.names()
    .any(name => names.read(name).given.first() is some(given) and fold(given).starts_with(letter))
}

fn has_word(party: Party, word: Str) -> Bool {
  party.names().any(name => spellings.words_of(name).has(word))
}

// One party's first name is another person's surname, as in "Dr A. James".
fn may_be_surname(spelling: Spelling, party: Party) -> Bool {
  match spelling.form {
    :surname | :given | :middle | :abbreviated | :family => true
    :short => party.kind == :person or spelling.words.size == 1
    :full | :alias => party.kind == :person and names.read(spelling.text).given.is_empty()
    :initials | :address | :street => false
  }
}

// Whether a name that so far begins at `first` has the word before in it too.
fn takes_word_before(prose: Prose, first: Int, found: Match, parties: [Party]) -> Bool {
  before = prose.words.get(first - 1) else return false
  word = prose.words[first]
  if not word.starts_line() {
    return are_joined(before, word) and adds_to_name(prose, first - 1, found, parties)
  }

  // "John Smith" may be split over two lines, but a heading is often just above a first name.
  first == found.first
    and found.spelling.form is :surname | :short | :full
    and are_joined(before, word.ignoring_line_break())
    and adds_to_name(prose, first - 1, found, parties)
    and may_be_surname(found.spelling, found.party(parties))
}

// Whether a name that so far stops before `end` has that word in it too.
fn takes_word_at(prose: Prose, end: Int, found: Match, parties: [Party]) -> Bool {
  word = prose.words.get(end) else return false
  are_joined(prose.words[end - 1], word) and adds_to_name(prose, end, found, parties)
}

// Whether two words could be parts of one name, going by what's between them.
fn are_joined(before: Word, word: Word) -> Bool {
  follows_initial = before.is_letter() and word.gap is "." | ". "
  word.follows_space() or word.gap is "-" | " & " or word.follows_apostrophe() or follows_initial
}

// A whole name often has a date or a degree beside it, or the next party in a list.
fn adds_to_name(prose: Prose, at: Int, found: Match, parties: [Party]) -> Bool {
  word = prose.words[at]
  if not is_name(word, parties) { return false }
  not found.is_whole_name(parties)
    or not (months.is_month(prose, at)
      or vocabulary.is_honor(word.folded)
      or parties.any(party => spellings.words_of(party.name).has(word.folded)))
}

// A role isn't a name, so "Surgeon Reyes" is just Reyes.
fn is_name(word: Word, parties: [Party]) -> Bool {
  word.is_capitalized()
    and not vocabulary.is_ordinary(word.folded)
    and not parties.any(party => fold(party.role) == word.folded)
}

// As the last word is in "Will Reyes Jr".
fn is_generation(prose: Prose, at: Int) -> Bool {
  prose.is_one_of(at, ["jr", "sr", "junior", "senior"])
    and prose.words[at].is_capitalized()
    and prose.words[at].mark() is "" | ","
}
