// The ways in which a party may be written.
import unicode
import ./names
import ./parties { Party }
import ./prose { Prose, fold, squeeze }
import ./vocabulary

// `suffix` goes after the party's label in a stand-in.
pub table Form | suffix: Str {
  full         | ""
  surname      | " surname"
  given        | " first name"
  middle       | " middle name"
  abbreviated  | " initial and surname"
  initials     | " initials"
  family       | " family"
  short        | " short name"
  alias        | " alias"
  address      | " address"
  street       | " street"
}

// `words` are what a text's words are compared with, and `marks` has the punctuation before each.
pub data Spelling { party: Int, form: Form, text: Text, words: List<Text>, marks: List<Text> }

pub fn words_of(text: Str) -> List<Text> {
  Prose(text).words.map(word => "{vocabulary.unabbreviated(word.folded)}")
}

pub spec fn has_surname(party: Party, words: [Text]) -> Bool {
  party.kind == :person and words == words_of(names.read(party.name).surname)
}

// Whether these words come in a row in a person's name, or in another name of theirs, just as it
// was typed. Unlike `has_surname`, this doesn't rely on telling which part is the surname.
pub spec fn has_in_name(party: Party, words: [Text]) -> Bool {
  party.kind == :person and is_typed_with(party, words)
}

// Whether this is an organization that has these words in a name, and they're a person's surname.
pub spec fn shares_surname(firm: Party, words: [Text], parties: [Party]) -> Bool {
  opaque

  firm.kind == :organization
    and is_typed_with(firm, words)
    and any person in parties { has_surname(person, words) }
}

spec fn is_typed_with(party: Party, words: [Text]) -> Bool {
  has_run(words_of(party.name), words)
    or any alias in party.aliases { has_run(words_of(alias), words) }
}

pub spec fn has_run(name: [Text], words: [Text]) -> Bool {
  any start in 0..=name.size - words.size { name[start..start + words.size] == words }
}

// One of a person's names as it was typed, or a surname that's in an organization's.
pub data TypedName { party: Int, words: List<Text> }

pub fn typed_names(parties: [Party]) -> List<TypedName> {
  claim every party in parties {
    if party.kind == :person {
      result.has(TypedName { party: party.id, words: words_of(party.name) })
        and every alias in party.aliases {
          result.has(TypedName { party: party.id, words: words_of(alias) })
        }
    }
  }

  var found = List<TypedName>()
  for party in parties {
    if party.kind != :person { continue }
    found.push(TypedName { party: party.id, words: words_of(party.name) })
    for alias in party.aliases {
      found.push(TypedName { party: party.id, words: words_of(alias) })
    }
  }

  found
}

// Gives each organization the people's surnames that are in its names, and their plurals.
pub fn shared_with_firms(parties: [Party]) -> List<TypedName> {
  claim every firm in parties {
    every words: List<Text> {
      if shares_surname(firm, words, parties) { result.has(TypedName { party: firm.id, words }) }
    }
  }

  surnames = parties
    .filter(party => party.kind == :person)
    .flat_map(surnames_of)
    .map(surname => (words_of(surname), words_of(plural_of(surname))))
  prove every person in parties {
    if person.kind == :person {
      any surname in surnames { has_surname(person, surname.0) }
    }
  }

  parties.filter(party => party.kind == :organization).flat_map(firm => shared_with(firm, surnames))
}

fn shared_with(firm: Party, surnames: [(List<Text>, List<Text>)]) -> List<TypedName> {
  claim every surname in surnames {
    if is_typed_with(firm, surname.0) { result.has(TypedName { party: firm.id, words: surname.0 }) }
  }

  typed = firm.names().map(name => TypedName { party: firm.id, words: words_of(name) })
  var found = List<TypedName>()
  for (words, plural) in surnames {
    is_shared = typed.any(name => name.includes(words))
    if is_shared { found.push(TypedName { party: firm.id, words }) }
    if is_shared or typed.any(name => name.includes(plural)) {
      found.push(TypedName { party: firm.id, words: plural })
    }
  }

  found
}

// Every part of a person's names but the given ones, which takes in a former surname.
fn surnames_of(person: Party) -> List<Text> {
  claim result.has(names.read(person.name).surname)

  person.names().flat_map(written => {
    name = names.read(written)
    others = names.standalone_parts(written).filter(part => not name.given.has(part))
    [name.surname] + ([name.surname] + others).flat_map(halves)
  })
}

pub fn TypedName.includes(self, words: [Text]) -> Bool {
  claim result == has_run(@words, words)

  for start in 0..=@words.size - words.size {
    if @words[start..start + words.size] == words { return true }
  }

  false
}

// Whether anyone but this party has these words in a name.
pub fn is_in_other_name(words: [Text], party: Int, typed: [TypedName]) -> Bool {
  typed.any(name => name.party != party and name.includes(words))
}

// Lists every party's spellings. A person's surname is always among them.
pub fn of_all(parties: [Party]) -> List<Spelling> {
  claim every party in parties {
    if party.kind == :person {
      any spelling in result {
        spelling.party == party.id and has_surname(party, spelling.words)
      }
    }
  }

  var found = List<Spelling>()
  for party in parties {
    for (form, text) in texts_of(party) { found.push(spell(party, form, text)) }
    if party.kind == :person {
      found.push(spell(party, :surname, names.read(party.name).surname))
    }
  }

  found
}

fn spell(party: Party, form: Form, text: Str) -> Spelling {
  marks = Prose(text).words.map(word => "{word.mark()}")
  Spelling { party: party.id, form, text: squeeze(text), words: words_of(text), marks }
}

type Texts = List<(Form, Text)>

fn tagged(form: Form, texts: List<Text>) -> Texts { texts.map(text => (form, text)) }

fn texts_of(party: Party) -> Texts {
  own = match party.kind {
    :person => person_texts(names.read(party.name))
    :organization => organization_texts(party.name)
    :term => tagged(:full, [party.name])
  }

  own
    + tagged(:alias, party.aliases)
    + tagged(:short, stray_parts(party))
    + address_texts(party.address)
}

// These take in a former surname, and one that was mistaken for a suffix, as in "Anna Senior".
fn stray_parts(party: Party) -> List<Text> {
  if party.kind != :person { return [] }
  party.names().flat_map(names.standalone_parts).flat_map(halves)
}

fn person_texts(name: names.Name) -> Texts {
  surname = name.surname
  plural = plural_of(surname)
  first = name.given.first()
    else return tagged(:full, ["{surname} {name.suffix}".trim()])
      + tagged(:surname, halves(surname))
      + tagged(:family, [plural])

  middles = name.given[1..]
  given = name.given.join(" ")
  fronts: List<Text> = [given, first, "{first} {dotted(middles)}"] + middles

  tagged(:full, fronts.flat_map(front => [
    "{front} {surname} {name.suffix}".trim(),
    "{front} {surname}",
  ]))
    + tagged(
      :abbreviated,
      (initials_of([first]) + initials_of(name.given)).map(front => "{front} {surname}"),
    )
    + tagged(:initials, initials_of([first, surname]) + initials_of(name.given + halves(surname)))
    + tagged(:surname, halves(surname))
    + tagged(:given, [first, given].filter(is_spelled_out))
    + tagged(:middle, middles.filter(is_spelled_out))
    + tagged(:family, [plural])
}

fn plural_of(surname: Str) -> Text {
  if fold(surname).ends_with("s") { "{surname}es" } else { "{surname}s" }
}

// "Lloyd-Jones" may be cut to either half, and "van der Berg" to "Berg".
fn halves(surname: Str) -> List<Text> {
  unicode
    .split_where(surname, char => char is ' ' | '-' | '‑')
    .filter(half => is_spelled_out(half) and not vocabulary.is_particle(fold(half)))
    .map(half => "{half}")
}

fn is_spelled_out(name: Str) -> Bool { Prose(name).words.any(word => not word.is_letter()) }

fn dotted(parts: [Text]) -> Text {
  parts.map(part => "{unicode.upper(part.first_chars(1))}.").join("")
}

// As in "M.O." and "MO".
fn initials_of(parts: [Text]) -> List<Text> { [dotted(parts), dotted(parts).replace(".", "")] }

fn organization_texts(name: Str) -> Texts {
  prose = Prose(name)
  start = if prose.words.size > 1 and prose.is_one_of(0, ["the"]) { 1 } else { 0 }
  var texts = tagged(:full, [name, name.replace("&", "and"), name.replace(" and ", " & ")])
  for end in reverse start + 1..=prose.words.size {
    last = prose.words[end - 1]
    if not vocabulary.is_ordinary(last.folded) and not last.is_letter() {
      texts.push((:short, prose.at(prose.span(start, end))))
    }
  }

  main_words = prose.words[start..]
    .filter(word => word.is_capitalized() and not vocabulary.is_company_suffix(word.folded))
    .map(word => word.text)
  if main_words.size > 1 { texts + tagged(:initials, initials_of(main_words)) } else { texts }
}

// An address may lose its flat, its number or its town, but it keeps its street.
fn address_texts(address: Str) -> Texts {
  prose = Prose(address)
  words = prose.words
  street_type = words.find_where(word => vocabulary.is_street_type(word.folded))
  first_comma = words.find_where(word => word.gap.has(',')) else words.size
  street_end = if street_type is some(at) and at > 0 { at + 1 } else { first_comma }
  line_start = words[..street_end].find_last_where(word => word.gap.has(',')) else 0
  name_start =
    words[..street_end].find_last_where(word => word.is_number()).map(at => at + 1) else 0

  var texts: Texts = []
  for start in [0, line_start, name_start] {
    form = if start == name_start and start > 0 { Form.street } else { Form.address }
    for end in reverse street_end..=words.size {
      if end - start > 1 or (start == 0 and end > 0) {
        texts.push_unique((form, prose.at(prose.span(start, end))))
      }
    }
  }

  texts
}
