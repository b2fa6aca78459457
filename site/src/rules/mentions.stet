// Finds where the parties are mentioned, and who each mention could mean.
import ./doubts { Doubt }
import ./endings
import ./matches { Match }
import ./months
import ./parties { Party }
import ./prose { Prose, Span, Word, is_all_capitals }
import ./spellings { Form, Spelling, TypedName, has_in_name, has_run, has_surname, shares_surname }
import ./vocabulary

pub data Candidate { party: Int, form: Form }

// `words` are the name's own words, folded. `span` also takes in a possessive's ending.
pub data Mention {
  span: Span,
  words: List<Text>,
  titles: List<Text> = [],
  candidates: List<Candidate>,
  is_possessive: Bool,
  doubt: Doubt?,
}

pub fn Mention.could_be(self, party: Int) -> Bool {
  @candidates.any(candidate => candidate.party == party)
}

// Where its own words are, without any ending.
pub fn Mention.name_span(self, prose: Prose) -> Span {
  last = prose.words[prose.words_before(@span.start) + @words.size - 1]
  Span { ..@span, end: last.span.end }
}

pub fn Mention.is_address(self) -> Bool {
  @candidates.any(candidate => candidate.form is :address | :street)
}

// Whether everyone who has this mention's words for a surname, or anywhere in their name, is one of
// its candidates, along with each organization that shares it.
pub spec fn lists_every_bearer(mention: Mention, parties: [Party]) -> Bool {
  every party in parties {
    if has_surname(party, mention.words)
        or has_in_name(party, mention.words)
        or shares_surname(party, mention.words, parties) {
      mention.could_be(party.id)
    }
  }
}

// Whether a mention's words are the ones that the text has where the mention is.
pub spec fn has_own_words(mention: Mention, prose: Prose) -> Bool {
  any first, word in prose.words {
    word.span.start == mention.span.start and are_at(mention.words, prose, first)
  }
}

spec fn are_at(words: [Text], prose: Prose, first: Int) -> Bool {
  0 <= first < first + words.size <= prose.words.size and every i, word in words {
    word == vocabulary.unabbreviated(prose.words[first + i].folded)
  }
}

// No name is found in the spans that are `taken`, which are in order.
pub fn find(prose: Prose, parties: [Party], taken: [Span] = []) -> List<Mention> {
  claim every mention in result { lists_every_bearer(mention, parties) }
  claim every mention in result { has_own_words(mention, prose) }

  known = spellings.of_all(parties)
  shared = spellings.shared_with_firms(parties)
  typed = spellings.typed_names(parties) + shared
  matches = find_matches(prose, known, typed, taken)
  mixed = doubts.parties_with_mixed_titles(prose, matches, parties)
  var mentions = List<Mention>()
  for found in matches {
    extended = endings.extend(prose, found.first, found.end)
    (span, is_possessive) = if extended.0.is_clear_of(taken) {
      extended
    } else {
      (prose.span(found.first, found.end), false)
    }

    doubt = doubts.about(prose, found, parties, typed, mixed)
    var candidates = candidates_for(found.spelling.words, known, typed)
    prove every party in parties {
      if shares_surname(party, found.spelling.words, parties) {
        typed.has(TypedName { party: party.id, words: found.spelling.words })
          and has_run(found.spelling.words, found.spelling.words)
      }
    }

    // A whole name that's in doubt may mean anyone who has its surname.
    if doubt is not none and found.is_whole_name(parties) {
      candidates += candidates_for(found.surname(parties), known, typed)
        .filter(other => candidates.all(candidate => candidate.party != other.party))
        .map(other => {
          is_firm = shared.any(name => name.party == other.party)
          Candidate { ..other, form: if is_firm { :short } else { found.spelling.form } }
        })
    }

    prove every party in parties {
      if shares_surname(party, found.spelling.words, parties) {
        any candidate in candidates { candidate.party == party.id }
      }
    }

    prove every party in parties {
      if has_surname(party, found.spelling.words) or has_in_name(party, found.spelling.words) {
        any candidate in candidates { candidate.party == party.id }
      }
    }

    mentions.push(Mention {
      span,
      words: found.spelling.words,
      titles: doubts.titles_before(prose, found.first),
      candidates,
      is_possessive,
      doubt,
    })
  }

  mentions
}

// Whether a role or a label would give one of these parties away, as "Okafor's doctor" does.
pub fn has_name(text: Str, parties: [Party]) -> Bool { not find(Prose(text), parties).is_empty() }

// The candidates depend on the words alone, so that nothing in the context can rule one out.
fn candidates_for(words: [Text], known: [Spelling], typed: [TypedName]) -> List<Candidate> {
  claim every spelling in known {
    if spelling.words == words {
      any candidate in result { candidate.party == spelling.party }
    }
  }

  claim every name in typed {
    if has_run(name.words, words) {
      any candidate in result { candidate.party == name.party }
    }
  }

  var candidates = List<Candidate>()
  for spelling in known {
    if spelling.words == words and not candidates.any(other => other.party == spelling.party) {
      candidates.push(Candidate { party: spelling.party, form: spelling.form })
    }
  }

  // Which part of a name is its surname is a guess, as in "Anna Senior", so no part is ruled out.
  for name in typed {
    if name.includes(words) and not candidates.any(other => other.party == name.party) {
      candidates.push(Candidate { party: name.party, form: :short })
    }
  }

  candidates
}

// Goes from left to right, and takes the longest spelling that fits at each word.
fn find_matches(prose: Prose, known: [Spelling], typed: [TypedName], taken: [Span]) -> List<Match> {
  claim every found in result { are_at(found.spelling.words, prose, found.first) }

  by_first_word = known
    .filter(spelling => not spelling.words.is_empty())
    .sorted_by(spelling => -spelling.words.size)
    .group_by(spelling => spelling.words[0])

  var matches = List<Match>(), done = 0
  for first, word in prose.words {
    if first < done { continue }
    choices = by_first_word.get(vocabulary.unabbreviated(word.folded)) else continue
    spelling = choices.first_where(choice => {
      fits(prose, first, choice)
        and not may_open_with_month(prose, first, choice, typed)
        and prose.span(first, first + choice.words.size).is_clear_of(taken)
    }) else continue

    done = first + spelling.words.size
    matches.push(Match { first, end: done, spelling })
  }

  matches
}

fn fits(prose: Prose, first: Int, spelling: Spelling) -> Bool {
  require not spelling.words.is_empty()
  claim if result { are_at(spelling.words, prose, first) }

  end = first + spelling.words.size
  words = prose.words.slice(first, end) else return false
  for i, word in words {
    if vocabulary.unabbreviated(word.folded) != spelling.words[i] { return false }
    if i > 0 and not can_join(words[i - 1], word, spelling.marks[i], spelling.form) { return false }
  }

  if prose.is_possessive_ending(first) { return false }

  // The "O" of "O'Brien" doesn't end anyone's name.
  runs_on = prose.words.get(end) is some(next) and next.follows_apostrophe()
  if runs_on and prose.words[end - 1].is_letter() { return false }
  match spelling.form {
    :initials =>
      is_all_capitals(prose.at(prose.span(first, end))) and stands_alone(prose, first, end)
    :abbreviated => words.size > 1 and is_initial(prose, first)
    else => words.size > 1
      or not doubts.is_plain_word(words[0])
      or prose.follows_honorific_ignoring_line_break(first)
  }
}

// "In June Smith left" is taken a word at a time, if someone other than June is a Smith.
fn may_open_with_month(prose: Prose, first: Int, spelling: Spelling, typed: [TypedName]) -> Bool {
  spelling.words.size > 1
    and first > 0
    and months.is_month(prose, first)
    and vocabulary.introduces_month(prose.words[first - 1].folded)
    and spellings.is_in_other_name(spelling.words[1..], spelling.party, typed)
}

// A name may run onto the next line, and may keep or lose the punctuation that it was listed with.
fn can_join(before: Word, word: Word, listed_mark: Str, form: Form) -> Bool {
  if word.starts_paragraph() { return false }
  if word.mark() == listed_mark or word.gap is "-" | "'" | "’" { return true }

  has_own_stop = vocabulary.is_abbreviation(before.folded)
  match if has_own_stop { word.mark().trim_prefix(".") } else { word.mark() } {
    "" => true
    "," => form is :address | :street or vocabulary.may_follow_comma(word.folded)
    else => false
  }
}

// "A" and "I" are only initials if they have a full stop. The "D" of "Exhibit D. Okafor denies it"
// isn't one at all, and nor is the M of "10 A.M. Okafor left", or the MR of "MR OKAFOR".
fn is_initial(prose: Prose, at: Int) -> Bool {
  word = prose.words[at]
  is_heading =
    at > 0 and vocabulary.takes_letter(prose.words[at - 1].folded) and word.follows_space()
  ends_abbreviation = at > 0
    and word.gap == "."
    and (prose.words[at - 1].is_letter() or prose.is_one_of(at - 1, ["ph"]))
  is_shouted = not word.is_letter()
    and vocabulary.is_ordinary(word.folded)
    and is_all_capitals(prose.words[at + 1].text)
  if is_heading or ends_abbreviation or is_shouted or vocabulary.is_title(word.folded) {
    return false
  }

  has_stop = prose.words[at + 1].mark() == "."
  is_all_capitals(word.text) and (has_stop or word.text is not "A" | "I")
}

// Initials aren't the middle of "U.S.A.", or the end of "LS6 2QT".
fn stands_alone(prose: Prose, first: Int, end: Int) -> Bool {
  is_joined_before = first > 0 and prose.words[first].gap is "" | "."
  not is_joined_before and not (prose.words.get(end) is some(next) and next.gap is "" | ".")
}
