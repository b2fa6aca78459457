// Finds what may be a party's name, or part of one, that no spelling of it has taken.
import ./parties { Party }
import ./prose { Prose }
import ./spellings

// The folded words in the names of each party that has several, both as typed and spelled out.
pub fn words_of_each(parties: [Party]) -> List<List<Text>> {
  parties.filter_map(party => {
    typed = ([party.name] + party.aliases).join(" ").replace("&", " and ")
    var words = Prose(typed).words.map(word => word.folded)
    if words.size < 2 { return none }
    for word in spellings.words_of(typed) { words.push_unique(word) }
    words
  })
}

// Whether a folded word is two or more of these, as "margaretokafor" is.
pub fn is_run_together(word: [u8], parts: [Text]) -> Bool {
  if not parts.any(part => part.size < word.size and word.starts_with(part)) { return false }

  // Which lengths of the word's front are made of parts.
  var is_made = List.filled(word.size + 1, false)
  is_made[0] = true
  for at in 0..word.size {
    if not is_made[at] { continue }
    for part in parts {
      if part.size < word.size and word[at..].starts_with(part) { is_made[at + part.size] = true }
    }
  }

  is_made[word.size]
}
