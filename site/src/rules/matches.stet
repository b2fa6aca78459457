// A place where the text has one of a party's spellings, before anything is decided about it.
import ./names
import ./parties { Party }
import ./spellings { Spelling }

// The words from `first` up to `end` are someone's name.
pub data Match { first: Int, end: Int, spelling: Spelling }

pub fn Match.party(self, parties: [Party]) -> read Party {
  parties.first_where(party => party.id == @spelling.party) else panic("a spelling has no party")
}

// Whether this is a person's surname, along with their first name or initials if they have any.
pub fn Match.is_whole_name(self, parties: [Party]) -> Bool {
  @spelling.form is :full | :abbreviated and @party(parties).kind == :person
}

// The words of the surname that its party has.
pub fn Match.surname(self, parties: [Party]) -> List<Text> {
  spellings.words_of(names.read(@party(parties).name).surname)
}
