// The English that the page knows. Every function here takes a folded word.

fn set_of(words: Str) -> Set<Text> { Set.of(words.words().list().map(word => "{word}")) }

const titles = set_of("""
  mr mrs ms miss mx dr prof professor doctor sir dame madam rev reverend judge justice nurse
  officer sergeant sgt constable inspector detective captain attorney
  """)

const generations = set_of("jr sr junior senior ii iii iv")

const honors = set_of("esq kc qc md phd cbe obe mbe frcp frcs mrcgp mrcp rn")

const particles = set_of("van von der den de del della di da dos du la le el al bin ibn ten ter st")

const company_suffixes = set_of("ltd limited llc llp plc inc incorporated corp corporation co gmbh")

const kinds_of_body = set_of("""
  association bank clinic college company council group holdings hospital infirmary insurance
  partners school services society trust university
  """)

const street_types = set_of("""
  street road avenue lane drive row way close court crescent terrace place square gardens grove
  boulevard highway parade walk hill mews wharf quay park circle parkway
  """)

// These have a capital in legal writing, wherever they are, and say nothing of who is involved.
const terms_of_art = set_of("""
  i monday tuesday wednesday thursday friday saturday sunday claimant claimants defendant
  defendants plaintiff plaintiffs respondent applicant appellant petitioner witness court tribunal
  exhibit appendix schedule section act order part rule regulations counsel case summary claim
  background facts issues evidence liability damages conclusion opinion instructions v vs re
  """)

// These have a capital when they begin a sentence. Words that are also common names are left out.
const openers = set_of("""
  a about according accordingly additionally after afterwards again against all also although am
  among an and another any anyone apart are around as at based be because before being below
  between both but by can consequently could dear despite did do does during each earlier either
  even eventually every everyone except few finally first following for from further furthermore
  given had has have having he her here his how however if in indeed initially instead into is it
  its just last later many meanwhile medical more moreover most much must my neither never
  nevertheless next no nobody none nor not note nothing notwithstanding now of on once one only or
  other others otherwise our over overall perhaps please pm previously prior pursuant rather
  regarding second see several shall she shortly should similarly since so some someone still
  subsequently such that the their them then there thereafter therefore these they third this those
  though three four five six seven eight nine ten through throughout thus to today together two uk
  under unfortunately unless until upon us was we were what when where whereas whether which while
  who whose why with within without would yes yesterday yet you your yours
  aged asked attached born dated enclosed page paragraph sadly signed sincerely
  """)

// Names that are so often plain words that, in small letters, they're taken to be.
const everyday_names = set_of("""
  will may mark bill grant long young white black brown green hall junior senior
  """)

// Capitals that mean something of their own, whoever has them for initials.
const shorthand = set_of("""
  bp ceo cps ct cv dc di dna dob ds ecg ed ent er eu gp hr icu id iv llp mp mri nhs ot pa pc plc
  ppe rta tv usa vat
  """)

// After one of these, a capital letter is far likelier to begin a name than to end a sentence.
const introducers = set_of("against and by for from of or that to when with")

const parts_of_document = "clause paragraph para section rule article schedule version"

const clause_words = set_of(parts_of_document)

const numbered_things = set_of("{parts_of_document} ward bed bay room page item")

// After one of these, "June" may be the month.
const time_words = set_of("""
  after before by during early from in last late mid next of since that this till until
  """)

pub fn is_title(word: Str) -> Bool { titles.has(word) }

pub fn is_name_suffix(word: Str) -> Bool { generations.has(word) or is_honor(word) }

pub fn is_honor(word: Str) -> Bool { honors.has(word) }

// These are titles or suffixes, and are also what some people are called.
pub fn is_also_name(word: Str) -> Bool { word is "justice" | "junior" | "senior" }

pub fn is_particle(word: Str) -> Bool { particles.has(word) }

// Whether a surname with this before it is another surname, as de Souza is beside Souza.
pub fn sets_surname_apart(word: Str, has_hyphen: Bool) -> Bool {
  word is "de" | "da" | "di" | "du" | "van" | "von" | "bin" or (has_hyphen and word is "al" | "el")
}

pub fn is_company_suffix(word: Str) -> Bool { company_suffixes.has(word) }

// As in "Acme, Inc." and "John Smith, Jr."
pub fn may_follow_comma(word: Str) -> Bool { is_company_suffix(word) or is_name_suffix(word) }

pub fn is_organization_word(word: Str) -> Bool {
  is_company_suffix(word) or kinds_of_body.has(word)
}

pub fn is_street_type(word: Str) -> Bool { street_types.has(unabbreviated(word)) }

pub fn is_harmless(word: Str) -> Bool { is_title(word) or terms_of_art.has(word) }

pub fn is_ordinary(word: Str) -> Bool { is_harmless(word) or openers.has(word) }

// Whether these initials spell a word, or an abbreviation such as "GP".
pub fn means_something(initials: Str) -> Bool { is_ordinary(initials) or shorthand.has(initials) }

pub fn introduces_name(word: Str) -> Bool { is_title(word) or introducers.has(word) }

pub fn introduces_month(word: Str) -> Bool { time_words.has(word) }

pub fn is_ordinal_ending(word: Str) -> Bool { word is "st" | "nd" | "rd" | "th" }

// As in "9 and 12 March".
pub fn joins_days(word: Str) -> Bool { word is "and" | "to" | "or" | "till" | "until" | "through" }

// Whether 4.2.11 after this word is its number, and not a date.
pub fn names_clause(word: Str) -> Bool { clause_words.has(word.trim_suffix("s")) }

// Whether 7 after this word is its number, and not the first of several days.
pub fn takes_number(word: Str) -> Bool { numbered_things.has(word.trim_suffix("s")) }

pub fn is_everyday_name(word: Str) -> Bool { everyday_names.has(word) }

// These may have a capital, and still not be the April or the Will who is a party.
pub fn is_month_or_verb(word: Str) -> Bool {
  word is "march" | "april" | "may" | "june" | "august" | "will"
}

pub fn takes_letter(word: Str) -> Bool {
  word is "exhibit" | "appendix" | "annex" | "schedule" | "section" | "part" | "plan" | "ward"
    | "bay" | "flat" | "room" | "block" | "grade" | "type" | "vitamin" | "hepatitis"
}

// Whether a full stop after this word may be part of it.
pub fn is_abbreviation(word: Str) -> Bool {
  word.char_count() == 1
    or word is "mr" | "mrs" | "ms" | "mx" | "prof" | "rev" | "sgt" | "jr" | "sr"
    or unabbreviated(word) != word
}

pub table unabbreviated(word: Str) -> Str {
  "st"   => "street"
  "rd"   => "road"
  "ave"  => "avenue"
  "ln"   => "lane"
  "dr"   => "drive"
  "blvd" => "boulevard"
  "sq"   => "square"
  "ltd"  => "limited"
  "inc"  => "incorporated"
  "corp" => "corporation"
  "co"   => "company"
  else   => word
}
