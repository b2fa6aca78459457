// Draws the parties as well as the document, so that a test knows who each name means without
// asking the page.
import unicode
import ./helpers { outside_brackets, stand_ins_in }
import ./matter { Matter }
import ./parties { Party }
import ./review
import ./setup { copy_of, matter_of, reviewed }

// Their roles are Party1, Party2 and so on.
fn matter_with_people(document: Str, names: List<Text>) -> Matter {
  people = List.filled_by(names.size, i => Party { id: 0, name: names[i], role: "Party{i + 1}" })
  matter_of(document, parties: people)
}

// What's written for each name, with "[Who?]" where it's asked about.
fn shown(document: Str, names: List<Text>) -> List<Text> {
  review.of(matter_with_people(document, names)).items
    .map(item => if item.is_open() { "[Who?]" } else { item.stand_in else item.text })
}

test "a shared surname is asked about, however the second person was listed" {
  for other in ["Smith Jr., John", "J.Smith", "Mrs Lloyd-Smith", "Jo Lloyd‑Smith"] {
    expect shown("Smith left.", ["Anna Smith", other]) == ["[Who?]"]
    expect shown("Smith left.", [other]) == ["[Party1 surname]"]
  }

  expect shown("the Smiths", ["Anna Smith", "Mr Smith"]) == ["[Who?]"]
}

test "a surname that the page took for something else is still asked about" {
  var matter = matter_with_people("Senior left.", ["Mr Senior", "Anna Senior"])
  [item] = review.of(matter).items else panic("there should be one name")
  expect item.is_open()
  matter.answer(item.span, :means([2]))
  expect copy_of(matter) == "[Party2 short name] left."
}

test "a surname that's in another party's former name is asked about" {
  var matter = matter_with_people("Mrs Smith and John Smith", ["John Smith"])
  matter.put_party(Party { id: 0, name: "Anna Ito", role: "Wife", aliases: ["Anna Smith"] })
  expect review.of(matter).items.map(item => item.is_open()) == [true, false]
}

test "the S of a possessive isn't anyone's initial" {
  expect shown("OKAFOR'S REYES", ["Margaret Okafor", "Sam Reyes"])
    == ["[PARTY1 SURNAME'S]", "[Who?]"]
  expect shown("THE WIFE'S REYES COUSIN", ["Ana Reyes", "Sam Reyes"]) == ["[Who?]"]
}

test "the words A and I don't settle a shared surname, unless a full stop makes them initials" {
  itos: List<Text> = ["Anna Ito", "Ivo Ito"]
  expect shown("A Ito cousin came. Was I Ito?", itos) == ["[Who?]", "[Who?]"]
  expect shown("By A. Ito and I. Ito", itos)
    == ["[Party1 initial and surname]", "[Party2 initial and surname]"]
}

const okafors: List<Text> = ["Margaret Rose Okafor", "Daniel Robert Okafor"]

test "a title, or a letter that ends the words before, doesn't settle a shared surname" {
  document = each(
    "STATEMENT OF MR OKAFOR",
    "At 10 A.M. Okafor left.",
    "She took vitamin D. Okafor agreed.",
    "See Exhibits C and D. Okafor denies it.",
    "C. The alarm failed.\nD. Okafor denies it.",
  )
  expect shown(document, okafors) == ["[Who?]"]
}

test "a month doesn't settle a shared surname, though it's one party's first name" {
  smiths: List<Text> = ["June Smith", "John Smith"]
  expect shown("On 9 June Smith left.", smiths) == ["[16 April]", "[Who?]"]
  expect shown("In June Smith left.", smiths) == ["[Who?]", "[Who?]"]
  expect shown("Then June Smith left.", smiths) == ["[Party1]"]
}

test "someone whose name has a party's whole name in it isn't taken for that party" {
  document =
    each("John Daniel Okafor came.", "Daniel Okafor-Smith came.", "Daniel Okafor Ltd paid.")
  expect shown(document, okafors) == ["[Who?]"]
  expect shown("Mr Daniel Okafor and Mrs Daniel Okafor", okafors) == ["[Party2]", "[Who?]"]
}

test "a GP isn't taken for the party who has those initials" {
  expect shown("Her GP ordered a CT scan.", ["George Patel", "Carol Thomas"])
    == ["[Who?]", "[Who?]"]
}

// The words of the document that stay in the copy with no question asked.
fn unhidden(document: Str, party: Party) -> Text {
  var left = "", done = 0
  for item in reviewed(document, parties: [party]).items {
    left.add(document[done..item.span.start])
    done = item.span.end
  }

  left + document[done..]
}

fn person(name: Str, aliases: List<Text> = []) -> Party {
  Party { id: 0, name, role: "Wife", aliases }
}

test "a former surname is hidden, and so is a name that's also a suffix, a title or a word" {
  expect unhidden("Mrs Smith left.", person("Anna Ito", aliases: ["Anna Smith"])) == "Mrs  left."
  expect unhidden("Ms Senior left.", person("Anna Senior")) == "Ms  left."
  expect unhidden("Justice Ito fell. Justice left.", person("Justice Ito")) == " fell.  left."
  expect unhidden("seen by mr brown", person("Tom Brown")) == "seen by mr "
}

test "the other words in a nickname or a note aren't hidden by themselves" {
  party = person("Anna Ito (Claimant)", aliases: ["The Boss", "Ito Ltd"])
  expect unhidden("The Claimant had limited means.", party) == "The Claimant had limited means."
}

test "a note after a listed name isn't taken for the surname" {
  listed = each("Anna Ito (deceased)", "Anna Ito OBE", "Anna Ito, FRCS", "Anna Ito (née Bell)")
  expect shown("Anna Ito, the deceased, is Ms Ito or A. Ito.", [listed])
    == ["[Party1]", "[Party1 surname]", "[Party1 initial and surname]"]
}

table Given | words: Str {
  anna      | "Anna"
  sam       | "Sam"
  james     | "James"
  emile     | "Émile"
}

// `cut` is what the surname may be shortened to.
table Surname  | words: Str     | cut: Str | plural: Str {
  ito          | "Ito"          | "Ito"    | "Itos"
  jones        | "Jones"        | "Jones"  | "Joneses"
  lloyd_jones  | "Lloyd-Jones"  | "Jones"  | "Lloyd-Joneses"
  berg         | "Berg"         | "Berg"   | "Bergs"
  van_der_berg | "van der Berg" | "Berg"   | "van der Bergs"
  o_neil       | "O'Neil"       | "O'Neil" | "O'Neils"
  james        | "James"        | "James"  | "Jameses"
  muller       | "Müller"       | "Muller" | "Müllers"
  le           | "Le"           | "Le"     | "Les"
}

// The ways in which a paralegal might type a name into the list.
type Listing =
  | plain
  | titled
  | with_middle
  | with_suffix
  | reversed
  | reversed_in_capitals
  | suffix_before_comma
  | suffix_after_comma
  | title_only
  | initial_only
  | with_note
  | with_honor
  | honor_after_comma

data Person { given: Given, surname: Surname, listing: Listing }

fn Person.listed(self) -> Text {
  (given, surname) = (@given.words, @surname.words)
  match @listing {
    :plain => "{given} {surname}"
    :titled => "Prof. {given} {surname}"
    :with_middle => "{given} Quinn {surname}"
    :with_suffix => "{given} {surname}, Jr."
    :reversed => "{surname}, {given}"
    :reversed_in_capitals => "{unicode.upper(surname)}, {given}"
    :suffix_before_comma => "{surname} Jr., {given}"
    :suffix_after_comma => "{surname}, {given}, PhD"
    :with_note => "{given} {surname} (a minor)"
    :with_honor => "{given} {surname} OBE"
    :honor_after_comma => "{given} {surname}, FRCS"
    :title_only => "Dr {surname}"
    :initial_only => "{given.first_chars(1)}.{surname}"
  }
}

type Usage = surname | cut | capitals | possessive | family | full | given | abbreviated

// A given name that wasn't listed can't be found, so the surname is written in its place.
fn Person.written(self, usage: Usage) -> Text {
  (given, surname) = (@given.words, @surname.words)
  match usage {
    :surname => surname
    :cut => @surname.cut
    :capitals => unicode.upper(surname)
    :possessive => "{surname}’s"
    :family => @surname.plural
    _ if @listing is :title_only | :initial_only => surname
    :full => "{given} {surname}"
    :given => given
    :abbreviated => "{given.first_chars(1)}. {surname}"
  }
}

// Whether these two could both be meant by the first one's surname, as it's written here.
fn is_shared(person: Person, usage: Usage, other: Person) -> Bool {
  match usage {
    :surname | :capitals | :possessive | :family => other.surname == person.surname
    :cut => other.surname.cut == person.surname.cut
    else => false
  }
}

// Whether nothing in one's name could be taken for part of the other's.
fn are_strangers(a: Person, b: Person) -> Bool {
  [a.given.words, a.surname.cut].all(word => word != b.given.words and word != b.surname.cut)
}

table Sequel | words: Str {
  comma      | ", and "
  verb       | " wrote to "
  sentence   | " agreed. Later "
  paragraph  | ".\n\n"
  quoted     | " (“the driver”) saw "
}

type People = List<Person> where 1 <= it.size <= 4

fn expect_disguised(people: [Person], uses: [(Int, Usage, Sequel)]) {
  document = uses.map(((who, usage, sequel)) => people[who].written(usage) + sequel.words).join("")
  var matter = matter_with_people(document, people.map(person => person.listed()))
  items = review.of(matter).items
  expect items.map(item => item.text) == uses.map(((who, usage, _)) => people[who].written(usage))

  for i, (who, usage, _) in uses {
    others = people[..who] + people[who + 1..]
    if others.any(other => is_shared(people[who], usage, other)) { expect items[i].is_open() }
    if others.all(other => are_strangers(people[who], other)) { expect not items[i].is_open() }
    if items[i].is_open() { matter.answer(items[i].span, :means([who + 1])) }
  }

  // Every name is gone, and what's in its place is that person's role and nobody else's.
  copy_text = copy_of(matter) else panic("a question is open")
  expect outside_brackets(copy_text) == uses.map(((_, _, sequel)) => "{sequel.words}").join("")
  expect stand_ins_in(copy_text).map(label => label.first_bytes(6).lower_ascii())
    == uses.map(((who, _, _)) => "party{who + 1}")
}

test "with any parties, each name goes to its own person, and a shared one is asked about" (
  people: People,
  uses: List<(u8, Usage, Sequel)>,
) {
  expect_disguised(
    people,
    uses.map(((pick, usage, sequel)) => (Int(pick) % people.size, usage, sequel)),
  )
}

test "each surname is found and shared, in each way of listing it" {
  (surname, listing) =
    (Surname.all[each(0..Surname.all.size)], Listing.all[each(0..Listing.all.size)])
  person = Person { given: :sam, surname, listing }
  uses = Usage.all.map(usage => (0, usage, Sequel.comma))
  expect_disguised([person], uses)
  expect_disguised([person, Person { given: :anna, surname, listing: :plain }], uses)
}

// A letter that belongs to the words before it. The surname that comes next stands alone.
table Lettered | front: Str            | back: Str {
  listed_noun  | "She took vitamin "   | ". "
  any_noun     | "It came from bin "   | ". "
  no_stop      | "In bin "             | " "
  verb         | "The box was marked " | ". "
  pair         | "See plans X and "    | ". "
  series       | "See plans X, "       | ". "
  number       | "She was in seat 4"   | ". "
  hyphen       | "It was anti-"        | ". "
  colon        | "Blood group: "       | ". "
  dotted       | "It was 10 P."        | ". "
  degree       | "She has a Ph."       | ". "
  list_item    | "The facts\n"         | ". "
  opening      | ""                    | ". "
}

// Whatever the namesake is called, the surname has to be asked about, and may be given to Zed.
fn expect_asked(lead_in: Str, namesake: Str) {
  surname = if lead_in == lead_in.upper_ascii() { "ITO" } else { "Ito" }
  for names in [["{namesake} Ito", "Zed Ito"], ["Zed Ito", "{namesake} Ito"]] {
    var matter = matter_with_people(lead_in + surname, names.list())
    zed = if names[0] == "Zed Ito" { 1 } else { 2 }
    item = review.of(matter).items.last() else panic("the surname wasn't found")
    expect (lead_in, item.is_open()) == (lead_in, true)
    matter.answer(item.span, :means([zed]))
    expect review.of(matter).items.last()?.answer == some(:means([zed]))
  }
}

test "no letter in the prose settles a shared surname by being someone's initial" (
  lettered: Lettered,
  given: Given,
) {
  expect_asked("{lettered.front}{given.words.first_chars(1)}{lettered.back}", given.words)
}

test "no word in the prose settles a shared surname by spelling someone's initials" {
  word = each("MR", "MRS", "MS", "DR", "PC", "GP", "AS", "TO", "IF", "BUT")
  namesake = word.char_list().map(initial => "{initial}ay").join(" ")
  for front in ["", "SEEN BY ", "He told "] {
    for back in [" ", ". "] { expect_asked("{front}{word}{back}", namesake) }
  }
}

test "no month in the prose settles a shared surname by being someone's first name" {
  month = each("April", "May", "June", "August")
  for front in ["On 9 ", "On 9th ", "On the ninth of ", "In ", "By ", "Last ", "In mid-"] {
    expect_asked("{front}{month} ", month)
  }
}

test "an initial that can only be one settles a shared surname" (given: Given) {
  initial = given.words.first_chars(1)
  for front in ["Mr ", "Dr. ", "signed by ", "She left. ", "her son, ", "her son ("] {
    expect shown("{front}{initial}. Ito", ["{given.words} Ito", "Zed Ito"])
      == ["[Party1 initial and surname]"]
  }
}

// What makes a party's name into someone else's.
table Namesake  | front: Str    | back: Str {
  other_first   | "Yuki "       | ""
  other_initial | "Y. "         | ""
  barrel_before | "Mori-"       | ""
  barrel_after  | ""            | "-Mori"
  company       | ""            | " Holdings"
  firm          | ""            | " & Mori"
  wife          | "Mr and Mrs " | ""
}

test "however a party is written, a namesake that's built on it is asked about" (
  person: Person,
  usage: Usage,
  namesake: Namesake,
) {
  if usage == :family { return }
  document = "Then {namesake.front}{person.written(usage)}{namesake.back} came."
  if usage == :possessive and not namesake.back.is_empty() { return }
  expect (document, shown(document, [person.listed()]).all(text => text == "[Who?]"))
    == (document, true)
}

test "a date, a title or another party beside a whole name doesn't make it someone else's" {
  front = each("On 9 March ", "On Monday ", "Mrs ", "Mr Okafor and Mrs ", "Daniel Okafor\t")
  expect shown("{front}Margaret Okafor came.", okafors).last() == "[Party1]"
  expect shown("{front}Margaret Okafor MD FRCS came.", okafors).last() == "[Party1]"
}

test "no common abbreviation is taken for a party's initials" {
  word = each("GP", "CT", "MRI", "NHS", "PC", "HR", "DOB", "UK", "AM")
  name = word.char_list().map(initial => "{initial}ay").join(" ")
  expect shown("It has {word} here.", [name]) == ["[Who?]"]
}

// Each could be taken for something other than a name.
table Awkward | words: Str {
  usual       | "Mori"
  suffix      | "Senior"
  title       | "Justice"
  color       | "Brown"
  heading     | "Page"
  month       | "May"
}

// Where a name may be typed in the form.
type Place = first | double_first | middle | last | titled_last | note | former | nickname

test "every part of a name that was typed is hidden, wherever it was typed" (
  awkward: Awkward,
  place: Place,
) {
  name = awkward.words
  party = match place {
    :first => person("{name} Ito")
    :double_first => person("Anna-{name} Ito")
    :middle => person("Anna {name} Ito")
    :last => person("Anna {name}")
    :titled_last => person("Ms Anna {name}")
    :note => person("Anna Ito (née {name})")
    :former => person("Anna Ito", aliases: ["Anna {name}"])
    :nickname => person("Anna Ito", aliases: ["{name}"])
  }

  for written in [name, name.upper_ascii(), name.lower_ascii()] {
    expect unhidden("seen by Ms {written} today", party) == "seen by Ms  today"
  }

  expect unhidden("Then {name} left.", party) == "Then  left."
}

// The people, and then a firm whose role is Firm.
fn matter_with_firm(
  document: Str,
  people: List<Text>,
  name: Str,
  aliases: List<Text> = [],
) -> Matter {
  var matter = matter_with_people(document, people)
  matter.put_party(Party { id: 0, name, role: "Firm", kind: :organization, aliases })
  matter
}

// The words of each name that's asked about, and the parties that are offered for it.
fn questions(matter: Matter) -> List<(Text, List<Int>)> {
  review.of(matter).items.filter(item => item.is_open()).filter_map(item => {
    mention = try item.mention()
    (item.text, mention.candidates.map(candidate => candidate.party).sorted())
  })
}

// The copy, once every question has been answered with this party.
fn sent_as(take matter: Matter, party: Int) -> Text {
  for item in review.of(matter).items {
    if item.is_open() { matter.answer(item.span, :means([party])) }
  }

  copy_of(matter) else panic("a question is open")
}

test "a surname that's in a family firm's name is asked about" {
  document = "Okafor was fined, and Daniel Okafor left J Okafor & Sons Ltd."
  matter = matter_with_firm(document, ["Daniel Okafor"], "J Okafor & Sons Ltd")
  expect questions(matter) == [("Okafor", [1, 2])] and review.of(matter).outgoing() is none
  expect sent_as(matter, 2) == "[Firm short name] was fined, and [Party1] left [Firm]."
}

test "a surname that's second in a firm's name is asked about, and the longer names aren't" {
  document = "Baker Jones LLP acted for Anna Jones. Jones wrote, and Baker Jones replied."
  matter = matter_with_firm(document, ["Anna Jones"], "Baker Jones LLP")
  expect questions(matter) == [("Jones", [1, 2])]
  expect sent_as(matter, 1)
    == "[Firm] acted for [Party1]. [Party1 surname] wrote, and [Firm short name] replied."
}

// Where a surname may come in a firm's name.
table Signboard | front: Str        | back: Str {
  after_initial | "Z "              | " & Sons Ltd"
  last_partner  | "Baker "          | " LLP"
  in_the_middle | "Baker, "         | " and Mori"
  hyphenated    | "Baker-"          | " Holdings"
  possessive    | "Old "            | "'s Bakery"
  at_the_end    | "The Friends of " | ""
}

test "wherever a firm has a person's surname, each way of writing it may be given to either" (
  person: Person,
  board: Signboard,
  is_trading_name: Bool,
) {
  name = "{board.front}{person.surname.words}{board.back}"
  listed: Text = if is_trading_name { "Acme Ltd" } else { name }
  aliases: List<Text> = if is_trading_name { [name] } else { [] }
  for usage in [Usage.surname, :cut, :capitals, :possessive, :family] {
    written = person.written(usage)
    matter = matter_with_firm("Then {written} left.", [person.listed()], listed, aliases: aliases)
    expect questions(matter) == [(written, [1, 2])]
    expect stand_ins_in(sent_as(matter, 1))[0].lower_ascii().starts_with("party1")
    expect stand_ins_in(sent_as(matter, 2))[0].lower_ascii().trim_suffix("'s") == "firm short name"
  }
}

test "a firm shares half of a surname, a former one, and one that looks like a suffix" {
  party = each(
    person("Anna Lloyd-Senior"),
    person("Anna Ito", aliases: ["Anna Senior"]),
    person("Anna Ito (née Senior)"),
    person("Anna Senior"),
  )
  var matter = matter_with_firm("Then Senior left.", [], "Baker Senior LLP")
  matter.put_party(party)
  expect questions(matter) == [("Senior", [1, 2])]
}

test "a firm that has a surname's plural shares that" {
  matter = matter_with_firm("The Itos sued Ito.", ["Anna Ito"], "Baker & Itos Ltd")
  expect questions(matter) == [("Itos", [1, 2])]
}

test "no letter or month in the prose settles a surname that a firm shares" {
  for lead_in in Lettered.all.map(it => "{it.front}J{it.back}") + ["In June ", "On 9 June "] {
    matter = matter_with_firm("{lead_in}Ito left.", ["June Ito"], "Baker Ito LLP")
    item = review.of(matter).items.last() else panic("the surname wasn't found")
    expect (lead_in, questions(matter).last()) == (lead_in, some((item.text, [1, 2])))
    var answered = copy matter
    answered.answer(item.span, :means([2]))
    expect review.of(answered).items.last()?.stand_in == "[Firm short name]"
  }
}

test "a firm that shares a surname leaves the other names as they were" {
  var matter = matter_with_firm(
    "Anna Ito, Anna, Mr Ken Ito, Mrs Ken Ito and the deed by A. Ito. Baker left.",
    ["Anna Ito"],
    "St Anna Baker Ito LLP",
  )
  matter.put_party(Party { id: 0, name: "Baker Ltd", role: "Shop", kind: :organization })
  matter.put_party(Party { id: 0, name: "Ken Ito", role: "Son" })
  expect questions(matter).map(((text, _)) => text) == ["Ken Ito"]
}

test "a title still shows a namesake, though a firm has the surname" {
  matter = matter_with_firm("Mr Ito met Mrs Ken Ito.", ["Ken Ito"], "Baker Ito LLP")
  expect questions(matter).map(((text, _)) => text) == ["Ito", "Ken Ito"]
}

test "a surname after someone else's initial, a particle or a wrapped name is asked about" {
  for (document, name, expected) in [
    ("Dr A. Patel saw her.", "Priya Patel", "[Who?]"),
    ("Dr I. Patel saw her.", "Priya Patel", "[Who?]"),
    ("Dr V. Patel saw her.", "Priya Patel", "[Who?]"),
    ("Ms P. Patel fell.", "Priya Patel", "[Party1 initial and surname]"),
    ("Ms Patel fell.", "Priya Patel", "[Party1 surname]"),
    ("Dr de Souza saw her.", "Maria Souza", "[Who?]"),
    ("Dr al-Rashid saw her.", "Sara Rashid", "[Who?]"),
    ("Ms de Souza came.", "Maria de Souza", "[Party1 surname]"),
    ("She was seen by John\nSmith at noon.", "Anna Smith", "[Who?]"),
    ("She was seen by John\n\nSmith went home.", "Anna Smith", "[Party1 surname]"),
  ] {
    expect (document, shown(document, [name]).join(" ")) == (document, expected)
  }
}

// Whether the last name in the document is asked about.
fn is_asked(document: Str, party: Party) -> Bool {
  reviewed(document, parties: [party]).items.last() is some(item) and item.is_open()
}

const surname_usages = [Usage.surname, :cut, :capitals, :possessive]

test "a surname is asked about after any initial but the party's own" (named: Person, pick: u8) {
  if named.listing is :title_only | :with_middle or named.given.words == named.surname.cut {
    return
  }

  surname = named.written(surname_usages[Int(pick) % surname_usages.size])
  for letter in "ABCDFGHIJKLMNOPQRSTUVWXYZØ".char_list() {
    is_own = named.given.words.starts_with("{letter}")

    // A role that's a letter doesn't make that letter a title.
    party = Party { id: 0, name: named.listed(), role: "V" }
    for gap in [" ", "", "  ", "\r\n"] {
      document = "Dr {letter}.{gap}{surname} came."
      if not is_own or surname == named.surname.words {
        expect (document, is_asked(document, party)) == (document, not is_own)
      }
    }
  }
}

test "an initial or a particle is noticed before any name that may be a surname" {
  party = person("Ruth James Ito", aliases: ["Ruth Wood", "Smith"])
  for name in ["James", "Wood", "Smith", "Itos", "R. Ito"] {
    for front in ["Dr A. ", "Dr de "] { expect is_asked("{front}{name} came.", party) }
  }

  expect not is_asked("Ms R. Smith came.", party)
  expect not is_asked("Ms A. Wood came.", person("Anna Ito", aliases: ["Anna Wood"]))
  expect is_asked("Dr\nJames came.", party) and is_asked("seen by mr\nbrown", person("Tom Brown"))
}

const particles: List<Text> = ["de ", "da ", "di ", "du ", "van ", "von ", "bin ", "al-", "el-"]

test "a surname is asked about after any particle that isn't in the party's name" {
  (own, other) = (each(0..=particles.size), each(0..particles.size))
  name = "Sara {particles.get(own) else ""}Rashid"
  for front in [particles[other], particles[other].upper_ascii(), "{particles[other].trim()}\n"] {
    document = "Dr {front}Rashid came."
    if own != other or not front.ends_with("-\n") {
      expect (document, is_asked(document, person(name))) == (document, own != other)
    }
  }

  expect is_asked("Dr van der Rashid came.", person(name)) == (name != "Sara van Rashid")
}

// What may come before a surname, and what joins the two on one line.
const lead_ins: List<(Text, Text)> = [
  ("John", " "), ("JOHN", " "), ("John.", " "), ("John,", " "), ("Mori-", ""), ("Mori &", " "),
  ("Mr", " "), ("Dr.", " "), ("Mr and Mrs", " "), ("Y.", " "), ("Y", " "), ("A", " "), ("I.", " "),
  ("Exhibit A.", " "), ("Exhibit S.", " "), ("de", " "), ("Then", " "), ("met", " "), ("Wife", " "),
  ("June", " "), ("Sam", " "), ("9", " "),
]

test "a line break before a surname changes no question, and a blank line ends the name" (
  named: Person,
  pick: u8,
) {
  party = person(named.listed())
  surname = named.written(surname_usages[Int(pick) % surname_usages.size])
  for (front, joint) in lead_ins {
    on_one_line = is_asked("Seen by {front}{joint}{surname}", party)
    for line_end in ["\n", " \r\n  "] {
      document = "Seen by {front}{line_end}{surname}"
      expect (document, is_asked(document, party)) == (document, on_one_line)
    }

    if front != "Mr and Mrs" { expect not is_asked("Seen by {front}\n\n{surname}", party) }
  }
}

test "a heading, a list's letter or a bullet above or before a party's name raises no question" {
  document = each(
    "Medical History\nAnna Ito fell.",
    "Medical History\nAnna fell.",
    "A. Anna Ito fell.",
    "Seen by John\n- Ito fell.",
    "See Mori et al Ito",
    "Mori v. Ito",
  )
  expect not is_asked(document, person("Anna Ito"))
}
