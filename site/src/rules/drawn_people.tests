// Draws the parties as well as the document, so that a test knows who each name means without
// asking the page.
import unicode
import ./helpers { outside_brackets, stand_ins_in }
import ./matter { Matter }
import ./parties { Party }
import ./review
import ./setup { copy_of, matter_of, reviewed }

// Their roles are Party1, Party2 and so on.
pub fn matter_with_people(document: Str, names: List<Text>) -> Matter {
  people = List.filled_by(names.size, i => Party { id: 0, name: names[i], role: "Party{i + 1}" })
  matter_of(document, parties: people)
}

// What's written for each name, with "[Who?]" where it's asked about.
pub fn shown(document: Str, names: List<Text>) -> List<Text> {
  review.of(matter_with_people(document, names)).items
    .map(item => if item.is_open() { "[Who?]" } else { item.stand_in else item.text })
}

pub fn person(name: Str, aliases: List<Text> = []) -> Party {
  Party { id: 0, name, role: "Wife", aliases }
}

pub const okafors: List<Text> = ["Margaret Rose Okafor", "Daniel Robert Okafor"]

pub table Given | words: Str {
  anna          | "Anna"
  sam           | "Sam"
  james         | "James"
  emile         | "Émile"
}

// `cut` is what the surname may be shortened to.
pub table Surname | words: Str     | cut: Str | plural: Str {
  ito             | "Ito"          | "Ito"    | "Itos"
  jones           | "Jones"        | "Jones"  | "Joneses"
  lloyd_jones     | "Lloyd-Jones"  | "Jones"  | "Lloyd-Joneses"
  berg            | "Berg"         | "Berg"   | "Bergs"
  van_der_berg    | "van der Berg" | "Berg"   | "van der Bergs"
  o_neil          | "O'Neil"       | "O'Neil" | "O'Neils"
  james           | "James"        | "James"  | "Jameses"
  muller          | "Müller"       | "Muller" | "Müllers"
  le              | "Le"           | "Le"     | "Les"
}

// The ways in which a paralegal might type a name into the list.
pub type Listing =
  | plain
  | titled
  | with_middle
  | with_suffix
  | reversed
  | reversed_in_capitals
  | suffix_before_comma
  | suffix_after_comma
  | title_only
  | initial_only
  | with_note
  | with_honor
  | honor_after_comma

pub data Person { given: Given, surname: Surname, listing: Listing }

pub fn Person.listed(self) -> Text {
  (given, surname) = (@given.words, @surname.words)
  match @listing {
    :plain => "{given} {surname}"
    :titled => "Prof. {given} {surname}"
    :with_middle => "{given} Quinn {surname}"
    :with_suffix => "{given} {surname}, Jr."
    :reversed => "{surname}, {given}"
    :reversed_in_capitals => "{unicode.upper(surname)}, {given}"
    :suffix_before_comma => "{surname} Jr., {given}"
    :suffix_after_comma => "{surname}, {given}, PhD"
    :with_note => "{given} {surname} (a minor)"
    :with_honor => "{given} {surname} OBE"
    :honor_after_comma => "{given} {surname}, FRCS"
    :title_only => "Dr {surname}"
    :initial_only => "{given.first_chars(1)}.{surname}"
  }
}

pub type Usage = surname | cut | capitals | possessive | family | full | given | abbreviated

// A given name that wasn't listed can't be found, so the surname is written in its place.
pub fn Person.written(self, usage: Usage) -> Text {
  (given, surname) = (@given.words, @surname.words)
  match usage {
    :surname => surname
    :cut => @surname.cut
    :capitals => unicode.upper(surname)
    :possessive => "{surname}’s"
    :family => @surname.plural
    _ if @listing is :title_only | :initial_only => surname
    :full => "{given} {surname}"
    :given => given
    :abbreviated => "{given.first_chars(1)}. {surname}"
  }
}

// Whether these two could both be meant by the first one's surname, as it's written here.
fn is_shared(person: Person, usage: Usage, other: Person) -> Bool {
  match usage {
    :surname | :capitals | :possessive | :family => other.surname == person.surname
    :cut => other.surname.cut == person.surname.cut
    else => false
  }
}

// Whether nothing in one's name could be taken for part of the other's.
fn are_strangers(a: Person, b: Person) -> Bool {
  [a.given.words, a.surname.cut].all(word => word != b.given.words and word != b.surname.cut)
}

table Sequel | words: Str {
  comma      | ", and "
  verb       | " wrote to "
  sentence   | " agreed. Later "
  paragraph  | ".\n\n"
  quoted     | " (“the driver”) saw "
}

type People = List<Person> where 1 <= it.size <= 4

fn expect_disguised(people: [Person], uses: [(Int, Usage, Sequel)]) {
  document = uses.map(((who, usage, sequel)) => people[who].written(usage) + sequel.words).join("")
  var matter = matter_with_people(document, people.map(person => person.listed()))
  items = review.of(matter).items
  expect items.map(item => item.text) == uses.map(((who, usage, _)) => people[who].written(usage))

  for i, (who, usage, _) in uses {
    others = people[..who] + people[who + 1..]
    if others.any(other => is_shared(people[who], usage, other)) { expect items[i].is_open() }
    if others.all(other => are_strangers(people[who], other)) { expect not items[i].is_open() }
    if items[i].is_open() { matter.answer(items[i].span, :means([who + 1])) }
  }

  // Every name is gone, and what's in its place is that person's role and nobody else's.
  copy_text = copy_of(matter) else panic("a question is open")
  expect outside_brackets(copy_text) == uses.map(((_, _, sequel)) => "{sequel.words}").join("")
  expect stand_ins_in(copy_text).map(label => label.first_bytes(6).lower_ascii())
    == uses.map(((who, _, _)) => "party{who + 1}")
}

test "with any parties, each name goes to its own person, and a shared one is asked about" (
  people: People,
  uses: List<(u8, Usage, Sequel)>,
) {
  expect_disguised(
    people,
    uses.map(((pick, usage, sequel)) => (Int(pick) % people.size, usage, sequel)),
  )
}

test "each surname is found and shared, in each way of listing it" {
  (surname, listing) =
    (Surname.all[each(0..Surname.all.size)], Listing.all[each(0..Listing.all.size)])
  person = Person { given: :sam, surname, listing }
  uses = Usage.all.map(usage => (0, usage, Sequel.comma))
  expect_disguised([person], uses)
  expect_disguised([person, Person { given: :anna, surname, listing: :plain }], uses)
}

// The words of the document that stay in the copy with no question asked.
fn unhidden(document: Str, party: Party) -> Text {
  var left = "", done = 0
  for item in reviewed(document, parties: [party]).items {
    left.add(document[done..item.span.start])
    done = item.span.end
  }

  left + document[done..]
}

test "a former surname is hidden, and so is a name that's also a suffix, a title or a word" {
  expect unhidden("Mrs Smith left.", person("Anna Ito", aliases: ["Anna Smith"])) == "Mrs  left."
  expect unhidden("Ms Senior left.", person("Anna Senior")) == "Ms  left."
  expect unhidden("Justice Ito fell. Justice left.", person("Justice Ito")) == " fell.  left."
  expect unhidden("seen by mr brown", person("Tom Brown")) == "seen by mr "
}

test "the other words in a nickname or a note aren't hidden by themselves" {
  party = person("Anna Ito (Claimant)", aliases: ["The Boss", "Ito Ltd"])
  expect unhidden("The Claimant had limited means.", party) == "The Claimant had limited means."
}

test "a note after a listed name isn't taken for the surname" {
  listed = each("Anna Ito (deceased)", "Anna Ito OBE", "Anna Ito, FRCS", "Anna Ito (née Bell)")
  expect shown("Anna Ito, the deceased, is Ms Ito or A. Ito.", [listed])
    == ["[Party1]", "[Party1 surname]", "[Party1 initial and surname]"]
}

// Each could be taken for something other than a name.
table Awkward | words: Str {
  usual       | "Mori"
  suffix      | "Senior"
  title       | "Justice"
  color       | "Brown"
  heading     | "Page"
  month       | "May"
}

// Where a name may be typed in the form.
type Place = first | double_first | middle | last | titled_last | note | former | nickname

test "every part of a name that was typed is hidden, wherever it was typed" (
  awkward: Awkward,
  place: Place,
) {
  name = awkward.words
  party = match place {
    :first => person("{name} Ito")
    :double_first => person("Anna-{name} Ito")
    :middle => person("Anna {name} Ito")
    :last => person("Anna {name}")
    :titled_last => person("Ms Anna {name}")
    :note => person("Anna Ito (née {name})")
    :former => person("Anna Ito", aliases: ["Anna {name}"])
    :nickname => person("Anna Ito", aliases: ["{name}"])
  }

  for written in [name, name.upper_ascii(), name.lower_ascii()] {
    expect unhidden("seen by Ms {written} today", party) == "seen by Ms  today"
  }

  expect unhidden("Then {name} left.", party) == "Then  left."
}
