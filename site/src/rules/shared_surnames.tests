// A surname that two parties share is asked about, whatever is around it.
import ./drawn_people { Given, Person, Usage, matter_with_people, okafors, person, shown }
import ./helpers { stand_ins_in }
import ./matter { Matter }
import ./parties { Party }
import ./review
import ./setup { copy_of }

test "a shared surname is asked about, however the second person was listed" {
  for other in ["Smith Jr., John", "J.Smith", "Mrs Lloyd-Smith", "Jo Lloyd‑Smith"] {
    expect shown("Smith left.", ["Anna Smith", other]) == ["[Who?]"]
    expect shown("Smith left.", [other]) == ["[Party1 surname]"]
  }

  expect shown("the Smiths", ["Anna Smith", "Mr Smith"]) == ["[Who?]"]
}

test "a surname that the page took for something else is still asked about" {
  var matter = matter_with_people("Senior left.", ["Mr Senior", "Anna Senior"])
  [item] = review.of(matter).items else panic("there should be one name")
  expect item.is_open()
  matter.answer(item.span, :means([2]))
  expect copy_of(matter) == "[Party2 short name] left."
}

test "a surname that's in another party's former name is asked about" {
  var matter = matter_with_people("Mrs Smith and John Smith", ["John Smith"])
  matter.put_party(Party { id: 0, name: "Anna Ito", role: "Wife", aliases: ["Anna Smith"] })
  expect review.of(matter).items.map(item => item.is_open()) == [true, false]
}

test "the S of a possessive isn't anyone's initial" {
  expect shown("OKAFOR'S REYES", ["Margaret Okafor", "Sam Reyes"])
    == ["[PARTY1 SURNAME'S]", "[Who?]"]
  expect shown("THE WIFE'S REYES COUSIN", ["Ana Reyes", "Sam Reyes"]) == ["[Who?]"]
}

test "the words A and I don't settle a shared surname, unless a full stop makes them initials" {
  itos: List<Text> = ["Anna Ito", "Ivo Ito"]
  expect shown("A Ito cousin came. Was I Ito?", itos) == ["[Who?]", "[Who?]"]
  expect shown("By A. Ito and I. Ito", itos)
    == ["[Party1 initial and surname]", "[Party2 initial and surname]"]
}

test "a title, or a letter that ends the words before, doesn't settle a shared surname" {
  document = each(
    "STATEMENT OF MR OKAFOR",
    "At 10 A.M. Okafor left.",
    "She took vitamin D. Okafor agreed.",
    "See Exhibits C and D. Okafor denies it.",
    "C. The alarm failed.\nD. Okafor denies it.",
  )
  expect shown(document, okafors) == ["[Who?]"]
}

test "a month doesn't settle a shared surname, though it's one party's first name" {
  smiths: List<Text> = ["June Smith", "John Smith"]
  expect shown("On 9 June Smith left.", smiths) == ["[16 April]", "[Who?]"]
  expect shown("In June Smith left.", smiths) == ["[Who?]", "[Who?]"]
  expect shown("Then June Smith left.", smiths) == ["[Party1]"]
}

// A letter that belongs to the words before it. The surname that comes next stands alone.
table Lettered | front: Str            | back: Str {
  listed_noun  | "She took vitamin "   | ". "
  any_noun     | "It came from bin "   | ". "
  no_stop      | "In bin "             | " "
  verb         | "The box was marked " | ". "
  pair         | "See plans X and "    | ". "
  series       | "See plans X, "       | ". "
  number       | "She was in seat 4"   | ". "
  hyphen       | "It was anti-"        | ". "
  colon        | "Blood group: "       | ". "
  dotted       | "It was 10 P."        | ". "
  degree       | "She has a Ph."       | ". "
  list_item    | "The facts\n"         | ". "
  opening      | ""                    | ". "
}

// Whatever the namesake is called, the surname has to be asked about, and may be given to Zed.
fn expect_asked(lead_in: Str, namesake: Str) {
  surname = if lead_in == lead_in.upper_ascii() { "ITO" } else { "Ito" }
  for names in [["{namesake} Ito", "Zed Ito"], ["Zed Ito", "{namesake} Ito"]] {
    var matter = matter_with_people(lead_in + surname, names.list())
    zed = if names[0] == "Zed Ito" { 1 } else { 2 }
    item = review.of(matter).items.last() else panic("the surname wasn't found")
    expect (lead_in, item.is_open()) == (lead_in, true)
    matter.answer(item.span, :means([zed]))
    expect review.of(matter).items.last()?.answer == some(:means([zed]))
  }
}

test "no letter in the prose settles a shared surname by being someone's initial" (
  lettered: Lettered,
  given: Given,
) {
  expect_asked("{lettered.front}{given.words.first_chars(1)}{lettered.back}", given.words)
}

test "no word in the prose settles a shared surname by spelling someone's initials" {
  word = each("MR", "MRS", "MS", "DR", "PC", "GP", "AS", "TO", "IF", "BUT")
  namesake = word.char_list().map(initial => "{initial}ay").join(" ")
  for front in ["", "SEEN BY ", "He told "] {
    for back in [" ", ". "] { expect_asked("{front}{word}{back}", namesake) }
  }
}

test "no month in the prose settles a shared surname by being someone's first name" {
  month = each("April", "May", "June", "August")
  for front in ["On 9 ", "On 9th ", "On the ninth of ", "In ", "By ", "Last ", "In mid-"] {
    expect_asked("{front}{month} ", month)
  }
}

test "an initial that can only be one settles a shared surname" (given: Given) {
  initial = given.words.first_chars(1)
  for front in ["Mr ", "Dr. ", "signed by ", "She left. ", "her son, ", "her son ("] {
    expect shown("{front}{initial}. Ito", ["{given.words} Ito", "Zed Ito"])
      == ["[Party1 initial and surname]"]
  }
}

// The people, and then a firm whose role is Firm.
fn matter_with_firm(
  document: Str,
  people: List<Text>,
  name: Str,
  aliases: List<Text> = [],
) -> Matter {
  var matter = matter_with_people(document, people)
  matter.put_party(Party { id: 0, name, role: "Firm", kind: :organization, aliases })
  matter
}

// The words of each name that's asked about, and the parties that are offered for it.
fn questions(matter: Matter) -> List<(Text, List<Int>)> {
  review.of(matter).items.filter(item => item.is_open()).filter_map(item => {
    mention = try item.mention()
    (item.text, mention.candidates.map(candidate => candidate.party).sorted())
  })
}

// The copy, once every question has been answered with this party.
fn sent_as(take matter: Matter, party: Int) -> Text {
  for item in review.of(matter).items {
    if item.is_open() { matter.answer(item.span, :means([party])) }
  }

  copy_of(matter) else panic("a question is open")
}

test "a surname that's in a family firm's name is asked about" {
  document = "Okafor was fined, and Daniel Okafor left J Okafor & Sons Ltd."
  matter = matter_with_firm(document, ["Daniel Okafor"], "J Okafor & Sons Ltd")
  expect questions(matter) == [("Okafor", [1, 2])] and review.of(matter).outgoing() is none
  expect sent_as(matter, 2) == "[Firm short name] was fined, and [Party1] left [Firm]."
}

test "a surname that's second in a firm's name is asked about, and the longer names aren't" {
  document = "Baker Jones LLP acted for Anna Jones. Jones wrote, and Baker Jones replied."
  matter = matter_with_firm(document, ["Anna Jones"], "Baker Jones LLP")
  expect questions(matter) == [("Jones", [1, 2])]
  expect sent_as(matter, 1)
    == "[Firm] acted for [Party1]. [Party1 surname] wrote, and [Firm short name] replied."
}

// Where a surname may come in a firm's name.
table Signboard | front: Str        | back: Str {
  after_initial | "Z "              | " & Sons Ltd"
  last_partner  | "Baker "          | " LLP"
  in_the_middle | "Baker, "         | " and Mori"
  hyphenated    | "Baker-"          | " Holdings"
  possessive    | "Old "            | "'s Bakery"
  at_the_end    | "The Friends of " | ""
}

test "wherever a firm has a person's surname, each way of writing it may be given to either" (
  person: Person,
  board: Signboard,
  is_trading_name: Bool,
) {
  name = "{board.front}{person.surname.words}{board.back}"
  listed: Text = if is_trading_name { "Acme Ltd" } else { name }
  aliases: List<Text> = if is_trading_name { [name] } else { [] }
  for usage in [Usage.surname, :cut, :capitals, :possessive, :family] {
    written = person.written(usage)
    matter = matter_with_firm("Then {written} left.", [person.listed()], listed, aliases: aliases)
    expect questions(matter) == [(written, [1, 2])]
    expect stand_ins_in(sent_as(matter, 1))[0].lower_ascii().starts_with("party1")
    expect stand_ins_in(sent_as(matter, 2))[0].lower_ascii().trim_suffix("'s") == "firm short name"
  }
}

test "a firm shares half of a surname, a former one, and one that looks like a suffix" {
  party = each(
    person("Anna Lloyd-Senior"),
    person("Anna Ito", aliases: ["Anna Senior"]),
    person("Anna Ito (née Senior)"),
    person("Anna Senior"),
  )
  var matter = matter_with_firm("Then Senior left.", [], "Baker Senior LLP")
  matter.put_party(party)
  expect questions(matter) == [("Senior", [1, 2])]
}

test "a firm that has a surname's plural shares that" {
  matter = matter_with_firm("The Itos sued Ito.", ["Anna Ito"], "Baker & Itos Ltd")
  expect questions(matter) == [("Itos", [1, 2])]
}

test "no letter or month in the prose settles a surname that a firm shares" {
  for lead_in in Lettered.all.map(it => "{it.front}J{it.back}") + ["In June ", "On 9 June "] {
    matter = matter_with_firm("{lead_in}Ito left.", ["June Ito"], "Baker Ito LLP")
    item = review.of(matter).items.last() else panic("the surname wasn't found")
    expect (lead_in, questions(matter).last()) == (lead_in, some((item.text, [1, 2])))
    var answered = copy matter
    answered.answer(item.span, :means([2]))
    expect review.of(answered).items.last()?.stand_in == "[Firm short name]"
  }
}

test "a firm that shares a surname leaves the other names as they were" {
  var matter = matter_with_firm(
    "Anna Ito, Anna, Mr Ken Ito, Mrs Ken Ito and the deed by A. Ito. Baker left.",
    ["Anna Ito"],
    "St Anna Baker Ito LLP",
  )
  matter.put_party(Party { id: 0, name: "Baker Ltd", role: "Shop", kind: :organization })
  matter.put_party(Party { id: 0, name: "Ken Ito", role: "Son" })
  expect questions(matter).map(((text, _)) => text) == ["Ken Ito"]
}

test "a title still shows a namesake, though a firm has the surname" {
  matter = matter_with_firm("Mr Ito met Mrs Ken Ito.", ["Ken Ito"], "Baker Ito LLP")
  expect questions(matter).map(((text, _)) => text) == ["Ito", "Ken Ito"]
}
