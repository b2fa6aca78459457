import ./drawn_people { Person, Usage, okafors, shown }

test "someone whose name has a party's whole name in it isn't taken for that party" {
  document =
    each("John Daniel Okafor came.", "Daniel Okafor-Smith came.", "Daniel Okafor Ltd paid.")
  expect shown(document, okafors) == ["[Who?]"]
  expect shown("Mr Daniel Okafor and Mrs Daniel Okafor", okafors) == ["[Party2]", "[Who?]"]
}

// What makes a party's name into someone else's.
table Namesake  | front: Str    | back: Str {
  other_first   | "Yuki "       | ""
  other_initial | "Y. "         | ""
  barrel_before | "Mori-"       | ""
  barrel_after  | ""            | "-Mori"
  company       | ""            | " Holdings"
  firm          | ""            | " & Mori"
  wife          | "Mr and Mrs " | ""
}

test "however a party is written, a namesake that's built on it is asked about" (
  person: Person,
  usage: Usage,
  namesake: Namesake,
) {
  if usage == :family { return }
  document = "Then {namesake.front}{person.written(usage)}{namesake.back} came."
  if usage == :possessive and not namesake.back.is_empty() { return }
  expect (document, shown(document, [person.listed()]).all(text => text == "[Who?]"))
    == (document, true)
}

test "a date, a title or another party beside a whole name doesn't make it someone else's" {
  front = each("On 9 March ", "On Monday ", "Mrs ", "Mr Okafor and Mrs ", "Daniel Okafor\t")
  expect shown("{front}Margaret Okafor came.", okafors).last() == "[Party1]"
  expect shown("{front}Margaret Okafor MD FRCS came.", okafors).last() == "[Party1]"
}

test "a GP isn't taken for the party who has those initials" {
  expect shown("Her GP ordered a CT scan.", ["George Patel", "Carol Thomas"])
    == ["[Who?]", "[Who?]"]
}

test "no common abbreviation is taken for a party's initials" {
  word = each("GP", "CT", "MRI", "NHS", "PC", "HR", "DOB", "UK", "AM")
  name = word.char_list().map(initial => "{initial}ay").join(" ")
  expect shown("It has {word} here.", [name]) == ["[Who?]"]
}
