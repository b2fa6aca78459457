// Reads what's listed under "Still showing" once a case's names and dates have been hidden.
import ./parties { Party }
import ./review
import ./setup { copy_of, leftovers_of, matter_of, reviewed, still_showing }

const cast: List<Party> = [
  Party { id: 0, name: "Margaret Okafor", role: "Claimant" },
  Party { id: 0, name: "Northgate Logistics Ltd", role: "Defendant", kind: :organization },
]

test "a name that's run together is listed, and can be hidden" {
  var matter = matter_of(
    "She posts as @margaretokafor, and sent northgatelogistics_rota.pdf from m.okafor@northgatelogistics.co.uk.",
    parties: cast,
  )
  expect copy_of(matter)
    == "She posts as @margaretokafor, and sent northgatelogistics_rota.pdf from [Email 1]."
  expect leftovers_of(matter) == ["margaretokafor", "northgatelogistics"]
  for name in leftovers_of(matter) {
    matter.put_party(Party { id: 0, name, role: "Detail", kind: :term })
  }

  expect copy_of(matter) == "She posts as @[Detail 1], and sent [Detail 2]_rota.pdf from [Email 1]."
}

const driver = Party { id: 0, name: "Zoë van Lloyd-Ann", role: "Driver", aliases: ["Annie"] }

// The words of each party's names.
const name_words: List<List<Text>> = [
  ["margaret", "okafor"],
  ["northgate", "logistics", "ltd"],
  ["zoë", "zoe", "van", "lloyd", "ann", "annie"],
]

type Picks = List<(u8, Bool)> where 2 <= it.size <= 5

test "any words of one party's name are listed if they're run together, in any order or case" (
  who: u8,
  picks: Picks,
) {
  words = name_words[Int(who) % name_words.size]
  handle = picks
    .map(((pick, is_shouted)) => {
      word = words[Int(pick) % words.size]
      if is_shouted { word.upper_ascii() } else { word }
    })
    .join("")
  for (before, after) in [("", ""), ("as @", ","), ("in old_", ".pdf"), ("#", "7 and so on")] {
    shown = still_showing("{before}{handle}{after}", parties: cast + [driver])
    expect shown.size == 1 and shown[0].trim_suffix("7") == handle
  }
}

test "a firm's & may be spelled out, and a name of one word has nothing to run together" {
  firm = Party { id: 0, name: "J Ito & Sons Ltd", role: "Firm", kind: :organization }
  letter = Party { id: 0, name: "M", role: "Detail", kind: :term }
  expect still_showing("@itoandsons, @jitolimited, 5 mm", parties: cast + [firm, letter])
    == ["itoandsons", "jitolimited"]
}

test "a word that isn't made of one party's words alone isn't listed" {
  word =
    each("margaretnorthgate", "margaretokaforx", "xmargaretokafor", "vanilla", "van", "logistics")
  expect still_showing("a {word} here", parties: cast + [driver]).is_empty()
}

test "a day and a month in figures are listed, and aren't shifted" {
  matter = matter_of(
    "She was seen 25/3 and 3/26, and went home 27/3/21, with pain of 7/10 and a 3/52 review.",
    parties: cast,
  )
  expect copy_of(matter)
    == "She was seen 25/3 and 3/26, and went home [1/2/20], with pain of 7/10 and a 3/52 review."
  expect leftovers_of(matter) == ["25/3", "3/26", "7/10"]
}

fn is_day_of(day: Int, month: Int) -> Bool {
  1 <= day <= ([31, 29, 31, 30, 31, 30, 31, 31, 30, 31, 30, 31].get(month - 1) else 0)
}

test "two figures with a slash are listed just if they make a day and a month" {
  (first, second) = (each(0..=32), each(0..=32))
  for figures in ["{first}/{second}", "{first}/{second.zero_pad(2)}"] {
    // Four digits are listed whatever they make, as a reference.
    is_listed = is_day_of(first, second) or is_day_of(second, first) or figures.size == 5
    expect still_showing("seen {figures} again", parties: cast)
      == if is_listed { [figures] } else { [] }
  }
}

test "a day and a month stay whole and are listed, whatever date is beside them" {
  link = each(" and ", " to ", " – ", ", ", "\n")
  for date in ["27/3/21", "27 March 2021", "27 March", "March 27, 2021"] {
    for document in ["25/3{link}{date}", "{date}{link}25/3"] {
      matter = matter_of(document, parties: cast)
      expect (document, (copy_of(matter) else "").contains("25/3"), leftovers_of(matter))
        == (document, true, ["25/3"])
    }
  }
}

test "a month is listed if the date before it has taken its day" {
  document = each("March 9 and 25/3", "15 Mar 25/3")
  expect still_showing(document, parties: cast) == ["3"]
}

test "a longer run of figures and slashes has no day and month in it" {
  expect still_showing("plan 1/2/3, and 0/1/2", parties: cast).is_empty()
}

test "an initial beside a hidden name is listed, in that place alone" {
  var matter =
    matter_of("A nurse saw Margaret A. Okafor, who signed as Okafor, M. I saw it.", parties: cast)
  matter.answer(review.of(matter).items[1].span, :means([1]))
  expect copy_of(matter)
    == "A nurse saw [Claimant first name] A. [Claimant surname], who signed as [Claimant surname], M. I saw it."
  expect leftovers_of(matter) == ["A", "M"]
  expect review.of(matter).leftovers[0].spans.map(span => span.start)
    == ["A nurse saw Margaret ".size]
}

test "an initial that shares its surname with the next is listed" {
  daniel = Party { id: 0, name: "Daniel Okafor", role: "Witness" }
  var matter = matter_of("It was signed by M. and D. Okafor.", parties: cast + [daniel])
  matter.answer(review.of(matter).items[0].span, :means([3]))
  expect copy_of(matter) == "It was signed by M. and [Witness initial and surname]."
  expect leftovers_of(matter) == ["M"]
}

table Letter | text: Str | needs_stop: Bool {
  a          | "A"       | true
  i          | "I"       | true
  k          | "K"       | false
  accented   | "É"       | false
}

// `is_close` says whether a letter is still straight beside a name with this between them.
table Between | text: Str | is_close: Bool {
  space       | " "       | true
  hard_space  | "\u{a0}"  | true
  comma       | ", "      | true
  stop        | " . "     | true
  also        | " and "   | true
  ampersand   | " & "     | true
  word        | " or "    | false
  semicolon   | "; "      | false
  bracket     | " ("      | false
  line        | "\n"      | false
}

type Betweens = List<Between> where 1 <= it.size <= 3

test "a lone capital is listed just if it's straight beside a hidden name" (
  letter: Letter,
  has_stop: Bool,
  betweens: Betweens,
) {
  initial = "{letter.text}{if has_stop { "." } else { "" }}"
  between = betweens.map(it => "{it.text}").join("")
  is_listed = betweens.all(it => it.is_close) and (has_stop or not letter.needs_stop)
  for name in ["Okafor", "Margaret Okafor's", "Northgate Logistics'"] {
    for document in ["by {initial}{between}{name} then", "by {name}{between}{initial} then"] {
      expected: List<Text> = if is_listed { [letter.text] } else { [] }
      expect (document, still_showing(document, parties: cast)) == (document, expected)
    }
  }
}

test "a letter isn't listed beside anything but a hidden name, or if it's part of a word" {
  document =
    each("K, 9 March 2021, K", "K, a@b.example", "Okafor, k.", "Okafor X-rayed anti-D Okafor")
  expect still_showing(document, parties: cast).is_empty()
  expect still_showing("Okafor, of 3 Mill Lane, K", parties: cast).is_empty()

  var matter = matter_of("Okafor, K.", parties: cast)
  matter.answer(review.of(matter).items[0].span, :leave)
  expect leftovers_of(matter).is_empty()
}

fn firm_named(name: Str) -> Party { Party { id: 0, name, role: "Employer", kind: :organization } }

test "a word of a party's name is listed, even where it opens a sentence" {
  matter = matter_of(
    "She worked for Next plc. Next denied liability. The next day she left.",
    parties: cast + [firm_named("Next plc")],
  )
  expect copy_of(matter)
    == "She worked for [Employer]. Next denied liability. The next day she left."
  expect leftovers_of(matter) == ["Next"]
  expect still_showing("Three denied liability.", parties: cast + [firm_named("Three UK Ltd")])
    == ["Three"]
}

test "a word that a date's stand-in copies is counted with the others, but has no span to mark" {
  document = "9 Until 12 March 2021. Until then"
  [until] = reviewed(document, parties: [firm_named("Acme Until Ltd")]).leftovers
    else panic("there should be one phrase")
  expect (until.count(), until.first_place.start) == (2, 2)
  expect until.spans.map(span => span.start) == ["9 Until 12 March 2021. ".size]
}

// Most of these would have a capital for some other reason.
const firm_words: List<Text> = [
  "Next", "Three", "For", "Court", "Friday", "Miss", "Day", "Until", "UK", "I", "J", "Élan", "Ltd",
]

// What comes before and after a word.
const settings: List<(Text, Text)> = [
  ("", " denied it. "), ("The ", " agreed. "), ("and so ", ", "), ("\n", "\n"), ("(", "'s van) "),
  ("Mr ", " left. "), ("", " Leeds "), ("old_", "7.pdf "), ("the 9th ", " of March 2021 "),
  ("9 ", " 12 March 2021 "), ("8 to ", " 12 March 2021 "),
]

type FirmName = List<u8> where 1 <= it.size <= 3

// Whether this stretch of the document is asked about, listed, or replaced by other words.
fn is_dealt_with(done: review.Review, start: Int, word: Str) -> Bool {
  end = start + word.size
  done.leftovers.any(
    left => (left.spans + left.in_dates).any(span => span.start <= start and end <= span.end)
  )
    or done.items.any(
      item => item.span.start <= start
        and end <= item.span.end
        and (item.is_open() or item.stand_in is some(stand_in) and not stand_in.contains(word))
    )
}

test "no capitalized word of any party's name goes out unseen, wherever it is" (
  picks: FirmName,
  kind: parties.Kind,
  is_other_name: Bool,
  uses: List<(u8, u8, Bool)>,
) {
  words = picks.map(pick => firm_words[Int(pick) % firm_words.size])
  name = "Acme {words.join(" ")} Mori"
  party = Party {
    id: 0,
    name: if is_other_name { "Zed" } else { name },
    role: "Other",
    kind,
    aliases: if is_other_name { [name] } else { [] },
  }

  var document = "", places = List<(Int, Text)>()
  for (which, setting, is_shouted) in uses {
    typed = words[Int(which) % words.size]
    word = if is_shouted { typed.upper_ascii() } else { typed }
    (before, after) = settings[Int(setting) % settings.size]
    places.push((document.size + before.size, word))
    document.add("{before}{word}{after}")
  }

  done = reviewed(document, parties: cast + [party])
  for (start, word) in places {
    expect (document, start, is_dealt_with(done, start, word)) == (document, start, true)
  }
}

test "small letters, five small words and a person's title aren't listed for being in a name" {
  others: List<Party> = [
    firm_named("The Bank of An And A Next Ltd"),
    firm_named("Sainsbury's plc"),
    Party { id: 0, name: "Dr Tom Reyes", role: "Surgeon" },
  ]
  document = "The next day came. A man saw Dr Reyes. An hour went. And then? Of course. Exhibit S."
  expect still_showing(document, parties: cast + others).is_empty()
}
