// Numbers the details of each kind, as in "Email 2".
import ./casts { Cast }
import ./details { Kind }
import ./key { Entry }
import ./labeling
import ./prose { fold }
import ./spellings

// `taken` has the readings of the parties' labels, past and present. `numbers` has each detail's,
// by its words, and `highest` has the last that was given for each kind.
pub type Numbering {
  taken: List<Text>,
  numbers: Map<(Kind, List<Text>), Int> = Map(),
  highest: Map<Kind, Int> = Map(),
}

// The details among the case's `carried` stand-ins are numbered first, in the order that they came.
// That gives each the number that it had, since no later party's label reads as one of theirs.
pub fn Numbering.new(cast: Cast, carried: [Entry]) -> Numbering {
  var numbering = Numbering { taken: cast.all_labels().map(label => labeling.reading(label)) }
  for entry in carried {
    if entry.owner != :detail { continue }
    kind = Kind.all.first_where(kind => entry.label().starts_with(kind.label)) else continue
    _ = numbering.label(kind, entry.original)
  }

  numbering
}

pub spec fn is_numbered(label: Str, kind: Kind) -> Bool {
  any number: Int { label == kind.label.bytes + " " + signed_decimal(number) }
}

pub fn Numbering.label(edit self, kind: Kind, text: Str) -> Text {
  claim is_numbered(result, kind)

  // Punctuation tells one web address from another.
  words: List<Text> = if kind == :web {
    [fold(text).trim_suffix("/")]
  } else {
    spellings.words_of(text)
  }

  detail = (kind, words)
  number = @numbers.get(detail) else @next_number(kind)
  @numbers[detail] = number
  "{kind.label} {number}"
}

// A number is skipped if a party has or had that label, so that a place whose role is "Address 1"
// doesn't read as the same thing as a street.
fn Numbering.next_number(edit self, kind: Kind) -> Int {
  var number = (@highest.get(kind) else 0) + 1
  while @taken.has(labeling.reading("{kind.label} {number}")) { number += 1 }
  @highest[kind] = number
  number
}
