import ./cases { first_copy, first_document, second_copy, second_document }
import ./parties { Party }
import ./setup { begin, copy_of, key_of, matter_of, usual_shift }
import ./shift { Shift }

pub const lease_document = """
  Anna Ito [sic] signed the lease on 9 March 2021, and paid the deposit in full.
  Ken Bell kept Ito's deposit and has never said why he did so.
  """

const lease_parties: List<Party> = [
  Party { id: 0, name: "Anna Ito", role: "Tenant" },
  Party { id: 0, name: "Ken Bell", role: "Landlord" },
]

// Returns the disguised copy and its key.
pub fn send(document: Str, moved_by: Shift = usual_shift) -> (Text, KeyFile) {
  first = matter_of(document, parties: lease_parties, moved_by: moved_by)
  (copy_of(first) else panic("a question is open"), key_of(first))
}

test "an unedited copy has no loose ends, and its lines can be reordered" {
  (disguised, file) = send(lease_document)
  expect of(disguised, file).loose_ends.is_empty()
  expect of(disguised.lines().reversed().map(line => "{line}").join("\n"), file).text
    == lease_document.lines().reversed().map(line => "{line}").join("\n")
}

test "another case's key is suspected, and so is an earlier key for this one" {
  (disguised, file) = send(lease_document)
  other = send("Anna Ito slipped on 9 March 2021 outside a shop that Ken Bell runs.").1
  earlier = send(lease_document, moved_by: Shift { weeks: 70 }).1
  expect not of(disguised, file).suspects_wrong_key(file)
  expect of(disguised, other).suspects_wrong_key(other)
  expect of(disguised, earlier).suspects_wrong_key(earlier)
}

test "pasting doesn't lose a Windows file's line ends" {
  expect with_line_ends_of("a\r\nb", "b\na") == "b\r\na"
  expect with_line_ends_of("a\r\nb", "b\r\na") == "b\r\na"
  expect with_line_ends_of("a\nb", "b\na") == "b\na"
}

test "any draft can be restored" (before: Text, after: Text) {
  (disguised, file) = send(lease_document)
  restored = of(before + disguised + after, file)
  expect restored.finish(restored.loose_ends.map(end => end.text)).text
    .contains("kept Ito's deposit")
}

// `real` may have a line break in a name or a date, which its stand-in doesn't keep.
table Paragraph | real: Str {
  signing       | "Anna Ito [sic] signed on 9 March 2021."
  wrapped       | "ANNA\nITO paid Bell's agent on 12 March\n2021,\nat 3 Mill Lane."
  lookalike     | "[Tenant] was left blank by K. Bell ["
  plain         | "] Nothing more was said."
}

test "any paragraphs of a pasted copy come back exactly, in any order, from the key's file" (
  paragraphs: List<Paragraph>,
  picks: List<u8>,
  is_windows: Bool,
) {
  if paragraphs.is_empty() { return }
  line_end = if is_windows { "\r\n" } else { "\n" }
  real = paragraphs.map(paragraph => paragraph.real.replace("\n", line_end))
  (disguised, saved) = send(real.join(line_end.repeat(2)) + line_end)
  file = key_file.read(saved.write()) else panic("the key can't be read")
  pasted = disguised.replace("\r", "")
  expect of(with_line_ends_of(file.key.document, pasted), file).finish([]).text == file.key.document

  // The editor may move, repeat or drop each one.
  order = picks.map(pick => Int(pick) % real.size)
  sent = pasted.trim_end().split_text("\n\n")
  draft = order.map(at => "{sent[at]}").join("\n\n")
  restored = of(with_line_ends_of(file.key.document, draft), file)
  expect restored.text == order.map(at => real[at]).join(line_end.repeat(2))

  // Moving a "[" next to a "]" is flagged, as anything new in brackets is.
  expect restored.loose_ends.all(end => end.text.starts_with("[{line_end}"))
}

table LineEnd | bytes: Str {
  unix        | "\n"
  windows     | "\r\n"
  old_mac     | "\r"
}

test "an unedited copy gives the original, whatever is done to its line ends on the way" (
  lines: List<(Paragraph, LineEnd)>,
  returned_end: LineEnd,
) {
  document = lines.map(((paragraph, end)) => "{paragraph.real}{end.bytes}").join("")
  (disguised, file) = send(document)
  draft = disguised.replace("\r\n", "\n").replace("\r", "\n").replace("\n", returned_end.bytes)
  expect of(with_line_ends_of(document, draft), file).finish([]).text == document
}

// `real` is what it becomes if its guess is accepted.
table Slip    | typed: Str           | real: Str {
  lowered     | "[tenant]"           | "Anna Ito"
  unopened    | "Landlord]"          | "Ken Bell"
  in_capitals | "[LANDLORD SURNAME]" | "Bell"
  new_date    | "21 January 2020"    | "16 March 2021"
  unknown     | "[Agent]"            | "[Agent]"
}

test "a guess is used wherever it's accepted, and nowhere else" (
  slips: List<Slip>,
  accepted: List<Slip>,
) {
  draft = slips.map(slip => "{slip.typed} met [Tenant surname's] son").join(", ")
  expected = slips
    .map(slip => "{if accepted.has(slip) { slip.real } else { slip.typed }} met Ito's son")
    .join(", ")
  expect of(draft, send(lease_document).1).finish(accepted.map(slip => "{slip.typed}")).text
    == expected
}

test "what the key or a guess filled in is where the finished document says it is" (
  slips: List<Slip>,
  accepted: List<Slip>,
) {
  draft = slips.map(slip => "{slip.typed} met [Tenant surname's] son").join(", ")
  finished = of(draft, send(lease_document).1).finish(accepted.map(slip => "{slip.typed}"))
  expect finished.real_spans().map(span => "{finished.text[span.start..span.end]}")
    == slips.flat_map(slip => {
      guessed: List<Text> = if accepted.has(slip) and slip != :unknown { [slip.real] } else { [] }
      guessed + ["Ito's"]
    })
}

test "the newest key takes each copy for its own document, with no loose end or warning" {
  file = cases.second_key()
  for at, (sent, document) in [(first_copy, first_document), (second_copy, second_document)] {
    restored = of_pasted(sent, file)
    expect restored.finish([]).text == document and restored.taken_for == at
    expect restored.loose_ends.is_empty() and not restored.suspects_wrong_key(file)
  }

  mixed = "[Witness 2] wrote from [Email 2]. [Claimant], of [Claimant address], fell on [14 January 2020]."
  expect of_pasted(mixed, file).finish([]).text
    == "Tom Reyes wrote from tom@mail.example. Margaret Okafor, of 14 Alder Row, fell on 9 March 2021."
  expect of_pasted(second_copy, cases.first_key()).loose_ends.map(end => end.text)
    == ["[Witness 2]", "[Claimant street]", "[17 January 2020]", "[Email 2]"]
}

// The key of a case that has these documents, and no parties.
fn key_of_all(documents: [Str]) -> KeyFile {
  var file: KeyFile? = none
  for document in documents { file = key_of(begin(file, document)) }
  file else panic("there are no documents")
}

test "a draft is taken for the document with the most of its wording, or the latest on a tie" {
  file = key_of_all([
    "the dog bit a man",
    "a man bit the dog today",
    "rain fell",
    "the dog bit a man twice",
  ])
  for (draft, at) in [
    ("a man bit the cat", 1),
    ("so the dog bit a man", 3),
    ("the dog bit a man", 0),
    ("rain", 2),
    ("nothing alike", 3),
  ] {
    expect (draft, of_pasted(draft, file).taken_for) == (draft, at)
  }

  expect of_pasted("rain", file, chosen: 1).original.text == "a man bit the dog today"
}

test "a draft has the line ends of the document that it's taken for" {
  file = key_of_all(["one\r\ntwo", "one\ntwo\nthree", "four\nfive", "four\r\nfive"])
  expect of_pasted("one\ntwo", file).finish([]).text == "one\r\ntwo"
  expect of_pasted("four\nfive", file).finish([]).text == "four\nfive"
  expect of_pasted("two\none", file).finish([]).text == "two\none"
  expect of_pasted("two\none", file, chosen: 0).finish([]).text == "two\r\none"
}

test "a new date is read in the order of the document that the draft is taken for" {
  var second = begin(key_of(begin(none, "She fell on 25/03/2021.")), "She rang on 03/04/2021.")
  second.order = :month_first
  file = key_of(second)
  for (date, day_first, month_first) in [
    ("02/03/2020", "26/04/2021", "03/29/2021"),
    // These are the figures of the second document's stand-in too.
    ("01/09/2020", "26/10/2021", "03/04/2021"),
  ] {
    draft = "She fell on [30/01/2020]. It hurt on {date}."
    expect of_pasted(draft, file).taken_for == 0
    expect of_pasted(draft, file).loose_ends[0].suggestion() == day_first
    expect of_pasted(draft, file, chosen: 1).loose_ends[0].suggestion() == month_first
  }
}

test "a draft that mixes every document has no loose end or warning, and a stranger's is suspected" {
  documents = List.filled_by(8, i => "[note {i}] a{i} b{i} c{i} in 201{i} or on {i + 1} May 2021")
  file = key_of_all(documents.map(text => text[..]))
  draft = documents.map(text => copy_of(begin(none, text)) else "").join("\n")
  restored = of_pasted(draft, file)
  expect restored.text == documents.join("\n") and restored.loose_ends.is_empty()
  expect not restored.suspects_wrong_key(file)
  expect of_pasted(send(lease_document).0, file).suspects_wrong_key(file)
}
