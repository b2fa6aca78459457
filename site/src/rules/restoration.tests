import ./matter { Matter }
import ./parties { Party }
import ./review
import ./shift { Shift }

const original = """
  Anna Ito [sic] signed the lease on 9 March 2021, and paid the deposit in full.
  Ken Bell kept Ito's deposit and has never said why he did so.
  """

// Returns the disguised copy and its key.
fn send(document: Str, weeks: shift.Weeks = 60) -> (Text, KeyFile) {
  var sent = Matter(Shift { weeks })
  sent.set_document(document)
  sent.put_party(Party { id: 0, name: "Anna Ito", role: "Tenant" })
  sent.put_party(Party { id: 0, name: "Ken Bell", role: "Landlord" })
  reviewed = review.of(sent)
  outgoing = reviewed.outgoing() else panic("a question is open")
  (outgoing.text, KeyFile { code: "1", shift: sent.shift, order: :day_first, key: outgoing.key })
}

fn guesses(draft: Str) -> List<(Text, Text?)> {
  of(draft, send(original).1).loose_ends
    .map(end => (end.text, end.suggestion().map(real => "{real}")))
}

test "an unedited copy has no loose ends, and its lines can be reordered" {
  (disguised, file) = send(original)
  expect of(disguised, file).loose_ends.is_empty()
  expect of(disguised.lines().reversed().map(line => "{line}").join("\n"), file).text
    == original.lines().reversed().map(line => "{line}").join("\n")
}

test "a stand-in that was altered is recognized" {
  expect guesses("[tenant], [Tenant surname’s], [Landlord\nsurname], Tenant surname and [Landlord")
    == [
      ("[tenant]", "Anna Ito"), ("[Tenant surname’s]", "Ito's"), ("[Landlord\nsurname]", "Bell"),
      ("Tenant surname", "Ito"), ("[Landlord", "Ken Bell"),
    ]
  expect guesses("The Tenant [sic] and Tenant surnames").is_empty()
  expect guesses("[Agent]") == [("[Agent]", none)]
}

test "a new date is offered on the real calendar, and only changed if that's accepted" {
  draft = "Due [21 January 2020] or 2020-01-15, not [14 January 2020]."
  expect guesses(draft) == [("[21 January 2020]", "16 March 2021"), ("2020-01-15", "2021-03-10")]
  expect of(draft, send(original).1).finish(["[21 January 2020]"])
    == "Due 16 March 2021 or 2020-01-15, not 9 March 2021."
}

test "another case's key is suspected, and so is an earlier key for this one" {
  (disguised, file) = send(original)
  other = send("Anna Ito slipped on 9 March 2021 outside a shop that Ken Bell runs.").1
  earlier = send(original, weeks: 70).1
  expect not of(disguised, file).suspects_wrong_key(file)
  expect of(disguised, other).suspects_wrong_key(other)
  expect of(disguised, earlier).suspects_wrong_key(earlier)
}

test "pasting doesn't lose a Windows file's line ends" {
  expect with_line_ends_of("a\r\nb", "b\na") == "b\r\na"
  expect with_line_ends_of("a\r\nb", "b\r\na") == "b\r\na"
  expect with_line_ends_of("a\nb", "b\na") == "b\na"
}

test "any draft can be restored" (before: Text, after: Text) {
  (disguised, file) = send(original)
  restored = of(before + disguised + after, file)
  expect restored.finish(restored.loose_ends.map(end => end.text)).contains("kept Ito's deposit")
}
