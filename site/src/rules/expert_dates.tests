import json
import time { Date }
import ./cases
import ./helpers { Day, Form, written }
import ./matter { Matter }
import ./setup { begin, copy_of, key_of }
import ./written_dates { Order }

// Its copy is "[Claimant] fell on [14 January 2020], and left on [15 January]."
fn two_dates_key() -> KeyFile {
  document = "Margaret Okafor fell on 9 March 2021, and left on 10 March."
  key_of(begin(none, document, [("Margaret Okafor", "Claimant")]))
}

// What Restore warns of, and the next document as it's read back after a reload.
fn sent_again(draft: Str, accepted: [Text] = []) -> (List<Text>, Matter) {
  file = two_dates_key()
  restored = restoration.of_pasted(draft, file)
  next = cases.send_again(file, restored, accepted) else panic("the key can't be continued")
  on_restore = in_draft(restored.finish(accepted), file).map(date => date.text)
  (on_restore, json.decode<Matter>(json.encode(next)))
}

fn warned_of(next: Matter) -> List<Text> {
  Set.of(still_in(review.of(next).items, next.expert_dates)).keys()
}

// A guess is only offered for a date that has no other words in its brackets.
table Setting | before: Str                  | after: Str | has_guess: Bool {
  bare        | "Signed "                    | "."        | true
  bracketed   | "Due ["                      | "]."       | true
  note        | "[Note: checked "            | ".]"       | false
  nested      | "[Note: [Claimant] rang on " | ".]"       | true
}

data Addition { day: Day, form: Form, setting: Setting, is_accepted: Bool, is_deleted: Bool }

// This is the same for 5 March and 3 May, since 05.03 may be read as either.
fn in_either_order(day: Int) -> (Int, Int, Int) {
  date = Date.from_day_number(day)
  (date.year, min(date.day, date.month), max(date.day, date.month))
}

test "each date that the expert wrote is warned of until it's gone, and no other date is" (
  additions: List<Addition>,
  order: Order,
) {
  // No two are on one day, nor is one on another's guess or on a day of the case.
  var taken = [18_275, 18_695].list().map(day => in_either_order(day))
  var lines = List<(Addition, Text)>()
  for added in additions {
    days = [in_either_order(added.day), in_either_order(added.day + 420)]
    if days.any(day => taken.has(day)) { continue }
    taken.extend(days)
    lines.push((added, written(Date.from_day_number(added.day), added.form, :day_first)))
  }

  draft = "[Claimant] fell on [14 January 2020].\n"
    + lines.map(((added, date)) => "{added.setting.before}{date}{added.setting.after}\n").join("")
  accepted = lines
    .filter(((added, _)) => added.is_accepted and added.setting.has_guess)
    .map(((added, date)) => if added.setting == :bracketed { "[{date}]" } else { date })
  own = lines.filter(((added, _)) => not (added.is_accepted and added.setting.has_guess))

  (on_restore, opened) = sent_again(draft, accepted: accepted)
  var next = opened
  next.order = order
  expect on_restore == own.map(line => line.1) and warned_of(next) == on_restore
  expect copy_of(next) is not none

  kept = next.document.lines()[1..].map(line => "{line}")
  next.set_document(
    List.filled_by(lines.size, i => if lines[i].0.is_deleted { "" } else { kept[i] }).join("\n")
  )
  expect warned_of(next) == own.filter(line => not line.0.is_deleted).map(line => line.1)
}

test "a retyped stand-in, part of a date and a date that's built on a stand-in are warned of" {
  for (draft, expected) in [
    ("She fell on 14 January 2020.", "14 January 2020"),
    ("Review on 3 February.", "3 February"),
    ("Review on 3 May\n2020.", "3 May 2020"),
    ("Review in February 2020.", "February 2020"),
    ("She left on [15 January] 2020.", "10 March 2020"),
    ("She fell on 2 and [14 January 2020].", "2 and 9 March 2021"),
  ] {
    (on_restore, next) = sent_again(draft)
    expect on_restore == [expected] and warned_of(next) == [expected]
  }
}

test "a date that was put back, or that goes out in a hidden address, isn't warned of" {
  draft = each(
    "[Claimant] fell on [14 January 2020], and left on [15 January].",
    "From [14 January 2020] to [15 January], see x.com/2027/01/09/a.",
  )
  (on_restore, next) = sent_again(draft)
  expect on_restore.is_empty() and warned_of(next).is_empty()
}

test "the warning follows a date that's moved or retyped, and not one that only looks like it" {
  var next = sent_again("Signed 4 January 2027, or 2 and [14 January 2020].").1
  for (document, expected) in [
    ("", ""),
    ("Another text, of 4 January 2027 and 4 January 2027.", "4 January 2027"),
    ("Signed 4th Jan 27.", "4th Jan 27"),
    ("Signed 4-5 January 2027.", "4-5 January 2027"),
    ("Signed 14 January 2027, or 9 March 2021.", ""),
  ] {
    next.set_document(document)
    expect warned_of(next).join("; ") == expected
  }
}

test "accepted guesses go out as they came, with the answers after them, and aren't warned of" {
  file = cases.okafors_key("Okafor fell on 9 March 2021. Okafor helped.")
  draft = "On 21 January 2020 [claimant] said that [Husband surname] helped [Claimant surname]. Signed 9 January 2027."
  restored = restoration.of_pasted(draft, file)
  expect restored.loose_ends[..2].map(end => end.suggestion() else "")
    == ["16 March 2021", "Margaret Okafor"]

  next = cases.send_again(file, restored, ["21 January 2020", "[claimant]"])
    else panic("the key can't be continued")
  expect warned_of(next) == ["9 January 2027"]
  expect copy_of(next)
    == "On [21 January 2020] [Claimant] said that [Husband surname] helped [Claimant surname]. Signed [15 November 2025]."
}
