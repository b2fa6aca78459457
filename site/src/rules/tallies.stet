// Counts and lists for the page to show, which are worked out from a review.
import time { Date }
import ./leftovers { Leftover }
import ./prose { squeeze }
import ./review { Review }
import ./shift { Shift }

// One way in which the document writes a party. It `is_unsure` if some use of it is still open.
pub data Usage { key text: Text, count: Int, is_unsure: Bool }

// The spellings that are this party's or still may be, as they first appear.
pub fn usages(reviewed: Review, party: Int) -> List<Usage> {
  var found = Map<Text, Usage>()
  for item in reviewed.items {
    mention = item.mention() else continue
    is_theirs = item.answer is some(:means(ids)) and ids.has(party)
    if not is_theirs and not (item.is_open() and mention.could_be(party)) { continue }
    text = squeeze(item.text)
    edit usage = found.get_or_insert(text, Usage { text, count: 0, is_unsure: false })
    usage.count += 1
    if item.is_open() { usage.is_unsure = true }
  }

  found.values()
}

const most_suggestions = 8

// The leftovers that look like whole names, with the commonest first.
pub fn likely_parties(leftovers: [Leftover]) -> List<Text> {
  leftovers
    .filter(
      leftover => leftover.text.has(' ') and not leftover.text.bytes.any(byte => byte.is_digit())
    )
    .sorted_by(leftover => -leftover.count())
    .first_items(most_suggestions)
    .map(leftover => leftover.text)
}

// A day that the document names in full. `gap` is the number of days since the one before.
pub data Rung { key real: Date, shifted: Date, gap: Int? }

// Each full date once, from the earliest to the latest.
pub fn timeline(reviewed: Review, shift: Shift) -> List<Rung> {
  var days = List<Date>()
  for item in reviewed.items {
    if item.subject is :date(date) and date.precision == :full { days.extend(date.days) }
  }

  days.sort()
  days.dedup()
  List.filled_by(days.size, i => Rung {
    real: days[i],
    shifted: shift.apply(days[i]),
    gap: if i == 0 { none } else { time.days_between(days[i - 1], days[i]) },
  })
}
