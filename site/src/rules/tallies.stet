// Counts and lists for the page to show, which are worked out from a review.
import ./leftovers { Leftover }
import ./prose { squeeze }
import ./review { Review }

// One way in which the document writes a party. It `is_unsure` if some use of it is still open.
pub data Usage { key text: Text, count: Int, is_unsure: Bool }

// The spellings that are this party's or still may be, as they first appear.
pub fn usages(reviewed: Review, party: Int) -> List<Usage> {
  var found = Map<Text, Usage>()
  for item in reviewed.items {
    mention = item.mention() else continue
    is_theirs = item.answer is some(:means(ids)) and ids.has(party)
    if not is_theirs and not (item.is_open() and mention.could_be(party)) { continue }
    text = squeeze(item.text)
    edit usage = found.get_or_insert(text, Usage { text, count: 0, is_unsure: false })
    usage.count += 1
    if item.is_open() { usage.is_unsure = true }
  }

  found.values()
}

const most_suggestions = 8

// The leftovers that look like whole names, with the commonest first.
pub fn likely_parties(leftovers: [Leftover]) -> List<Text> {
  leftovers
    .filter(leftover => leftover.text.has(' '))
    .sorted_by(leftover => -leftover.spans.size)
    .first_items(most_suggestions)
    .map(leftover => leftover.text)
}
