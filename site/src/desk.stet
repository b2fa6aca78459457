// The matter that's open, and every way in which the page changes it.
import storage
import extra/undo
import ./rules/answers { Answer }
import ./rules/label_changes
import ./rules/matter { Matter }
import ./rules/parties { Party }
import ./rules/prose { Span }
import ./rules/review
import ./rules/sample
import ./rules/shift { Shift }
import ./rules/written_dates { Order }

var first_shift = random_shift()

// The matter outlasts a reload, but it's confidential, so it goes when the tab is closed.
live saved = storage.slot("matter", Matter(@first_shift), area: :session)

pub live current = @saved.value
pub live reviewed = review.of(@current)
pub live unchecked = @reviewed.leftovers.filter(leftover => not @current.kept.has(leftover.folded))
pub live changed_labels = label_changes.between(@current.earlier_cast(), @reviewed.cast)

var history = undo.History<Matter>.new(max_steps: 100)
var is_typing = false

pub live can_undo = @history.can_undo()

fn random_shift(previous: Shift? = none) -> Shift {
  shift.pick(Random.below(1_000_000), previous: previous)
}

// Makes a change as one step that can be undone.
fn change(make_change: fn(edit Matter)) {
  var changed = copy @current
  @history.change(edit changed, make_change)
  @saved.set(changed)
  @is_typing = false
}

pub fn undo_last() {
  var earlier = copy @current
  if @history.undo(edit earlier) { @saved.set(earlier) }
  @is_typing = false
}

// A whole burst of typing is one step.
pub fn type_document(text: Str) {
  if not @is_typing { @history.record(@current) }
  @is_typing = true
  var changed = copy @current
  changed.set_document(text)
  @saved.set(changed)
}

pub fn replace_document(text: Str) { change(it => it.set_document(text)) }

pub fn load_sample() {
  loaded = sample.matter(random_shift())
  change(it => it = copy loaded)
}

// Puts the next document of a case in place of whatever is open.
pub fn go_on(next: Matter) { change(it => it = copy next) }

// This forgets the history too, since the point is to leave nothing behind.
pub fn clear() {
  @saved.set(Matter(random_shift()))
  @history.clear()
  @is_typing = false
}

pub fn put_party(party: Party) { change(it => it.put_party(party)) }

pub fn remove_party(id: Int) { change(it => it.remove_party(id)) }

pub fn answer(spans: [Span], given: Answer) {
  change(it => for span in spans { it.answer(span, given) })
}

pub fn set_kept(folded: Str, is_kept: Bool) {
  change(it => if is_kept {
    it.kept.push_unique(folded)
  } else {
    it.kept.retain(word => word != folded)
  })
}

pub fn set_order(order: Order) { change(it => it.order = order) }

pub fn shift_again() {
  next = random_shift(previous: @current.shift)
  change(it => it.set_shift(next))
}
