// Runs the whole pipeline over a matter: find, decide, swap, and see what's left.
import ./answers { Answer }
import ./casts { Cast }
import ./date_order
import ./detail_numbers { Numbering }
import ./disguise { Disguise, Swap, is_stand_in_for, swapped }
import ./findings { Finding, Subject }
import ./key { Entry, Key, Owner }
import ./leftovers { Covered, Leftover }
import ./matter { Matter }
import ./mentions { Mention, lists_every_bearer }
import ./parties { Party }
import ./prose { Prose, Span }
import ./shift { Shift }
import ./spellings { has_in_name, has_surname, shares_surname }
import ./stand_ins
import ./written_dates { Order, WrittenDate }

// Something that was found, and what became of it. Only a name has an `answer`. `stand_in` is none
// if it's left as it was written.
pub data Item { span: Span, text: Text, subject: Subject, answer: Answer?, stand_in: Text? = none }

pub fn Item.mention(self) -> read Mention? {
  if @subject is :name(mention) { mention } else { none }
}

pub fn Item.is_open(self) -> Bool { @subject is :name(_) and @answer is none }

pub fn Item.is_left(self) -> Bool { @answer is some(:leave) }

// A name that's still open counts, since it's hidden unless someone says otherwise.
fn Item.is_hidden_name(self) -> Bool {
  @subject is :name(mention) and not mention.is_address() and not @is_left()
}

pub fn Item.owner(self) -> Owner {
  if @answer is some(:means(ids)) { return :parties(ids) }
  if @subject is :date(_) { :date } else { :detail }
}

// `unclear_date` is one that could be either of two days, if there is one. `clashes` has the case's
// stand-ins that the document itself says. The disguise is private, so that the only way to get at
// it is `outgoing`.
pub type Review {
  pub readonly cast: Cast,
  pub readonly items: List<Item>,
  pub readonly leftovers: List<Leftover>,
  pub readonly order: Order?,
  pub readonly unclear_date: Text?,
  pub readonly clashes: List<Text>,
  disguise: Disguise,
}

pub fn Review.needs_order(self) -> Bool { @order is none and @unclear_date is not none }

pub fn Review.open_questions(self) -> Int {
  @items.count(item => item.is_open()) + if @needs_order() { 1 } else { 0 }
}

// The copy to send and its key, once there's nothing left to ask or to reword.
pub fn Review.outgoing(self) -> read Disguise? {
  claim (result is none)
    == (@needs_order() or not @clashes.is_empty() or any item in @items { item.is_open() })

  // There's no copy while any name is unanswered.
  claim if result is not none {
    every item in @items { item.subject is not :name(_) or item.answer is not none }
  }

  if @open_questions() == 0 and @clashes.is_empty() { @disguise } else { none }
}

spec fn is_shared_surname(mention: Mention, parties: [Party]) -> Bool {
  any a in parties {
    any b in parties {
      a.id != b.id and has_surname(a, mention.words) and has_surname(b, mention.words)
    }
  }
}

spec fn is_shared_with_firm(mention: Mention, parties: [Party]) -> Bool {
  any firm in parties { shares_surname(firm, mention.words, parties) }
}

// Whether two people's names have this mention's words in them, whichever part is the surname.
spec fn is_in_two_names(mention: Mention, parties: [Party]) -> Bool {
  any a in parties {
    any b in parties {
      a.id != b.id and has_in_name(a, mention.words) and has_in_name(b, mention.words)
    }
  }
}

// Two mentions that mean different parties never have the same stand-in.
spec fn keeps_parties_apart(items: [Item]) -> Bool {
  every a in items {
    every b in items {
      if a.answer is some(:means(these)) and b.answer is some(:means(those)) and these != those {
        a.stand_in is not none and a.stand_in != b.stand_in
      }
    }
  }
}

// Whether the items are stretches of this text, from first to last, and none overlaps another.
spec fn lie_in_order(text: [u8], items: [Item]) -> Bool {
  every later, item in items {
    item.span.end <= text.size
      and item.text == text[item.span.start..item.span.end]
      and every earlier in items[..later] { earlier.span.end <= item.span.start }
  }
}

// The text with each item that has a stand-in replaced by it, and every other byte as it was.
spec fn with_stand_ins(text: [u8], items: [Item]) -> [u8] {
  require lie_in_order(text, items)

  last = items.last() else return text
  with_stand_ins(text[..last.span.start], items[..items.size - 1])
    + (last.stand_in else last.text).bytes
    + text[last.span.end..]
}

// Whether an item is hidden unless it's to be left, and the key has its stand-in as its owner's.
spec fn is_accounted_for(item: Item, key: Key) -> Bool {
  stand_in = item.stand_in else return item.is_left()
  not item.is_left() and any entry in key.entries {
    entry.stand_in == stand_in and entry.original == item.text and entry.owner == item.owner()
  }
}

// What may be written for an item: its parties' roles, its days moved by the shift, or the kind of
// detail that it is.
spec fn is_label_for(label: Str, item: Item, cast: Cast, shift: Shift) -> Bool {
  match (item.subject, item.answer) {
    (:name(mention), some(:means(ids))) =>
      label == stand_ins.label_for(cast, mention, item.text, ids)
    (:name(_), _) => label == "Who?"
    (:date(date), _) => label == shifted(date, shift)
    (:detail(kind), _) => detail_numbers.is_numbered(label, kind)
  }
}

// A name that's among the case's stand-ins has that one, unless it's outdated.
spec fn says_its_label(item: Item, cast: Cast, matter: Matter) -> Bool {
  stand_in = item.stand_in else return true
  any label: Text {
    is_label_for(label, item, cast, matter.shift)
      and is_stand_in_for(
        stand_in,
        item.text,
        item.owner(),
        label,
        matter.starting_key().entries,
        cast.outdated(matter.earlier_entries()),
      )
  }
}

pub fn of(matter: Matter) -> Review {
  // Restoring an unedited copy reproduces the original exactly.
  claim if result.outgoing() is some(sent) { sent.key.restore(sent.text) == matter.document }

  // The copy is the original with each item replaced by its stand-in, and nothing else changed.
  claim lie_in_order(matter.document, result.items)
  claim if result.outgoing() is some(sent) {
    sent.text == with_stand_ins(matter.document, result.items)
      and every item in result.items { is_accounted_for(item, sent.key) }
  }

  // Nothing that's found stays in the copy, unless it's a name that a person has said to leave.
  claim result.items.map(item => Finding { span: item.span, subject: item.subject })
    == findings.find(Prose(matter.document), result.cast.parties, result.order else :day_first)
  claim every item in result.items {
    if item.stand_in is none {
      item.subject is :name(mention) and answers.given_for(matter.answers, mention) is some(:leave)
    }
  }

  // A capitalized word of a party's name is listed, unless it's part of something that was found.
  claim leftovers.lists_every_name(
    result.leftovers,
    Prose(matter.document),
    result.items.map(item => item.span),
    matter.parties,
  )

  // A name is replaced by the listed party's role, and every date is moved by the one shift.
  claim every item in result.items { says_its_label(item, result.cast, matter) }

  claim result.cast.parties.size == matter.parties.size
  claim every i, party in matter.parties {
    result.cast.parties[i] == Party { ..party, address: result.cast.parties[i].address }
  }

  // There's no copy of a document that says one of its case's stand-ins. Any other's key has all
  // of those, as they were.
  claim result.clashes.is_empty()
    == every entry in matter.earlier_entries() { not matter.document.contains(entry.stand_in) }
  claim if result.outgoing() is some(sent) {
    matter.earlier_entries().is_prefix_of(sent.key.entries)
      and sent.key.earlier == matter.starting_key().earlier
      and sent.key.document == matter.document
  }

  // An earlier party has its label, unless its role has changed.
  claim matter.earlier_cast()
    .is_relabeled_as(result.cast, matter.new_labels, matter.earlier_entries().size)
  claim every at in 0..matter.earlier_cast().parties.size {
    matter.settled_label(at) == result.cast.labels[at]
  }

  claim every i, party in matter.parties { result.cast.parties[i].carries_on(party) }

  // A surname that two parties share stays open until a person has answered for that very mention.
  claim every item in result.items {
    if item.subject is :name(mention) and is_shared_surname(mention, matter.parties) {
      item.is_open() or item.answer == answers.given_for(matter.answers, mention)
    }
  }

  // So does a person's surname that's anywhere in an organization's names, and both are offered.
  claim every item in result.items {
    if item.subject is :name(mention) and is_shared_with_firm(mention, matter.parties) {
      item.is_open() or item.answer == answers.given_for(matter.answers, mention)
    }
  }

  claim every item in result.items {
    if item.subject is :name(mention) { lists_every_bearer(mention, matter.parties) }
  }

  // So does any other part of two people's names, in case the page has mistaken their surnames.
  claim every item in result.items {
    if item.subject is :name(mention) and is_in_two_names(mention, matter.parties) {
      item.is_open() or item.answer == answers.given_for(matter.answers, mention)
    }
  }

  claim matter.order is none or result.order == matter.order
  claim keeps_parties_apart(result.items)

  prose = Prose(matter.document)
  cast = matter.earlier_cast().joined_by(
    findings.with_addresses(prose, matter.parties),
    matter.earlier_entries(),
    matter.new_labels,
  )
  evidence = date_order.evidence(prose)
  order = matter.order else evidence.shown
  found = findings.find(prose, cast.parties, order else :day_first)
  prove every finding in found {
    if finding.subject is :name(mention) { lists_every_bearer(mention, matter.parties) }
  } by {
    addresses_change_no_bearer(matter.parties, cast.parties)
  }

  prove every a in matter.parties {
    every b in matter.parties { a.id != b.id or a.kind == b.kind }
  }

  prove every finding in found {
    if finding.subject is :name(mention) and is_shared_with_firm(mention, matter.parties) {
      mention.candidates.size != 1
    }
  }

  (items, disguised) = hide(matter, cast, found.map(finding => decide(prose, finding, matter)))
  clashes = matter.clashes()

  // The starting key only leaves out a stand-in that clashes.
  prove if clashes.is_empty() { matter.earlier_entries().is_prefix_of(disguised.key.entries) }

  covered = Covered {
    spans: found.map(finding => finding.span),
    dates: found.filter_map(finding => finding.date()),
    names: items.filter(item => item.is_hidden_name()).map(item => item.span),
  }

  Review {
    cast,
    items,
    leftovers: leftovers.find(prose, covered, parties: matter.parties),
    order,
    unclear_date: evidence.example,
    clashes,
    disguise: disguised,
  }
}

// Once a party has a label that it never had before, its every stand-in says that, even for a
// spelling that the case already has. `of` claims the first two conditions below.
pub proof fn new_label_is_used(matter: Matter, earlier: Cast, cast: Cast, at: Int, item: Item) {
  spec carried = matter.earlier_entries()

  require says_its_label(item, cast, matter)
  require earlier.is_relabeled_as(cast, matter.new_labels, carried.size)
  require matter.starting_key() returns _
  require cast.outdated(carried) returns _
  require 0 <= at < earlier.parties.size and earlier.parties[at].id == cast.parties[at].id
  require earlier.labels[at] != cast.labels[at]
  require every was in cast.former { was.label != cast.labels[at] }

  claim if item.stand_in is some(stand_in)
      and item.subject is :name(mention)
      and item.answer is some(:means(ids))
      and ids.has(cast.parties[at].id) {
    key.is_labeled(stand_in, stand_ins.label_for(cast, mention, item.text, ids))
  }

  prove every place in 0..carried.size { cast.has_new_label_since(cast.parties[at].id, place) }
  prove every entry in matter.starting_key().entries { carried.has(entry) }
  some(:means(meant)) = item.answer else return
  if item.stand_in is none or not meant.has(cast.parties[at].id) { return }
  prove every place in 0..carried.size {
    any id in meant { cast.has_new_label_since(id, place) }
  }

  prove every entry in carried {
    entry.owner != item.owner() or cast.outdated(carried).has(entry.stand_in)
  }

  prove key.entry_for_name(
    matter.starting_key().entries,
    item.text,
    item.owner(),
    cast.outdated(carried),
  ) is none
}

proof fn addresses_change_no_bearer(listed: [Party], gathered: [Party]) {
  require gathered.size == listed.size
  require every i, party in listed {
    gathered[i] == Party { ..party, address: gathered[i].address }
  }

  claim every mention: Mention {
    if lists_every_bearer(mention, gathered) { lists_every_bearer(mention, listed) }
  }
}

fn decide(prose: Prose, finding: Finding, matter: Matter) -> Item {
  answer = match finding.subject {
    :name(mention) => answers.decide(mention, answers.given_for(matter.answers, mention))
    else => none
  }

  Item { span: finding.span, text: prose.at(finding.span), subject: finding.subject, answer }
}

// Returns the items with their stand-ins, and the disguise that those are in.
fn hide(matter: Matter, cast: Cast, items: [Item]) -> (List<Item>, Disguise) {
  proved require lie_in_order(matter.document, items)
  claim result.1.key.restore(result.1.text) == matter.document
  claim matter.starting_key().entries.is_prefix_of(result.1.key.entries)
  claim result.1.key.earlier == matter.starting_key().earlier
  claim result.1.key.document == matter.document
  claim result.0.size == items.size
  claim every i, item in items {
    result.0[i] == Item { ..item, stand_in: result.0[i].stand_in }
  }

  claim result.1.text == with_stand_ins(matter.document, result.0)
  claim every item in result.0 { is_accounted_for(item, result.1.key) }
  claim every item in result.0 { says_its_label(item, cast, matter) }

  claim keeps_parties_apart(result.0)

  wanted = items.filter(item => not item.is_left())
  swaps = swaps_for(wanted, cast, matter.shift, matter.earlier_entries())
  outdated = cast.outdated(matter.earlier_entries())
  disguised = disguise.disguise(matter.starting_key(), swaps, stand_ins.spares(cast), outdated)
  all = hand_out(items, disguised.stand_ins)
  prove every item in hidden(all) { is_accounted_for(item, disguised.key) }
  proof left_items_change_nothing(matter.document, all, swaps, disguised.stand_ins)

  (all, disguised)
}

// Gives the stand-ins, in turn, to the items that aren't left.
fn hand_out(items: [Item], stand_ins: [Text]) -> List<Item> {
  spec wanted = items.filter(item => not item.is_left())
  proved require stand_ins.size == wanted.size
  claim result.size == items.size and hidden(result).size == wanted.size
  claim every i, item in items {
    result[i] == Item { ..item, stand_in: result[i].stand_in }
      and (result[i].stand_in is none) == item.is_left()
  }

  claim every i, item in wanted { hidden(result)[i] == Item { ..item, stand_in: stand_ins[i] } }

  var all = List<Item>(), used = 0
  for at, item in items {
    invariant used == items[..at].count(other => not other.is_left()) and hidden(all).size == used
    invariant every i in 0..used {
      hidden(all)[i] == Item { ..wanted[i], stand_in: stand_ins[i] }
    }

    if item.is_left() {
      all.push(Item { ..item, stand_in: none })
    } else {
      prove wanted
        == items[..at].filter(other => not other.is_left())
          + items[at..].filter(other => not other.is_left())
      prove wanted[used] == item
      all.push(Item { ..item, stand_in: stand_ins[used] })
      used += 1
    }
  }

  all
}

spec fn hidden(items: [Item]) -> [Item] { items.filter(item => item.stand_in is not none) }

// Swapping just the hidden items gives the same text as going through them all.
proof fn left_items_change_nothing(text: [u8], items: [Item], swaps: [Swap], stand_ins: [Text]) {
  require lie_in_order(text, items)
  require disguise.are_in_order(swaps) and every swap in swaps { swap.end <= text.size }
  require swaps.size == hidden(items).size and stand_ins.size == swaps.size
  require every i, item in hidden(items) {
    (swaps[i].start, swaps[i].end) == (item.span.start, item.span.end)
      and item.stand_in == stand_ins[i]
  }

  claim with_stand_ins(text, items) == swapped(text, swaps, stand_ins)
  decreases items.size

  last = items.last() else return
  earlier = items[..items.size - 1]
  count = hidden(earlier).size
  left_items_change_nothing(text[..last.span.start], earlier, swaps[..count], stand_ins[..count])
}

fn swaps_for(items: [Item], cast: Cast, shift: Shift, carried: [Entry]) -> List<Swap> {
  claim result.size == items.size
  claim every i, item in items {
    result[i].owner == item.owner()
      and result[i].start == item.span.start
      and result[i].end == item.span.end
  }

  claim every i, item in items { is_label_for(result[i].label, item, cast, shift) }

  var swaps = List<Swap>(), numbering = Numbering(cast, carried)
  for item in items {
    label = match (item.subject, item.answer) {
      (:name(mention), some(:means(ids))) => stand_ins.label_for(cast, mention, item.text, ids)
      (:name(_), _) => "Who?"
      (:date(date), _) => shifted(date, shift)
      (:detail(kind), _) => numbering.label(kind, item.text)
    }

    swaps.push(Swap { start: item.span.start, end: item.span.end, owner: item.owner(), label })
  }

  swaps
}

fn shifted(date: WrittenDate, shift: Shift) -> Text {
  claim if date.rewrite(day => shift.apply(day)) returns moved { result == moved }

  date.rewrite(day => shift.apply(day))
}
