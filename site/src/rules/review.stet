// Runs the whole pipeline over a matter: find, decide, swap, and see what's left.
import ./answers { Answer }
import ./dates { Order }
import ./disguise { Disguise, Swap }
import ./findings { Finding, Subject }
import ./key { Owner }
import ./leftovers { Leftover }
import ./matter { Matter }
import ./mentions { Mention }
import ./numeric_dates
import ./parties { Party }
import ./prose { Prose, Span }
import ./shift { Shift }
import ./spellings { has_surname }
import ./stand_ins { Cast, Numbering }

// Something that was found, and what became of it. Only a name has an `answer`. `stand_in` is none
// if it's left as it was written.
pub data Item { span: Span, text: Text, subject: Subject, answer: Answer?, stand_in: Text? = none }

pub fn Item.mention(self) -> read Mention? {
  if @subject is :name(mention) { mention } else { none }
}

pub fn Item.is_open(self) -> Bool { @subject is :name(_) and @answer is none }

pub fn Item.is_left(self) -> Bool { @answer is some(:leave) }

pub fn Item.owner(self) -> Owner {
  if @answer is some(:means(ids)) { return :parties(ids) }
  if @subject is :date(_) { :date } else { :detail }
}

// `unclear_date` is one that could be either of two days, if there is one. The disguise is private,
// so that the only way to get at it is `outgoing`.
pub type Review {
  pub readonly cast: Cast,
  pub readonly items: List<Item>,
  pub readonly leftovers: List<Leftover>,
  pub readonly order: Order?,
  pub readonly unclear_date: Text?,
  disguise: Disguise,
}

pub fn Review.needs_order(self) -> Bool { @order is none and @unclear_date is not none }

pub fn Review.open_questions(self) -> Int {
  @items.count(item => item.is_open()) + if @needs_order() { 1 } else { 0 }
}

// The copy to send and its key, once there's nothing left to ask.
pub fn Review.outgoing(self) -> read Disguise? {
  claim (result is none) == (@needs_order() or any item in @items { item.is_open() })

  if @open_questions() == 0 { @disguise } else { none }
}

spec fn is_shared_surname(mention: Mention, parties: [Party]) -> Bool {
  any a in parties {
    any b in parties {
      a.id != b.id and has_surname(a, mention.words) and has_surname(b, mention.words)
    }
  }
}

// Two mentions that mean different parties never have the same stand-in.
spec fn keeps_parties_apart(items: [Item]) -> Bool {
  every a in items {
    every b in items {
      if a.answer is some(:means(these)) and b.answer is some(:means(those)) and these != those {
        a.stand_in is not none and a.stand_in != b.stand_in
      }
    }
  }
}

pub fn of(matter: Matter) -> Review {
  // Restoring an unedited copy reproduces the original exactly.
  claim if result.outgoing() is some(sent) { sent.key.restore(sent.text) == matter.document }

  // A surname that two parties share stays open until a person has answered for that very mention.
  claim every item in result.items {
    if item.subject is :name(mention) and is_shared_surname(mention, matter.parties) {
      item.is_open() or item.answer == answers.given_for(matter.answers, mention)
    }
  }

  claim keeps_parties_apart(result.items)

  prose = Prose(matter.document)
  cast = Cast(findings.with_addresses(prose, matter.parties))
  evidence = numeric_dates.evidence(prose)
  order = matter.order else evidence.shown
  found = findings.find(prose, cast.parties, order else :day_first)
  (items, disguised) = hide(matter, cast, found.map(finding => decide(prose, finding, matter)))

  Review {
    cast,
    items,
    leftovers: leftovers.find(prose, found.map(finding => finding.span)),
    order,
    unclear_date: evidence.example,
    disguise: disguised,
  }
}

fn decide(prose: Prose, finding: Finding, matter: Matter) -> Item {
  answer = match finding.subject {
    :name(mention) => answers.decide(mention, answers.given_for(matter.answers, mention))
    else => none
  }

  Item { span: finding.span, text: prose.at(finding.span), subject: finding.subject, answer }
}

// Returns the items with their stand-ins, and the disguise that those are in.
fn hide(matter: Matter, cast: Cast, items: [Item]) -> (List<Item>, Disguise) {
  claim result.1.key.restore(result.1.text) == matter.document
  claim keeps_parties_apart(result.0)
  claim every item in result.0 {
    any given in items {
      item.subject == given.subject and item.answer == given.answer
    }
  }

  wanted = items.filter(item => not item.is_left())
  disguised =
    disguise.disguise(matter.document, swaps_for(wanted, cast, matter.shift), cast.spares())
  hidden = List.filled_by(wanted.size, i => Item { ..wanted[i], stand_in: disguised.stand_ins[i] })
  all = hidden + items.filter(item => item.is_left())

  (all.sorted_by(item => item.span.start), disguised)
}

fn swaps_for(items: [Item], cast: Cast, shift: Shift) -> List<Swap> {
  claim result.size == items.size
  claim every i, item in items { result[i].owner == item.owner() }

  var swaps = List<Swap>(), numbering = Numbering()
  for item in items {
    label = match (item.subject, item.answer) {
      (:name(mention), some(:means(ids))) => cast.label_for(mention, item.text, ids)
      (:name(_), _) => "Who?"
      (:date(date), _) => date.rewrite(day => shift.apply(day))
      (:detail(kind), _) => numbering.label(kind, item.text)
    }

    swaps.push(Swap { start: item.span.start, end: item.span.end, owner: item.owner(), label })
  }

  swaps
}
