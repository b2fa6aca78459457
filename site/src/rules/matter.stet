// A matter is one document, and everything that a person has said about it.
import json { Json }
import ./answers { Answer, Answered }
import ./casts { Cast }
import ./expert_dates { ExpertDate }
import ./key { Entry, Key }
import ./key_file { KeyFile }
import ./parties { Party }
import ./prose { Span }
import ./shift { Shift }
import ./written_dates { Order }

// `kept` has the folded leftovers that may stay, and `order` is none until someone chooses one.
// `earlier` is the key that it goes on from, unless it's the first document of its case.
// `new_labels` has the label of each earlier party whose role this document changes, by its id.
// It's chosen when the role is, so that a later change can't take it away.
// `expert_dates` has the dates that the expert wrote, if it began as their draft.
pub type Matter {
  pub readonly document: Text = "",
  pub readonly parties: List<Party> = [],
  pub readonly answers: List<Answered> = [],
  pub kept: List<Text> = [],
  pub order: Order? = none,
  pub readonly shift: Shift,
  pub readonly earlier: KeyFile? = none,
  pub readonly new_labels: Map<Int, Text> = Map(),
  pub expert_dates: List<ExpertDate> = [],
  next_id: Int = 1,
}
  // An id is never used twice, so an old answer can't come to mean someone new.
  claim every party in @parties { party.id < @next_id }
  claim every i in 1..@parties.size { @parties[i - 1].id < @parties[i].id }
  // A case keeps its shift, and none of its parties is renamed or removed.
  claim if @earlier is some(file) {
    @shift == file.shift
      and file.carried is some(carried)
      and carried.parties.size <= @parties.size
      and every i, party in carried.parties { @parties[i].carries_on(party) }
  }

pub Matter is Json

pub fn Matter.new(shift: Shift) -> Matter { Matter { shift } }

// The empty document that comes next in this key's case, or none if the key can't be continued.
pub fn following(file: KeyFile) -> Matter? {
  claim (result is none) == (file.cast() is none)
  claim if result is some(next) and file.carried is some(carried) {
    next.earlier == file and next.parties == carried.parties and next.kept == carried.kept
  }

  // No answer carries over, and nor does the order of figures.
  claim if result is some(next) { next.answers.is_empty() and next.order is none }

  cast = try file.cast()
  Matter {
    parties: cast.parties,
    kept: (try file.carried).kept,
    shift: file.shift,
    earlier: file,
    next_id: (cast.parties.last()?.id else 0) + 1,
  }
}

pub fn Matter.earlier_cast(self) -> Cast {
  file = @earlier else return Cast()
  file.cast() else panic("a case went on from a damaged key")
}

// The party with this id as the earlier documents left it, if they had it.
pub fn Matter.earlier_party(self, id: Int) -> Party? {
  @earlier?.carried?.parties.first_where(party => party.id == id)
}

// The label in this document of the earlier party at this position.
pub spec fn Matter.settled_label(self, at: Int) -> Text? {
  carried = try @earlier?.carried
  known = try carried.parties.get(at)
  if @parties.get(at)?.role == known.role {
    carried.labels.get(at)
  } else {
    @new_labels.get(known.id)
  }
}

pub fn Matter.earlier_entries(self) -> [Entry] {
  if @earlier is some(file) { file.key.entries } else { [] }
}

// The key before any of this document's stand-ins are in it.
pub fn Matter.starting_key(self) -> Key {
  file = @earlier else return Key(@document)
  file.key.followed_by(@document, file.code, file.order)
}

// The case's stand-ins that this document says itself.
pub fn Matter.clashes(self) -> List<Text> {
  claim result.is_empty()
    == every entry in @earlier_entries() { not @document.contains(entry.stand_in) }
  claim if result.is_empty() { @starting_key().entries == @earlier_entries() }

  @earlier_entries().map(entry => entry.stand_in).filter(stand_in => @document.contains(stand_in))
}

// A case's shift is settled by its first document.
pub fn Matter.set_shift(edit self, shift: Shift) {
  if @earlier is none { @shift = shift }
}

pub fn Matter.set_document(edit self, document: Str) {
  // The expert knows their own dates, whatever text those are cut from or pasted into.
  claim @expert_dates == old @expert_dates

  // What was decided about one document mustn't be taken for granted in the next.
  if not is_edit_of(@document, document) {
    (@order, @kept, @answers) = (none, @earlier?.carried?.kept else [], [])
  }

  @answers = answers.carry_over(@answers, @document, document)
  @document = document
}

// Whether most of the text is still there, or most of what's left was there before. A shared
// heading isn't enough.
pub fn is_edit_of(before: Str, after: Str) -> Bool {
  new_lines = Set.of(after.lines())
  shared = Set.of(before.lines()).keys().filter(line => new_lines.has(line)).sum(line => line.size)
  shared * 2 > min(before.size, after.size) or unchanged_ends(before, after) * 2 > before.size
}

// How many bytes are the same at the front and at the back.
fn unchanged_ends(before: [u8], after: [u8]) -> Int {
  limit = min(before.size, after.size)
  var front = 0, back = 0
  while front < limit and before[front] == after[front] { front += 1 }
  while front + back < limit and before[before.size - 1 - back] == after[after.size - 1 - back] {
    back += 1
  }

  front + back
}

// Replaces the party that has this one's id. If there's none, this one is added under a new id.
pub fn Matter.put_party(edit self, party: Party) {
  // Changing one party's role leaves every other earlier party's label as it was.
  claim every at, other in old @parties {
    other.id == party.id or @settled_label(at) == old @settled_label(at)
  }

  claim (@answers, @kept, @order, @shift) == old (@answers, @kept, @order, @shift)

  if @parties.find_where(other => other.id == party.id) is some(at) {
    earlier = @earlier_party(party.id)
    if earlier is some(known) and party.role != @parties[at].role {
      if party.role == known.role {
        _ = @new_labels.swap_remove(party.id)
      } else {
        cast = @earlier_cast().joined_by(@parties, @earlier_entries(), @new_labels)
        @new_labels[party.id] = cast.label_in_new_role(party, @earlier_entries())
      }
    }

    @parties[at] = earlier?.with_gains(party) else party
  } else {
    @parties.push(Party { ..party, id: @next_id })
    @next_id += 1
  }
}

pub fn Matter.remove_party(edit self, id: Int) {
  if @earlier_party(id) is not none { return }
  at = @parties.find_where(party => party.id == id) else return
  @parties.remove(at)
}

pub fn Matter.answer(edit self, span: Span, answer: Answer) {
  @answers.retain(given => given.start != span.start)
  @answers.push(Answered { start: span.start, end: span.end, answer })
}
