// A matter is one document, and everything that a person has said about it.
import json { Json }
import ./answers { Answer, Answered }
import ./dates { Order }
import ./parties { Party }
import ./prose { Span }
import ./shift { Shift }

// `kept` has the folded leftovers that may stay, and `order` is none until someone chooses one.
pub type Matter {
  pub readonly document: Text = "",
  pub readonly parties: List<Party> = [],
  pub readonly answers: List<Answered> = [],
  pub kept: List<Text> = [],
  pub order: Order? = none,
  pub shift: Shift,
  next_id: Int = 1,
}
  // An id is never used twice, so an old answer can't come to mean someone new.
  claim every party in @parties { party.id < @next_id }
  claim every i in 1..@parties.size { @parties[i - 1].id < @parties[i].id }

pub Matter is Json

pub fn Matter.new(shift: Shift) -> Matter { Matter { shift } }

pub fn Matter.set_document(edit self, document: Str) {
  // What was decided about one document mustn't be taken for granted in the next.
  if not is_edit_of(@document, document) { (@order, @kept, @answers) = (none, [], []) }

  @answers = answers.carry_over(@answers, @document, document)
  @document = document
}

// Whether most of the text is still there, or most of what's left was there before. A shared
// heading isn't enough.
pub fn is_edit_of(before: Str, after: Str) -> Bool {
  new_lines = Set.of(after.lines())
  shared = Set.of(before.lines()).keys().filter(line => new_lines.has(line)).sum(line => line.size)
  shared * 2 > min(before.size, after.size) or unchanged_ends(before, after) * 2 > before.size
}

// How many bytes are the same at the front and at the back.
fn unchanged_ends(before: [u8], after: [u8]) -> Int {
  limit = min(before.size, after.size)
  var front = 0, back = 0
  while front < limit and before[front] == after[front] { front += 1 }
  while front + back < limit and before[before.size - 1 - back] == after[after.size - 1 - back] {
    back += 1
  }

  front + back
}

// Replaces the party that has this one's id. If there's none, this one is added under a new id.
pub fn Matter.put_party(edit self, party: Party) {
  if @parties.find_where(other => other.id == party.id) is some(at) {
    @parties[at] = party
  } else {
    @parties.push(Party { ..party, id: @next_id })
    @next_id += 1
  }
}

pub fn Matter.remove_party(edit self, id: Int) {
  at = @parties.find_where(party => party.id == id) else return
  @parties.remove(at)
}

pub fn Matter.answer(edit self, span: Span, answer: Answer) {
  @answers.retain(given => given.start != span.start)
  @answers.push(Answered { start: span.start, end: span.end, answer })
}
