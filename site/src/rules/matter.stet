// A matter is one document, and everything that a person has said about it.
import json { Json }
import ./answers { Answer, Answered }
import ./dates { Order }
import ./parties { Party }
import ./prose { Span }
import ./shift { Shift }

// `kept` has the folded leftovers that may stay, and `order` is none until someone chooses one.
pub type Matter {
  pub readonly document: Text = "",
  pub readonly parties: List<Party> = [],
  pub readonly answers: List<Answered> = [],
  pub kept: List<Text> = [],
  pub order: Order? = none,
  pub shift: Shift,
  next_id: Int = 1,
}
  // An id is never used twice, so an old answer can't come to mean someone new.
  claim every party in @parties { party.id < @next_id }
  claim every i in 1..@parties.size { @parties[i - 1].id < @parties[i].id }

pub Matter is Json

pub fn Matter.new(shift: Shift) -> Matter { Matter { shift } }

pub fn Matter.set_document(edit self, document: Str) {
  // What was decided about one document mustn't be taken for granted in the next.
  lines = Set.of(document.lines().filter(line => not line.is_blank()).map(line => "{line}"))
  if not @document.lines().any(line => lines.has(line)) { (@order, @kept) = (none, []) }

  @answers = answers.carry_over(@answers, @document, document)
  @document = document
}

// Replaces the party that has this one's id. If there's none, this one is added under a new id.
pub fn Matter.put_party(edit self, party: Party) {
  if @parties.find_where(other => other.id == party.id) is some(at) {
    @parties[at] = party
  } else {
    @parties.push(Party { ..party, id: @next_id })
    @next_id += 1
  }
}

pub fn Matter.remove_party(edit self, id: Int) {
  at = @parties.find_where(party => party.id == id) else return
  @parties.remove(at)
}

pub fn Matter.answer(edit self, span: Span, answer: Answer) {
  @answers.retain(given => given.start != span.start)
  @answers.push(Answered { start: span.start, end: span.end, answer })
}
