import ./mentions { Candidate }
import ./prose { Span }

fn mention_of(ids: [Int]) -> Mention {
  candidates = ids.map(party => Candidate { party, form: :surname })
  Mention {
    span: Span { start: 0, end: 3 },
    words: ["ito"],
    candidates,
    is_possessive: false,
    doubt: none,
  }
}

test "an answer is followed, unless its party has gone" {
  expect decide(mention_of([1, 2]), :means([2])) == some(:means([2]))
  expect decide(mention_of([1, 2]), :means([1, 2])) == some(:means([1, 2]))
  expect decide(mention_of([1]), :leave) == some(:leave)
  expect decide(mention_of([1]), :means([2])) is none
}

// Where the answer for the "Ito" in "Then Ito left." is after an edit.
fn carried_to(after: Str) -> List<Int> {
  answer = Answered { start: 15, end: 18, answer: :leave }
  carry_over([answer], "Ito came.\nThen Ito left.", after).map(given => given.start)
}

test "an answer follows its line, and is forgotten if that changes" {
  expect carried_to("Ito came late.\nThen Ito left.\nThe end.") == [20]
  expect carried_to("Then Ito left.\nIto came.") == [5]
  expect carried_to("Ito came.\nThen Ito stayed.").is_empty()
  expect carried_to("Then Ito left.\nThen Ito left.").is_empty()
}
