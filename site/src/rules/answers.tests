import ./mentions { Candidate }
import ./prose { Span }

fn mention_of(ids: [Int]) -> Mention {
  candidates = ids.map(party => Candidate { party, form: :surname })
  Mention {
    span: Span { start: 0, end: 3 },
    words: ["ito"],
    candidates,
    is_possessive: false,
    doubt: none,
  }
}

test "an answer is followed, unless its party has gone" {
  expect decide(mention_of([1, 2]), :means([2])) == some(:means([2]))
  expect decide(mention_of([1, 2]), :means([1, 2])) == some(:means([1, 2]))
  expect decide(mention_of([1]), :leave) == some(:leave)
  expect decide(mention_of([1]), :means([2])) is none
}

// Where the answer for the "Ito" in "Then Ito left." is after an edit.
fn carried_to(after: Str) -> List<Int> {
  answer = Answered { start: 15, end: 18, answer: :leave }
  carry_over([answer], "Ito came.\nThen Ito left.", after).map(given => given.start)
}

test "an answer follows its line, and is forgotten if that changes" {
  expect carried_to("Ito came late.\nThen Ito left.\nThe end.") == [20]
  expect carried_to("Then Ito left.\nIto came.") == [5]
  expect carried_to("Ito came.\nThen Ito stayed.").is_empty()
  expect carried_to("Then Ito left.\nThen Ito left.").is_empty()
}

test "an answer for one of two lines that read the same isn't given to the one that's left" {
  answer = Answered { start: 0, end: 3, answer: :leave }
  expect carry_over([answer], "Ito left.\nIto left.", "Ito left.").is_empty()
}

// With only four, an edit often repeats a line or moves one.
table Line | words: Str {
  came     | "Ito came."
  left     | "Then Ito left."
  both     | "Ito told Ito."
  longer   | "Ito came. So Ito left."
}

fn text_of(lines: [Line], line_end: Str) -> Text {
  lines.map(line => "{line.words}").join(line_end)
}

// Each "Ito" in the text, as its line, its place in that, and its place in the text.
fn itos_in(lines: [Line], line_end: Str) -> List<(Line, Int, Int)> {
  var found = List<(Line, Int, Int)>(), line_start = 0
  for line in lines {
    for column in 0..line.words.size {
      if line.words[column..].starts_with("Ito") { found.push((line, column, line_start + column)) }
    }

    line_start += line.words.size + line_end.size
  }

  found
}

test "after any edit, an answer is with the very mention that it was given for, or is gone" (
  before: List<Line>,
  after: List<Line>,
  was_windows: Bool,
) {
  if before == after { return }

  // Typing in a file from Windows drops its carriage returns.
  line_end = if was_windows { "\r\n" } else { "\n" }
  old_itos = itos_in(before, line_end)
  given = old_itos.map(((_, _, at)) => Answered { start: at, end: at + 3, answer: :means([at]) })

  var expected = List<Answered>()
  for (line, column, was_at) in old_itos {
    if before.count(other => other == line) > 1 { continue }
    [(_, _, at)] =
      itos_in(after, "\n").filter(ito => (ito.0, ito.1) == (line, column)) else continue
    expected.push(Answered { start: at, end: at + 3, answer: :means([was_at]) })
  }

  expect carry_over(given, text_of(before, line_end), text_of(after, "\n")) == expected
}
