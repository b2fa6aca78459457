test "marks stay in their lines, and blank lines become space" {
  marks = [(Span { start: 7, end: 10 }, 2), (Span { start: 0, end: 1 }, 1)]
  expect lines("a b\r\n\r\nc\nd e\nf", marks) == [
    Line { runs: [:marked(1), :plain(" b")] },
    Line { runs: [:marked(2), :plain(" e")], is_spaced: true },
    Line { runs: [:plain("f")] },
  ]
}
