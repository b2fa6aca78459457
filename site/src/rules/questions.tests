test "a context stops at the end of its line, or at a whole word" {
  expect context("One.\nSo Ito left.\r\nTwo.", Span { start: 8, end: 11 }) == ("So ", " left.")
  long = "{"word ".repeat(30)}Ito{" word".repeat(30)}"
  expect context(long, Span { start: 150, end: 153 })
    == ("… {"word ".repeat(17)}", "{" word".repeat(17)} …")
}
