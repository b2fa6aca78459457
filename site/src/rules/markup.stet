// Cuts a document into lines, and each line into plain words and things to mark.
import ./prose { Span }

pub type Run<T> = plain(Text) | marked(T)

// `is_spaced` is true if a blank line comes before this one.
pub data Line<T> { runs: List<Run<T>> = [], is_spaced: Bool = false }

// The marks mustn't overlap. One that has a line break in it stays in one piece.
pub fn lines<T: Copy + Owned>(text: Str, marks: [(Span, T)]) -> List<Line<T>> {
  var all: List<Line<T>> = [Line {}], done = 0
  for (span, mark) in marks.sorted_by(((span, _)) => span.start) {
    add_plain(edit all, text[done..span.start])
    all[all.size - 1].runs.push(:marked(mark))
    done = span.end
  }

  add_plain(edit all, text[done..])
  all.filter(line => not line.runs.is_empty())
}

fn add_plain<T: Copy + Owned>(edit all: List<Line<T>>, text: Str) {
  for i, part in text.split('\n').list() {
    if i > 0 {
      all.push(Line { is_spaced: all[all.size - 1].runs.is_empty() })
    }

    words = part.trim_suffix("\r")
    if not words.is_empty() { all[all.size - 1].runs.push(:plain(words)) }
  }
}
