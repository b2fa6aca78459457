// Reads dates that are all figures: 09/03/2021, 3.9.2021, 9-3-21 and 2021-03-09.
import time { Date }
import ./date_style { Part }
import ./dates { Order, WrittenDate }
import ./prose { Prose, Word }

const clause_words: List<Text> = ["clause", "paragraph", "para", "section", "rule", "article", "schedule", "version"]

// Reads the date that begins at this word. One that only makes sense the other way round is read
// that way, but it's given the style of `order`, so that the disguised dates all agree.
pub fn read(prose: Prose, at: Int, order: Order) -> WrittenDate? {
  figures = try figures_at(prose, at)
  span = prose.span(at, at + 3)
  between = Part.text(figures[1].gap)
  is_padded = figures.all(figure => figure.text.size > 1)
  (day, month) = (Part.day(is_padded), Part.month_number(is_padded))

  if figures[0].text.size == 4 {
    date = try date_of(figures[0], figures[1], figures[2])
    return WrittenDate { span, days: [date], style: [:year(false), between, month, between, day] }
  }

  if names_clause(prose, at, figures) { return none }
  date = try (reading(figures, order)
    else reading(figures, :day_first)
    else reading(figures, :month_first))
  (first, second) = if order == :day_first { (day, month) } else { (month, day) }
  year = Part.year(figures[2].text.size == 2)
  WrittenDate { span, days: [date], style: [first, between, second, between, year] }
}

// What a document's own dates say about their order. `shown` is the order, if some date can only be
// read one way and none says otherwise. `example` is a date that could be either of two days.
pub data Evidence { shown: Order?, example: Text? }

pub fn evidence(prose: Prose) -> Evidence {
  var orders = List<Order>(), example: Text? = none
  for date in dates.find(prose, :day_first) {
    at = prose.words_before(date.span.start)
    figures = figures_at(prose, at) else continue
    match (reading(figures, :day_first), reading(figures, :month_first)) {
      (some(_), none) => if not is_doubtful(figures) { orders.push_unique(:day_first) }
      (none, some(_)) => if not is_doubtful(figures) { orders.push_unique(:month_first) }
      (one, other) => if one != other and example is none { example = "{prose.at(date.span)}" }
    }
  }

  Evidence { shown: if orders.size == 1 { orders[0] } else { none }, example }
}

// 25.3.21 may be an item's number after all, so it's no guide to the dates around it.
fn is_doubtful(figures: [Word]) -> Bool {
  is_short_and_dotted(figures) and figures.any(figure => figure.text.size == 1)
}

// Whether the three words from here would be a date, if they didn't follow a word such as "clause".
pub fn is_clause_number(prose: Prose, at: Int) -> Bool {
  figures = figures_at(prose, at) else return false
  names_clause(prose, at, figures) and Order.all.any(order => reading(figures, order) is not none)
}

fn names_clause(prose: Prose, at: Int, figures: [Word]) -> Bool {
  before = prose.words.get(at - 1) else return false
  is_short_and_dotted(figures)
    and figures[0].follows_closely()
    and clause_words.has(before.folded.trim_suffix("s"))
}

fn is_short_and_dotted(figures: [Word]) -> Bool {
  figures[1].gap == "." and figures.all(figure => figure.text.size <= 2)
}

// Three numbers with the same mark between them.
fn figures_at(prose: Prose, at: Int) -> [Word]? {
  figures = try prose.words.slice(at, at + 3)
  mark = figures[1].gap
  if mark.trim_chars(ascii_set(" ")) is not "/" | "-" | "." | "–" or figures[2].gap != mark {
    return none
  }

  if not figures.all(figure => figure.is_number()) { return none }
  if figures.any(figure => figure.text.size == 4) { return figures }

  // With no full year to vouch for it, this might be part of a longer number or a reference. A full
  // stop beside a word is only a missing space, as in "DOB.25.7.61".
  runs_back = figures[0].gap == mark and (mark != "." or prose.is_number(at - 1))
  runs_on = prose.words.get(at + 3)?.gap == mark and (mark != "." or prose.is_number(at + 3))
  if runs_back or runs_on { none } else { figures }
}

fn reading(figures: [Word], order: Order) -> Date? {
  match order {
    :day_first => date_of(figures[2], figures[1], figures[0])
    :month_first => date_of(figures[2], figures[0], figures[1])
  }
}

fn date_of(year: Word, month: Word, day: Word) -> Date? {
  if month.text.size > 2 or day.text.size > 2 { return none }
  Date.of(try dates.read_year(year.text), try month.text.to_int(), try day.text.to_int())
}
