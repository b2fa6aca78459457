// Reads dates that are all figures: 09/03/2021, 3.9.2021, 9-3-21 and 2021-03-09.
import time { Date }
import ./date_style { Part }
import ./dates { Order, WrittenDate }
import ./prose { Prose, Word }

// Reads the date that begins at this word. One that only makes sense the other way round is read
// that way, but it's given the style of `order`, so that the disguised dates all agree.
pub fn read(prose: Prose, at: Int, order: Order) -> WrittenDate? {
  figures = try figures_at(prose, at)
  span = prose.span(at, at + 3)
  between = Part.text(figures[1].gap)
  is_padded = figures.all(figure => figure.text.size > 1)
  (day, month) = (Part.day(is_padded), Part.month_number(is_padded))

  if figures[0].text.size == 4 {
    date = try date_of(figures[0], figures[1], figures[2])
    return WrittenDate { span, days: [date], style: [:year(false), between, month, between, day] }
  }

  date = try (reading(figures, order)
    else reading(figures, :day_first)
    else reading(figures, :month_first))
  (first, second) = if order == :day_first { (day, month) } else { (month, day) }
  year = Part.year(figures[2].text.size == 2)
  WrittenDate { span, days: [date], style: [first, between, second, between, year] }
}

// What a document's own dates say about their order. `shown` is the order, if some date can only be
// read one way and none says otherwise. `example` is a date that could be either of two days.
pub data Evidence { shown: Order?, example: Text? }

pub fn evidence(prose: Prose) -> Evidence {
  var orders = List<Order>(), example: Text? = none
  for date in dates.find(prose, :day_first) {
    at = prose.words.partition_point(word => word.span.start < date.span.start)
    figures = figures_at(prose, at) else continue
    match (reading(figures, :day_first), reading(figures, :month_first)) {
      (some(_), none) => orders.push_unique(:day_first)
      (none, some(_)) => orders.push_unique(:month_first)
      (one, other) => if one != other and example is none { example = "{prose.at(date.span)}" }
    }
  }

  Evidence { shown: if orders.size == 1 { orders[0] } else { none }, example }
}

// Three numbers with the same mark between them.
fn figures_at(prose: Prose, at: Int) -> [Word]? {
  figures = try prose.words.slice(at, at + 3)
  mark = figures[1].gap
  if mark.trim_chars(ascii_set(" ")) is not "/" | "-" | "." | "–" or figures[2].gap != mark {
    return none
  }

  if not figures.all(figure => figure.is_number()) { return none }
  if figures.any(figure => figure.text.size == 4) { return figures }

  // With no full year to vouch for it, this might be clause 1.2.21, or part of a longer number.
  is_clause = mark == "." and figures.any(figure => figure.text.size == 1)
  runs_on = figures[0].gap == mark or prose.words.get(at + 3)?.gap == mark
  if is_clause or runs_on { none } else { figures }
}

fn reading(figures: [Word], order: Order) -> Date? {
  match order {
    :day_first => date_of(figures[2], figures[1], figures[0])
    :month_first => date_of(figures[2], figures[0], figures[1])
  }
}

fn date_of(year: Word, month: Word, day: Word) -> Date? {
  if month.text.size > 2 or day.text.size > 2 { return none }
  Date.of(try dates.read_year(year.text), try month.text.to_int(), try day.text.to_int())
}
