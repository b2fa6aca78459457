// Reads dates that name their month, such as "the 9th of March, 2021" and "Mar. 9–11".
import time { Date }
import ./date_style { Part }
import ./day_links { Link }
import ./day_of_month
import ./months
import ./numeric_dates
import ./prose { Prose, Word, is_all_capitals }
import ./times
import ./written_dates { Precision, WrittenDate }

type Field = days | month | year

const middle_of_month = 15

pub fn read_full(prose: Prose, at: Int) -> WrittenDate? {
  read(prose, at, [:days, :month, :year], :full) else read(prose, at, [:month, :days, :year], :full)
}

pub fn read_partial(prose: Prose, at: Int) -> WrittenDate? {
  // There's no date in "Ms May 5 days later".
  if months.is_month(prose, at) and prose.follows_honorific(at) { return none }

  found = read(prose, at, [:days, :month], :no_year) else read(prose, at, [:month, :days], :no_year)
  if found is not none { return found }

  // Shifting the end of "31 February 2021" would pass it off as a real date.
  follows_day = day_of_month.read(prose, at - 1) is not none and prose.words[at].follows_space()
  if follows_day { none } else { read(prose, at, [:month, :year], :no_day) }
}

// What has been read so far. `next` is the position of the next word.
type Reading {
  next: Int,
  precision: Precision,
  year: Int = written_dates.leap_year,
  month: Int? = none,
  days: List<Int> = [],
  links: List<Text> = [],
  style: List<Part> = [],
}

fn read(prose: Prose, at: Int, fields: [Field], precision: Precision) -> WrittenDate? {
  var reading = Reading { next: at, precision }
  for i, field in fields {
    if i > 0 and not reading.read_joiner(prose, field) { return none }
    word = try prose.words.get(reading.next)
    is_read = match field {
      :days => reading.read_days(prose)
      :month => reading.read_month(word)
      :year => reading.read_year(prose)
    }

    if not is_read { return none }
  }

  var days = List<Date>()
  for day in if precision == :no_day { [middle_of_month] } else { reading.days } {
    days.push(try Date.of(reading.year, try reading.month, day))
  }

  span = prose.span(at, reading.next)
  WrittenDate { span, days, links: reading.links, style: reading.style, precision }
}

// Reads what comes before a field, such as ", " or " day of ".
fn Reading.read_joiner(edit self, prose: Prose, field: Field) -> Bool {
  fillers = if field == :days { ["the"].list() } else { ["day", "of"].list() }
  for filler in fillers {
    if prose.is_one_of(@next, [filler]) and prose.words[@next].mark().is_empty() {
      @style.push(:text(" {prose.words[@next].text}"))
      @next += 1
    }
  }

  word = prose.words.get(@next) else return false

  // Only a full date is sure enough to be followed onto the next line.
  if word.starts_paragraph() or (word.starts_line() and @precision != :full) { return false }
  is_after_short_month = @style.last() is some(:month_name(true, _))
  mark = if is_after_short_month { word.mark().trim_prefix(".") } else { word.mark() }
  @style.push(:text(if word.starts_line() { "{word.mark()} " } else { word.gap }))
  is_dotted =
    @precision == :full and word.gap == "." and @first_joiner() == "." and not @days.is_empty()
  is_dotted or mark is "" | "-" | "/" or (field == :year and mark is "," | "'" | "’")
}

fn Reading.read_month(edit self, word: Word) -> Bool {
  @month = months.number_of(word)
  if @month is none { return false }
  @style.push(:month_name(months.is_abbreviated(word), is_all_capitals(word.text)))
  @next += 1
  word.is_capitalized() or @precision == :full
}

fn Reading.read_year(edit self, prose: Prose) -> Bool {
  (before, word) = (prose.words[@next - 1], prose.words[@next])
  follows_month = @style[@style.size - 2] is :month_name(_, _)
  if times.is_hours(prose, @next) { return false }
  @year = written_dates.read_year(word.text) else return false
  is_short = word.text.size == 2
  @style.push(:year(is_short))
  @next += 1

  // Two digits are a year in 9-Mar-21, Mar '21 and 9 Mar 21, but not in "March 9-11".
  not is_short
    or word.mark() is "'" | "’"
    or (@precision == :full and word.gap is "-" | "/" | "." and word.gap == @first_joiner())
    or (@precision == :full
      and follows_month
      and before.follows_closely()
      and word.follows_closely())
}

fn Reading.first_joiner(self) -> Str {
  for part in @style {
    if part is :text(text) { return text }
  }

  ""
}

// Reads one day, or several that go up, as in "9th", "9–11" and "9, 10 and 14".
fn Reading.read_days(edit self, prose: Prose) -> Bool {
  (at, first) = (@next, prose.words[@next])
  day = day_of_month.read(prose, at) else return false
  is_after_month = @month is not none

  // "In March second thoughts set in" has no date, so here a day in words needs a year.
  if not first.is_number() and @precision != :full and is_after_month { return false }
  @days.push(day.number)
  @style.push(:day(first.text.starts_with("0")))
  if day.is_ordinal { @style.push(:ordinal_suffix) }
  @next = day.end

  // In Mar-9-21 the next number is the year.
  if is_after_month and first.gap is "-" | "/" { return true }

  // This number isn't a day in "10:15 to 16 March" or "25/3 to 27 March". Any other slash before it
  // may join days, as in "14/15 and 16 March".
  if day_of_month.ends_number(prose, at) or numeric_dates.is_day_and_month(prose, at - 1) {
    return true
  }

  var ahead = copy self
  while ahead.read_another_day(prose) is some(link) {
    // A list doesn't end with a comma, so "paragraph 3, 9 March" is just the one day.
    if not link.is_comma() { self = copy ahead }
  }

  true
}

// Returns the link that led to the day, if there is one.
fn Reading.read_another_day(edit self, prose: Prose) -> Link? {
  link = try day_links.read(prose, @next)
  is_before_month = @month is none
  if not link.joins_named_days(is_before_month) { return none }
  day = try day_of_month.read(prose, link.end())
  if day.number <= @days[@days.size - 1] { return none }

  // In "March 22 to 25.3.21" the 25 belongs to a date of its own.
  if numeric_dates.read(prose, link.end(), :day_first) is not none { return none }

  @links.push(link.as_typed(prose))
  @days.push(day.number)
  @next = day.end
  link
}
