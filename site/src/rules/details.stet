// Finds contact details by their shape, whether or not anyone listed them.
import ./named_dates
import ./prose { Prose, Span, is_all_capitals }
import ./vocabulary

pub table Kind | label: Str {
  street       | "Address"
  postcode     | "Postcode"
  email        | "Email"
  phone        | "Phone"
  web          | "Web address"
}

pub data Detail { span: Span, kind: Kind }

pub fn find(prose: Prose) -> List<Detail> {
  claim every detail in result { detail.kind != :web }

  var found = List<Detail>(), done = 0
  for first in 0..prose.words.size {
    if first < done { continue }
    for kind in Kind.all {
      done = end_of(kind, prose, first) else continue
      found.push(Detail { span: with_prefix(prose, prose.span(first, done), kind), kind })
      break
    }
  }

  found
}

// The position after the last word of a detail that begins at `first`.
fn end_of(kind: Kind, prose: Prose, first: Int) -> Int? {
  match kind {
    :street => street_end(prose, first)
    :postcode => postcode_end(prose, first)
    :email => email_end(prose, first)
    :phone => phone_end(prose, first)
    :web => none  // These are for web_addresses.stet to find.
  }
}

// A phone number's "+" or "(" comes before its first word.
fn with_prefix(prose: Prose, span: Span, kind: Kind) -> Span {
  has_prefix = kind == :phone and prose.text[..span.start].last_bytes(1) is "+" | "("
  is_whole = prose.text[..span.start].ends_with("+") or prose.at(span).has(')')
  if has_prefix and is_whole { Span { ..span, start: span.start - 1 } } else { span }
}

// A house number such as 21b or 14-16, up to three names, and a word such as "Road".
fn street_end(prose: Prose, first: Int) -> Int? {
  if not prose.words[first].is_number() { return none }
  is_run = prose.is_number(first + 1) and prose.words[first + 1].gap is "-" | "–" | "/"
  last = if is_run { first + 1 } else { first }
  has_letter = prose.words.get(last + 1) is some(next) and next.gap.is_empty() and next.is_letter()
  name_start = if has_letter { last + 2 } else { last + 1 }
  var end: Int? = none
  for at in name_start..min(name_start + 4, prose.words.size) {
    word = prose.words[at]
    if not word.follows_space() or not word.is_capitalized() { break }
    if at > name_start and vocabulary.is_street_type(word.folded) {
      end = at + 1
    } else if vocabulary.is_ordinary(word.folded) or names_court(prose, at) {
      break
    }
  }

  end
}

// "High Street" is a street, but "High Court" isn't.
fn names_court(prose: Prose, at: Int) -> Bool {
  prose.is_one_of(at, [
    "appeal", "county", "crown", "district", "family", "high", "magistrates", "supreme",
  ]) and prose.is_one_of(at + 1, ["court"])
}

// A British postcode, such as LS6 2QT or EC1A 1BB.
fn postcode_end(prose: Prose, first: Int) -> Int? {
  if not is_all_capitals(prose.words[first].text) { return none }
  for size in [4, 5] {
    words = try prose.words.slice(first, first + size)
    shape = words.map(word => (if word.is_number() { "9" } else { "A" }).repeat(word.text.size))
    is_joined = words[1..].all(word => word.gap is "" | " ")
      and words.all(word => word.text == word.text.upper_ascii())
    if is_joined
        and shape.join("") is "A99AA" | "AA99AA" | "A999AA" | "AA999AA" | "A9A9AA" | "AA9A9AA" {
      return first + size
    }
  }

  none
}

pub fn email_end(prose: Prose, first: Int) -> Int? {
  // Only the first word of an address is tried, so a long run isn't read again for each word.
  if first > 0 and prose.words[first].gap.size <= 1 and is_in_email(prose, first) { return none }
  var end = first + 1, has_domain = false
  while end < prose.words.size and is_in_email(prose, end) {
    gap = prose.words[end].gap

    // After the domain, "--" is a dash.
    if has_domain and gap.size > 1 { break }
    if gap == "@" { has_domain = true }
    end += 1
  }

  if has_domain { end } else { none }
}

// Whether this word could be in one email address with the word before.
fn is_in_email(prose: Prose, at: Int) -> Bool {
  match prose.words[at].gap {
    "" | "." | "_" | "-" | "+" | "'" | "@" | "__" | "--" | "._" | "_." => true
    "’" => prose.words[at].folded != "s"
    else => false
  }
}

// Ten to thirteen digits that begin with 0 or +, or that are grouped as American numbers are.
fn phone_end(prose: Prose, first: Int) -> Int? {
  var groups = List<Int>()
  for i, word in prose.words[first..] {
    is_joined = i == 0 or word.gap is " " | "-" | "." | ") " | " (" | ")"
    if not word.is_number() or not is_joined or groups.sum() + word.text.size > 13 { break }
    if groups.sum() >= 10 and begins_something_else(prose, first + i) { break }
    groups.push(word.text.size)
  }

  start = prose.words[first]
  is_dialed = start.text.starts_with("0") or start.gap.ends_with("+")
  if is_dialed and groups.sum() >= 10 { return first + groups.size }
  if groups.first_items(3) == [3, 3, 4] { first + 3 } else { none }
}

// As the 3 does after a phone number in "3 times", "3 Mill Lane" and "3 May".
fn begins_something_else(prose: Prose, at: Int) -> Bool {
  is_count = prose.words[at].text.size <= 2
    and prose.words[at - 1].text.size > 2
    and prose.words.get(at + 1) is some(next)
    and next.follows_space()
    and not next.is_number()
  prose.words[at].follows_space()
    and (is_count
      or street_end(prose, at) is not none
      or named_dates.read_partial(prose, at) is not none)
}
