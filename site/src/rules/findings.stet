// Puts the names, dates and details that were found into one list, in which nothing overlaps.
import ./dates
import ./details { Detail }
import ./mentions { Mention, has_own_words, lists_every_bearer }
import ./months
import ./parties { Party }
import ./prose { Prose, Span, squeeze }
import ./vocabulary
import ./web_addresses
import ./written_dates { Order, WrittenDate }

pub type Subject = name(Mention) | date(WrittenDate) | detail(details.Kind)

pub data Finding { span: Span, subject: Subject }

pub fn Finding.date(self) -> WrittenDate? {
  if @subject is :date(date) { date } else { none }
}

// Whether each finding is inside the text, and ends before the next begins.
pub spec fn are_in_order(found: [Finding], text_size: Int) -> Bool {
  every later in 0..found.size {
    found[later].span.end <= text_size
      and every earlier in 0..later { found[earlier].span.end <= found[later].span.start }
  }
}

pub fn find(prose: Prose, parties: [Party], order: Order) -> List<Finding> {
  claim are_in_order(result, prose.text.size)

  // No full date that's read loses to a name or a detail, unless it's part of an email address, or
  // of a web address that's among the findings.
  claim every date in dates.find(
    prose,
    order,
    names: mentions.find(prose, parties).map(name => name.span),
    sites: web_addresses.find(prose),
  ) {
    if date.precision == :full and not is_inside_email(prose, date, details.find(prose)) {
      result.has(Finding { span: date.span, subject: :date(date) }) or any finding in result {
        finding.subject is :detail(:web) and finding.span.contains(date.span)
      }
    }
  }

  claim every finding in result {
    if finding.subject is :name(mention) { lists_every_bearer(mention, parties) }
  }

  claim every finding in result {
    if finding.subject is :name(mention) {
      finding.span == mention.span and has_own_words(mention, prose)
    }
  }

  names = mentions.find(prose, parties)
  shapes = details.find(prose)
  addresses = web_addresses.find(prose)
  all_dates = dates.find(prose, order, names: names.map(name => name.span), sites: addresses)
  sites = sites_to_hide(prose, addresses, names, full_spans(all_dates))
  written_dates = all_dates.filter(
    date => not is_inside_email(prose, date, shapes)
      and not sites.any(site => site.contains(date.span))
  )

  prove every site in sites {
    every date in written_dates { date.precision != :full or not site.overlaps(date.span) }
  }

  proposed = propose(prose, names, written_dates, sites, shapes)
  prove are_winners_apart(proposed)
  settle(prose, parties, proposed)
}

// Everything that may be a finding, though some of it overlaps.
fn propose(
  prose: Prose,
  names: [Mention],
  written_dates: [WrittenDate],
  sites: [Span],
  take shapes: List<Detail>,
) -> List<Finding> {
  proved require every detail in shapes { detail.kind != :web }
  claim every date in written_dates {
    result.has(Finding { span: date.span, subject: :date(date) })
  }

  claim every span in sites { result.has(Finding { span, subject: :detail(:web) }) }
  claim every finding in result {
    match finding.subject {
      :date(date) => finding.span == date.span and written_dates.has(date)
      :detail(:web) => sites.has(finding.span)
      else => true
    }
  }

  // A detail that ran on into a full date or a web address would lose to it, and be left showing.
  winners = (full_spans(written_dates) + sites).sorted_by(span => span.start)
  is_tangled = shapes.any(detail => not detail.span.is_clear_of(winners))
  found_details = if is_tangled { details.find(prose.without(winners)) } else { shapes }
  names.filter(name => not opens_with_date_month(prose, name, written_dates)).map(name_finding)
    + written_dates.map(date => Finding { span: date.span, subject: :date(date) })
    + sites.map(span => Finding { span, subject: :detail(:web) })
    + found_details
      .filter(detail => not is_false_street(prose, detail, names, written_dates))
      .map(detail => Finding { span: detail.span, subject: :detail(detail.kind) })
}

// A name that lost a word to something else, as in "Theresa May 5, 2019", still has the rest.
fn settle(prose: Prose, parties: [Party], proposed: [Finding]) -> List<Finding> {
  proved require are_winners_apart(proposed)
  claim are_in_order(result, prose.text.size)
  claim every finding in proposed {
    if finding.always_wins() { result.has(finding) }
  }

  claim every finding in result {
    if finding.subject is :name(mention) {
      lists_every_bearer(mention, parties)
        and finding.span == mention.span
        and has_own_words(mention, prose)
    }
  }

  others =
    without_overlaps(proposed, prose.text.size).filter(finding => finding.subject is not :name(_))

  remaining = mentions.find(prose, parties, taken: others.map(finding => finding.span))
  without_overlaps(others + remaining.map(name_finding), prose.text.size)
}

fn name_finding(mention: Mention) -> Finding {
  Finding { span: mention.span, subject: :name(mention) }
}

fn full_spans(written_dates: [WrittenDate]) -> List<Span> {
  written_dates.filter(date => date.precision == :full).map(date => date.span)
}

// A party that's listed as Acme.com Ltd keeps its own stand-in, unless a date would break it up.
fn sites_to_hide(prose: Prose, addresses: [Span], names: [Mention], full: [Span]) -> List<Span> {
  proved require web_addresses.are_apart(addresses)
  claim web_addresses.are_apart(result)
  claim every site in result {
    every date in full { site.contains(date) or not site.overlaps(date) }
  }

  addresses
    .filter(
      address => not names.any(name => name.span.contains(address) and name.span.is_clear_of(full))
    )
    .filter_map(address => web_addresses.apart_from(prose, address, full))
}

// Shifting the date in "ana.25.7.61@mail.example" would leave the rest of the address showing.
// So would shifting the one in "25.7.61@mail.example", but "25.7.61@10am" has no domain.
fn is_inside_email(prose: Prose, date: WrittenDate, found_details: [Detail]) -> Bool {
  found_details.any(detail => {
    if detail.kind != :email
        or date.span.start < detail.span.start
        or date.span.end >= detail.span.end {
      return false
    }

    detail.span.start < date.span.start or is_domain(prose.text[date.span.end..detail.span.end])
  })
}

fn is_domain(text: Str) -> Bool {
  text.starts_with("@") and text.has('.') and not text[1].is_digit()
}

// Neither "in 2019 Anna Hill" nor "on 3 May Reyes Close" is an address, but there's no 3 May in
// "Theresa May 3 Mill Lane" or in "3 May Street".
fn is_false_street(
  prose: Prose,
  detail: Detail,
  names: [Mention],
  written_dates: [WrittenDate],
) -> Bool {
  if detail.kind != :street { return false }
  written_dates.any(
    date => date.span.overlaps(detail.span)
      and not begins_in_name(date, names)
      and not names_street(prose, date)
  )
    or names.any(
      name => name.span.start < detail.span.end <= name.span.end and not name.is_address()
    )
}

// After a date, "Court", "Hill" and "Park" are likelier to begin the next words.
fn names_street(prose: Prose, date: WrittenDate) -> Bool {
  next = prose.words.get(prose.words_before(date.span.end)) else return false
  vocabulary.is_street_type(next.folded) and next.folded is not "court" | "hill" | "park"
}

fn begins_in_name(date: WrittenDate, names: [Mention]) -> Bool {
  names.any(name => name.span.start < date.span.start < name.span.end)
}

// "On 9 June Smith left" has a date, though June Smith is a party.
fn opens_with_date_month(prose: Prose, name: Mention, written_dates: [WrittenDate]) -> Bool {
  months.is_month(prose, prose.words_before(name.span.start))
    and written_dates.any(date => date.span.start < name.span.start < date.span.end)
}

spec fn are_winners_apart(found: [Finding]) -> Bool {
  every a in found {
    every b in found {
      if a.always_wins() and b.always_wins() and a.span.overlaps(b.span) { a == b }
    }
  }
}

// Of two that overlap, the longer is kept, unless the other is of a kind that always wins.
fn without_overlaps(proposed: [Finding], text_size: Size) -> List<Finding> {
  claim every finding in result { proposed.has(finding) }
  claim are_in_order(result, text_size)
  claim if are_winners_apart(proposed) {
    every finding in proposed {
      if finding.always_wins() { result.has(finding) }
    }
  }

  var is_taken = List.filled(text_size, false), kept = List<Finding>()
  ranked = proposed.sorted_by(finding => (not finding.always_wins(), -finding.span.size()))
  for rank, finding in ranked {
    invariant every other in kept { ranked[..rank].has(other) }
    invariant every at, is_used in is_taken {
      if is_used {
        any other in kept { other.span.start <= at < other.span.end }
      }
    }

    invariant every done in ranked[..rank] {
      if done.always_wins() {
        any winner in kept { winner.always_wins() and winner.span.overlaps(done.span) }
      }
    }

    invariant every other in kept {
      other.span.end <= text_size and every at in other.span.start..other.span.end { is_taken[at] }
    }

    invariant every a in 0..kept.size {
      every b in 0..kept.size { a == b or not kept[a].span.overlaps(kept[b].span) }
    }

    if is_taken[finding.span.start..finding.span.end].has(true) { continue }
    prove every other in kept {
      first = max(other.span.start, finding.span.start)
      if other.span.overlaps(finding.span) {
        is_taken[finding.span.start..finding.span.end][first - finding.span.start]
      }
    }

    is_taken[finding.span.start..finding.span.end].fill(true)
    kept.push(finding)
  }

  kept.sorted_by(finding => finding.span.start)
}

// Every full date has to be shifted, and every web address has to be hidden whole.
fn Finding.always_wins(self) -> Bool {
  @subject is :detail(:web) or (@subject is :date(date) and date.precision == :full)
}

const address_phrases: List<Text> = [
  "of", "lives at", "who lives at", "lived at", "who lived at", "resides at", "who resides at",
  "residing at", "is based at", "based at", "whose registered office is at",
]

// Gives a party that was listed with no address the one that the document introduces it with, as in
// "Anna Ito, of 3 Mill Lane".
pub fn with_addresses(prose: Prose, parties: [Party]) -> List<Party> {
  claim result.size == parties.size
  claim every i, party in parties { result[i] == Party { ..party, address: result[i].address } }
  claim every i, party in parties {
    party.address.is_blank() or result[i].address == party.address
  }

  streets = details.find(prose).filter(detail => detail.kind == :street)
  names = if streets.is_empty() { [] } else { mentions.find(prose, parties) }
  var gathered = parties.list()
  for street in streets {
    name = names.last_where(mention => mention.span.end <= street.span.start) else continue
    [only] = name.candidates else continue
    between = prose.text[name.span.end..street.span.start]
    if name.doubt is not none or between.size > 40 { continue }
    if not address_phrases.has(squeeze(between.replace(",", ""))) { continue }
    for edit party in gathered {
      if party.id == only.party and party.address.is_blank() {
        party.address = prose.at(street.span)
      }
    }
  }

  gathered
}
