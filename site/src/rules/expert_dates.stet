// A date that the expert wrote gives away the shift if it goes back to them shifted.
import json { Json }
import time { Date }
import ./findings
import ./key_file { KeyFile }
import ./loose_ends
import ./prose { Prose, squeeze }
import ./restoration { Finished }
import ./review { Item }

// `days` lets it be recognized in another form. It's empty unless the expert wrote a whole, full
// date, since a part of one may be a real date's too.
pub data ExpertDate { text: Text, days: List<Date> }
pub ExpertDate is Json

// The dates in a finished draft that would be shifted, and that the expert wrote all or part of.
// One whose guess is accepted is on the real calendar, so it isn't among them.
pub fn in_draft(finished: Finished, file: KeyFile) -> List<ExpertDate> {
  if finished.is_unedited { return [] }
  prose = Prose(finished.text)
  real = finished.real_spans()
  var found = List<ExpertDate>()
  for finding in findings.find(prose, file.carried?.parties else [], finished.order) {
    date = finding.date() else continue
    if date.span.is_inside_any(real) { continue }
    is_whole = date.span.is_clear_of(real)
    if is_whole or not loose_ends.added_to_stand_ins(prose, date.span, real, file).is_empty() {
      days = if is_whole and date.precision == :full { date.days } else { [] }
      found.push(ExpertDate { text: squeeze(prose.at(date.span)), days })
    }
  }

  found
}

// Whether this item is that date, as the expert wrote it or with one of its days.
spec fn repeats(item: Item, written: ExpertDate) -> Bool {
  item.subject is :date(date)
    and (squeeze(item.text) == written.text
      or (date.precision == :full and date.days.any(day => written.days.has(day))))
}

// The expert's dates that are among a document's items, as that now writes them.
pub fn still_in(items: [Item], written: [ExpertDate]) -> List<Text> {
  claim every item in items {
    if any date in written { repeats(item, date) } { result.has(squeeze(item.text)) }
  }

  claim every text in result {
    any item in items {
      text == squeeze(item.text) and any date in written { repeats(item, date) }
    }
  }

  // An expert who drops every bracket has written every date.
  texts = Set.of(written.map(date => date.text))
  days = Set.of(written.flat_map(date => date.days))
  prove every day in days {
    any date in written { date.days.has(day) }
  }

  found = items.filter(
    item => item.subject is :date(date)
      and (texts.has(squeeze(item.text))
        or (date.precision == :full and date.days.any(day => days.has(day))))
  )

  found.map(item => squeeze(item.text))
}
