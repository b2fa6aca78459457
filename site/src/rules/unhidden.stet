// What a case's copies showed as it was written, so that a draft which repeats it has no loose end.
// This is where older keys are allowed for, since the page that saved them hid less.
import ./dates
import ./key { Document }
import ./key_file { KeyFile }
import ./prose { Prose }
import ./web_addresses
import ./written_dates { WrittenDate }

// One of the case's documents, and the dates in it.
data Original { prose: Prose, dates: List<WrittenDate> }

pub type Unhidden { originals: List<Original>, dates: Set<Text> }

pub fn Unhidden.new(file: KeyFile) -> Unhidden {
  hidden = Set.of(file.key.entries.map(entry => entry.original))
  originals = file.documents().map(sent => without_hidden_sites(sent, hidden))
  Unhidden { dates: dates_never_hidden(originals, hidden), originals }
}

pub fn Unhidden.has_date(self, written: Str) -> Bool { @dates.has(written) }

// Every word that's outside the documents' dates. It's none if they have no dates.
pub fn Unhidden.words_beside_dates(self) -> Set<Text>? {
  if @originals.all(original => original.dates.is_empty()) { return none }
  Set.of(@originals.flat_map(original => {
    original.prose.without(original.dates.map(date => date.span)).words.map(word => word.text)
  }))
}

// The editor never saw a date or a year that's in a web address, unless an older key left it out.
fn without_hidden_sites(sent: Document, hidden: Set<Text>) -> Original {
  whole = Prose(sent.text)
  prose = whole.without(web_addresses.find(whole).filter(site => hidden.has(whole.at(site))))
  Original { dates: dates.find(prose, sent.order), prose }
}

// A key that was saved before the page read dates such as 12.3.21 has no entry for them. They went
// out real, so they mustn't be shifted back.
fn dates_never_hidden(originals: [Original], hidden: Set<Text>) -> Set<Text> {
  written = originals.flat_map(original => {
    original.dates
      .filter(date => date.precision == :full)
      .map(date => "{original.prose.at(date.span)}")
  })

  // An older key may have hidden one as part of a range, as in "Ward 7 until 15 March 2021".
  replaced = hidden.keys()
  Set.of(
    written.filter(text => not hidden.has(text) and not replaced.any(it => it.ends_with(text)))
  )
}
