// The key, which says what each stand-in replaced, and what it means to restore a text with it.
//
// A stand-in has one spelling behind it, so "Okafor" and "OKAFOR" get different ones. That's why
// restoring needs no positions, and doesn't mind where a paragraph has gone.
import json { Json }
import ./written_dates { Order }

// Whose a piece of text is. It's several parties' where it means all of them, as a family name may.
pub type Owner = parties(List<Int>) | date | detail
pub Owner is Json

pub data Entry { stand_in: Text, original: Text, owner: Owner }
pub Entry is Json

// What its stand-in says, without the brackets or the number of a spelling.
pub fn Entry.label(self) -> Str {
  @stand_in.trim_prefix("[").trim_suffix("]").cut_text(", spelling ").0
}

// One of a case's documents. `code` is its copy's number, and `order` is how its figures were read.
pub data Document { code: Text, order: Order, text: Text }
pub Document is Json

pub fn Document.opening(self) -> Text { "{@text.trim().cut('\n').0.first_chars(50).trim()}…" }

// `document` is the case's latest, and `entries` has the stand-ins of the `earlier` ones too.
pub type Key {
  pub readonly document: Text,
  pub readonly entries: List<Entry>,
  pub readonly earlier: List<Document> = [],
}
  claim every entry in @entries { is_bracketed(entry.stand_in) }
  // Nothing that any of the documents already says can be mistaken for a stand-in.
  claim every entry in @entries { not @document.contains(entry.stand_in) }
  // allow(slow-guard): a key is the firm's own file, and has tens of documents.
  claim every entry in @entries {
    every sent in @earlier { not sent.text.contains(entry.stand_in) }
  }
  // No stand-in has two meanings.
  // allow(slow-guard): a key is the firm's own file, and has hundreds of entries.
  claim every later in 0..@entries.size {
    every earlier in 0..later { @entries[earlier].stand_in != @entries[later].stand_in }
  }

pub Key is Json

pub fn is_edge(byte: u8) -> Bool { byte is '[' | ']' | '\n' }

// Whether this is a label in square brackets, on one line and with no other brackets in it.
pub fn is_bracketed(text: [u8]) -> Bool {
  text.size >= 2
    and text[0] == '['
    and text[text.size - 1] == ']'
    and not text[1..text.size - 1].any(is_edge)
}

pub fn Key.new(document: Str) -> Key { Key { document, entries: [] } }

// The key that the case's next document begins with. `code` and `order` are this key's document's.
// A stand-in that the next document says can't be in it, so that one has to be reworded first.
pub fn Key.followed_by(self, document: Str, code: Str, order: Order) -> Key {
  claim result.document == document
  claim result.earlier == @earlier + [Document { code, order, text: @document }]
  claim every entry in result.entries { @entries.has(entry) }
  claim if every entry in @entries { not document.contains(entry.stand_in) } {
    result.entries == @entries
  }

  Key {
    document,
    entries: @entries.filter(entry => not document.contains(entry.stand_in)),
    earlier: @earlier + [Document { code, order, text: @document }],
  }
}

// Whether any of the case's documents has this text in it.
pub fn Key.was_said(self, text: Str) -> Bool {
  @document.contains(text) or @earlier.any(sent => sent.text.contains(text))
}

// The position of the first entry for this spelling of these parties' name, whose stand-in isn't
// `outdated`. A date has none, since one spelling may mean two days, and nor has a detail, whose
// label is always the same.
pub fn entry_for_name(entries: [Entry], original: [u8], owner: Owner, outdated: [Text]) -> Int? {
  claim (result is not none)
    == (owner is :parties(_) and any entry in entries {
      entry.original == original and entry.owner == owner and not outdated.has(entry.stand_in)
    })

  claim if result is some(at) {
    entries[at].original == original
      and entries[at].owner == owner
      and not outdated.has(entries[at].stand_in)
      and every entry in entries[..at] {
        entry.original != original or entry.owner != owner or outdated.has(entry.stand_in)
      }
  }

  if owner is not :parties(_) { return none }
  entries.find_where(
    entry => entry.original == original
      and entry.owner == owner
      and not outdated.has(entry.stand_in)
  )
}

// Whether a stand-in says this label, and nothing else but the number of a spelling. A label's own
// square brackets are made round, and its line breaks become spaces.
pub spec fn is_labeled(stand_in: Str, label: Str) -> Bool {
  words = label.bytes.replace("[", "(").replace("]", ")").replace("\n", " ")
  stand_in == "[" + words + "]" or any number: Int {
    stand_in == "[" + words + ", spelling " + signed_decimal(number) + "]"
  }
}

// Returns the position of the entry for this owner's spelling and this label, and adds one if
// there's none. Its stand-in is `label` in brackets, with a number if that's taken.
pub fn Key.enter(edit self, original: Str, owner: Owner, label: Str) -> Int {
  claim 0 <= result < @entries.size
  claim @entries[result].original == original and @entries[result].owner == owner
  claim is_labeled(@entries[result].stand_in, label)
  claim (old @entries).is_prefix_of(@entries)
  claim @document == old @document and @earlier == old @earlier

  // One spelling may need two labels, as "9 March" does if it's moved from two different years.
  words = wording(label)
  known = @entries.find_where(
    entry => entry.original == original and entry.owner == owner and says(entry.stand_in, words)
  )
  if known is some(at) { return at }

  stand_in = @unused_stand_in(words)
  @entries.push(Entry { stand_in, original, owner })
  @entries.size - 1
}

// A label as it's written in a stand-in.
pub fn wording(label: Str) -> Text { label.replace("[", "(").replace("]", ")").replace("\n", " ") }

fn numbered(words: Str, number: Int) -> Text {
  if number == 1 { "[{words}]" } else { "[{words}, spelling {number}]" }
}

fn says(stand_in: Str, words: Str) -> Bool {
  number = stand_in.trim_suffix("]").cut_last(' ').1?.to_int() else 1
  stand_in == numbered(words, 1) or stand_in == numbered(words, number)
}

fn Key.unused_stand_in(self, words: Str) -> Text {
  claim is_bracketed(result) and not @document.contains(result)
  claim every entry in @entries { entry.stand_in != result }
  claim every sent in @earlier { not sent.text.contains(result) }

  var number = 1
  while not @is_free(numbered(words, number)) { number += 1 }
  numbered(words, number)
}

fn Key.is_free(self, stand_in: Str) -> Bool {
  is_bracketed(stand_in)
    and @entries.all(entry => entry.stand_in != stand_in)
    and not @was_said(stand_in)
}

// The position of the entry whose stand-in this text begins with.
pub spec fn leading_entry(key: Key, text: [u8]) -> Int? {
  key.entries.find_where(entry => text.starts_with(entry.stand_in))
}

// What restoring means: every stand-in becomes its original, and every other byte stays.
pub spec fn restored(key: Key, text: [u8]) -> [u8] {
  decreases text.size

  if text.is_empty() { return [] }
  at = leading_entry(key, text) else return [text[0]] + restored(key, text[1..])
  entry = key.entries[at]
  entry.original.bytes + restored(key, text[entry.stand_in.size..])
}

// A stretch of a returned draft. It has an entry if it was a stand-in.
pub data Piece { text: Text, entry: Entry? = none }

// Splits a draft at its stand-ins, and gives each its original text.
pub fn Key.restore_pieces(self, draft: Str) -> List<Piece> {
  claim result.flat_map(piece => piece.text.bytes) == restored(self, draft)

  var pieces = List<Piece>(), plain_start = 0, at = 0
  while at < draft.size {
    invariant 0 <= plain_start <= at <= draft.size
    invariant restored(self, draft)
      == pieces.flat_map(piece => piece.text.bytes)
        + draft.bytes[plain_start..at]
        + restored(self, draft.bytes[at..])

    if draft[at] == '[' and @entry_at(draft, at) is some(entry) {
      pieces.push(Piece { text: draft[plain_start..at] })
      pieces.push(Piece { text: entry.original, entry })
      at += entry.stand_in.size
      plain_start = at
    } else {
      at += 1
    }
  }

  pieces.push(Piece { text: draft[plain_start..] })
  pieces
}

fn Key.entry_at(self, draft: Str, at: Int) -> read Entry? {
  @entries.first_where(entry => draft.bytes[at..].starts_with(entry.stand_in))
}

pub fn Key.restore(self, draft: Str) -> Text {
  claim result == restored(self, draft)

  var text = ""
  for piece in @restore_pieces(draft) { text.add(piece.text) }
  text
}
