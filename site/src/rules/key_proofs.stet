// Facts about restoring, on which the round trip in disguise.stet rests.
import ./key { Key, leading_entry, restored }

// Whether no stand-in can begin in `front` and end in `back`.
pub spec fn is_clean_cut(front: [u8], back: [u8]) -> Bool {
  front.is_empty()
    or back.is_empty()
    or front[front.size - 1] == ']'
    or front[front.size - 1] == '\n'
    or back[0] == '['
    or back[0] == '\n'
}

// The two sides of a clean cut are restored without regard to each other.
pub proof fn restores_apart(key: Key, front: [u8], back: [u8]) {
  require is_clean_cut(front, back)
  claim restored(key, front + back) == restored(key, front) + restored(key, back)
  decreases front.size

  if front.is_empty() { return }
  prove every entry in key.entries {
    (front + back).starts_with(entry.stand_in) == front.starts_with(entry.stand_in)
  }

  step = if leading_entry(key, front) is some(at) { key.entries[at].stand_in.size } else { 1 }
  restores_apart(key, front[step..], back)
}

// Whatever the editor does to the lines around it, a paragraph is restored in the same way.
pub proof fn paragraphs_can_move(key: Key, first: [u8], second: [u8]) {
  claim restored(key, first + ['\n'] + second)
    == restored(key, first) + ['\n'] + restored(key, second)

  // There's a clean cut before the line break,
  restores_apart(key, first, ['\n'])

  // and another after it.
  restores_apart(key, first + ['\n'], second)
}

// Any stretch of the document's own words is left as it is.
pub proof fn own_words_stay(key: Key, start: Int, end: Int) {
  require 0 <= start <= end <= key.document.size
  claim restored(key, key.document.bytes[start..end]) == key.document.bytes[start..end]
  decreases end - start

  if start == end { return }
  prove every entry in key.entries { not appears_at(key.document, entry.stand_in, start) }
  own_words_stay(key, start + 1, end)
}

// A stand-in is restored to its own original, and never to another's.
pub proof fn stand_in_restores(key: Key, at: Int) {
  require 0 <= at < key.entries.size
  claim restored(key, key.entries[at].stand_in) == key.entries[at].original
}

// Whether the `later` key has every stand-in and every document of the `earlier`, as they were.
pub spec fn extends(later: Key, earlier: Key) -> Bool {
  earlier.entries.is_prefix_of(later.entries)
    and earlier.earlier.is_prefix_of(later.earlier)
    and later.earlier.get(earlier.earlier.size)?.text == earlier.document
}

// A later key restores a text as an earlier one did, unless that left one of its stand-ins there.
pub proof fn later_key_agrees(earlier: Key, later: Key, text: [u8]) {
  require earlier.entries.is_prefix_of(later.entries)
  require every entry in later.entries { not restored(earlier, text).contains(entry.stand_in) }
  claim restored(later, text) == restored(earlier, text)
  decreases text.size

  if text.is_empty() { return }
  if leading_entry(earlier, text) is some(at) {
    prove leading_entry(later, text) == at
    later_key_agrees(earlier, later, text[earlier.entries[at].stand_in.size..])
    return
  }

  // A new stand-in here would have been left whole, since no other can begin inside it.
  if leading_entry(later, text) is some(at) {
    stand_in = later.entries[at].stand_in
    plain_start_stays(earlier, text[1..], stand_in.size - 1)
    prove restored(earlier, text).starts_with(stand_in)
  }

  later_key_agrees(earlier, later, text[1..])
}

// Nothing is changed before the first opening bracket.
proof fn plain_start_stays(key: Key, text: [u8], size: Int) {
  require 0 <= size <= text.size and every at in 0..size { text[at] != '[' }
  claim restored(key, text) == text[..size] + restored(key, text[size..])
  decreases size

  if size > 0 { plain_start_stays(key, text[1..], size - 1) }
}
