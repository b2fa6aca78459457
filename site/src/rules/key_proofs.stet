// Facts about restoring, on which the round trip in disguise.stet rests.
import ./key { Key, leading_entry, restored }

// Whether no stand-in can begin in `front` and end in `back`.
pub spec fn is_clean_cut(front: [u8], back: [u8]) -> Bool {
  front.is_empty()
    or back.is_empty()
    or front[front.size - 1] == ']'
    or front[front.size - 1] == '\n'
    or back[0] == '['
    or back[0] == '\n'
}

// The two sides of a clean cut are restored without regard to each other.
pub proof fn restores_apart(key: Key, front: [u8], back: [u8]) {
  require is_clean_cut(front, back)
  claim restored(key, front + back) == restored(key, front) + restored(key, back)
  decreases front.size

  if front.is_empty() { return }
  prove every entry in key.entries {
    (front + back).starts_with(entry.stand_in) == front.starts_with(entry.stand_in)
  }

  step = if leading_entry(key, front) is some(at) { key.entries[at].stand_in.size } else { 1 }
  restores_apart(key, front[step..], back)
}

// Whatever the editor does to the lines around it, a paragraph is restored in the same way.
pub proof fn paragraphs_can_move(key: Key, first: [u8], second: [u8]) {
  claim restored(key, first + ['\n'] + second)
    == restored(key, first) + ['\n'] + restored(key, second)

  // There's a clean cut before the line break,
  restores_apart(key, first, ['\n'])

  // and another after it.
  restores_apart(key, first + ['\n'], second)
}

// Any stretch of the document's own words is left as it is.
pub proof fn own_words_stay(key: Key, start: Int, end: Int) {
  require 0 <= start <= end <= key.document.size
  claim restored(key, key.document.bytes[start..end]) == key.document.bytes[start..end]
  decreases end - start

  if start == end { return }
  prove every entry in key.entries { not appears_at(key.document, entry.stand_in, start) }
  own_words_stay(key, start + 1, end)
}

// A stand-in is restored to its own original, and never to another's.
pub proof fn stand_in_restores(key: Key, at: Int) {
  require 0 <= at < key.entries.size
  claim restored(key, key.entries[at].stand_in) == key.entries[at].original
}
