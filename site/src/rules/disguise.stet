// Swaps stretches of a document for stand-ins, and makes the key that swaps them back.
//
// Finding names and dates in prose is guesswork. It only proposes swaps, and whatever it proposes,
// the claims here hold.
import ./key { Entry, Key, Owner, entry_for_name, is_labeled, restored }
import ./key_proofs

// Asks for the bytes from `start` to `end` to be replaced by `label`, in brackets.
pub data Swap { start: Size, end: Size, owner: Owner, label: Text } where start < end

// Something that the document may never say, but that an editor may want to write.
pub data Spare { original: Text, owner: Owner, label: Text }

// `stand_ins` has what was written for each swap.
pub data Disguise { text: Text, key: Key, stand_ins: List<Text> }

// The text with each swap's bytes replaced by its stand-in, and every other byte as it was.
pub spec fn swapped(text: [u8], swaps: [Swap], stand_ins: [Text]) -> [u8] {
  require stand_ins.size == swaps.size
  require every swap in swaps { swap.end <= text.size }
  require are_in_order(swaps)

  swap = swaps.last() else return text
  last = swaps.size - 1
  swapped(text[..swap.start], swaps[..last], stand_ins[..last])
    + stand_ins[last].bytes
    + text[swap.end..]
}

pub spec fn are_in_order(swaps: [Swap]) -> Bool {
  every later in 0..swaps.size {
    every earlier in 0..later { swaps[earlier].end <= swaps[later].start }
  }
}

// A name that the case already has keeps its stand-in unless that's outdated, and anything else is
// given its label.
pub spec fn is_stand_in_for(
  stand_in: Str,
  original: [u8],
  owner: Owner,
  label: Str,
  carried: [Entry],
  outdated: [Text],
) -> Bool {
  at = entry_for_name(carried, original, owner, outdated) else return is_labeled(stand_in, label)
  stand_in == carried[at].stand_in
}

// `start` has the document, and whatever its case has carried over. The `outdated` stand-ins have
// a label that their party no longer has.
pub fn disguise(
  start: Key,
  swaps: [Swap],
  spares: [Spare] = [],
  outdated: [Text] = [],
) -> Disguise {
  spec document = start.document
  require every swap in swaps { swap.end <= start.document.size }
  require every i in 1..swaps.size { swaps[i - 1].end <= swaps[i].start }
  claim result.key.restore(result.text) == document
  claim result.key.document == document and result.stand_ins.size == swaps.size
  claim result.text == swapped(document, swaps, result.stand_ins)
  claim start.entries.is_prefix_of(result.key.entries) and result.key.earlier == start.earlier
  claim every i, swap in swaps {
    is_stand_in_for(
      result.stand_ins[i],
      spelling(document, swap),
      swap.owner,
      swap.label,
      start.entries,
      outdated,
    )
  }

  // The key says whose each stand-in is, and what it replaced.
  claim every i, swap in swaps {
    any entry in result.key.entries {
      entry.stand_in == result.stand_ins[i]
        and entry.original == spelling(document, swap)
        and entry.owner == swap.owner
    }
  }

  // Two swaps share a stand-in only if they have one owner and one spelling.
  claim every i in 0..swaps.size {
    every j in 0..swaps.size {
      if result.stand_ins[i] == result.stand_ins[j] {
        swaps[i].owner == swaps[j].owner
          and spelling(document, swaps[i]) == spelling(document, swaps[j])
      }
    }
  }

  var key = start, places = List<Int>()
  for i, swap in swaps {
    invariant every done in 0..i { is_entry_for(key, places[done], swaps[done]) }
    invariant every done, earlier in swaps[..i] {
      stand_in = key.entries[places[done]].stand_in
      is_stand_in_for(
        stand_in,
        spelling(document, earlier),
        earlier.owner,
        earlier.label,
        start.entries,
        outdated,
      )
    }

    // A name's label may have changed since, as it does if it has become one of a party's aliases.
    original = spelling(start.document, swap)
    places.push(
      entry_for_name(start.entries, original, swap.owner, outdated)
        else key.enter(original, swap.owner, swap.label)
    )
  }

  for spare in spares { _ = key.enter(spare.original, spare.owner, spare.label) }

  text = write(key, swaps, places)
  Disguise { text, stand_ins: places.map(at => key.entries[at].stand_in), key }
}

fn spelling(document: Str, swap: Swap) -> Str { document[swap.start..swap.end] }

spec fn is_entry_for(key: Key, at: Int, swap: Swap) -> Bool {
  0 <= at < key.entries.size
    and swap.end <= key.document.size
    and key.entries[at].owner == swap.owner
    and key.entries[at].original == key.document.bytes[swap.start..swap.end]
}

// `places` has the position of each swap's entry in the key.
fn write(key: Key, swaps: [Swap], places: [Int]) -> Text {
  proved require places.size == swaps.size
  proved require every i in 0..swaps.size { is_entry_for(key, places[i], swaps[i]) }
  proved require every i in 1..swaps.size { swaps[i - 1].end <= swaps[i].start }
  claim restored(key, result) == key.document
  claim result == swapped(key.document, swaps, places.map(at => key.entries[at].stand_in))

  spec stand_ins = places.map(at => key.entries[at].stand_in)
  var text = "", done = 0
  for i, swap in swaps {
    invariant text.is_empty() or text[text.size - 1] == ']'
    invariant restored(key, text) == key.document.bytes[..done]
    invariant text == swapped(key.document.bytes[..done], swaps[..i], stand_ins[..i])

    words = key.document[done..swap.start]
    stand_in = key.entries[places[i]].stand_in
    proof key_proofs.own_words_stay(key, done, swap.start)
    proof key_proofs.restores_apart(key, text, words)
    text.add(words)
    proof key_proofs.stand_in_restores(key, places[i])

    // The stand-in's opening bracket cuts it off from whatever came before.
    proof key_proofs.restores_apart(key, text, stand_in)
    text.add(stand_in)
    done = swap.end
  }

  proof key_proofs.own_words_stay(key, done, key.document.size)
  text + key.document[done..]
}
