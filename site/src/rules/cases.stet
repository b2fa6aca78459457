// A case is the documents that go out one after another, with one shift and one set of stand-ins.
import ./answers { Answered }
import ./expert_dates
import ./key { Entry }
import ./key_file { Carried, KeyFile }
import ./key_proofs
import ./labeling
import ./matter { Matter }
import ./prose { Prose, Span }
import ./restoration { Restoration }
import ./review { Review }

// The key to save, which holds the whole case so far. It's none while there's no copy.
pub fn key_for(matter: Matter, reviewed: Review) -> KeyFile? {
  claim result?.key == reviewed.outgoing()?.key
  claim if result is some(file) {
    file.shift == matter.shift and file.carried?.kept == matter.kept
  }

  sent = try reviewed.outgoing()
  KeyFile {
    code: key_file.code_for(sent.text),
    shift: matter.shift,
    order: reviewed.order else :day_first,
    key: sent.key,
    carried: Carried {
      parties: reviewed.cast.parties,
      labels: reviewed.cast.labels,
      kept: matter.kept,
      former: reviewed.cast.former,
    },
  }
}

// Whether the `later` key is of the same case as the `earlier`, and has all that that had.
spec fn goes_on_from(later: KeyFile, earlier: KeyFile) -> Bool {
  later.shift == earlier.shift
    and key_proofs.extends(later.key, earlier.key)
    and earlier.carried is some(before)
    and later.carried is some(after)
    and before.former.is_prefix_of(after.former)
    and (every i, party in before.parties {
      after.labels.get(i) == before.labels.get(i)
        or any was in after.former { was.party == party.id and before.labels.get(i) == was.label }
    })
    and before.parties.size <= after.parties.size
    and every i, party in before.parties { after.parties[i].carries_on(party) }
}

// A key goes on from the one that its document began with, and has just that one document more.
pub proof fn key_goes_on(next: Matter) {
  claim if review.of(next) returns reviewed {
    if key_for(next, reviewed) returns some(saved) {
      if next.earlier is some(earlier) {
        goes_on_from(saved, earlier) and saved.key.earlier.size == earlier.key.earlier.size + 1
      }
    }
  }
}

// So it goes on from every key before that one too.
pub proof fn goes_on_from_all(last: KeyFile, middle: KeyFile, first: KeyFile) {
  require goes_on_from(last, middle) and goes_on_from(middle, first)
  claim goes_on_from(last, first)
}

// A label that one document gave a party is nobody else's in any later one.
pub proof fn labels_never_pass_on(earlier: KeyFile, next: Matter, reviewed: Review) {
  claim if key_for(next, reviewed) returns some(later) {
    if goes_on_from(later, earlier) and earlier.carried is some(before) {
      every i, party in before.parties {
        every j, other in reviewed.cast.parties {
          if other.id != party.id and before.labels.get(i) is some(label) {
            labeling.reading(reviewed.cast.labels[j]) != labeling.reading(label)
          }
        }
      }
    }
  }
}

// A stand-in never changes its meaning, or whose it is.
pub proof fn stand_ins_last(earlier: KeyFile, later: KeyFile, at: Int) {
  require goes_on_from(later, earlier) and 0 <= at < earlier.key.entries.size

  spec entry = earlier.key.entries[at]
  claim key.restored(later.key, entry.stand_in) == key.restored(earlier.key, entry.stand_in)
  claim every other in later.key.entries {
    if other.stand_in == entry.stand_in { other == entry }
  }
}

// Every later key of its case restores an unedited copy exactly, as the copy's `own` key does.
pub proof fn copies_last(own: KeyFile, later: KeyFile, sent: [u8]) {
  require goes_on_from(later, own) and key.restored(own.key, sent) == own.key.document
  claim key.restored(later.key, sent) == own.key.document

  key_proofs.later_key_agrees(own.key, later.key, sent)
}

spec fn are_put_back(answers: [Answered], put_back: [(Span, Entry)]) -> Bool {
  every given in answers {
    any put in put_back {
      put.0.start <= given.start < put.0.end
        and put.1.owner is :parties(ids)
        and given.answer == :means(ids)
    }
  }
}

// The case's next document, which begins as a draft that this key has restored. It's none if the
// key can't be continued.
pub fn send_again(file: KeyFile, restored: Restoration, accepted: [Text]) -> Matter? {
  claim (result is none) == (file.cast() is none)
  claim if result is some(next) {
    next.earlier == file and next.document == restored.finish(accepted).text
  }

  // Nothing is answered but a name that the key put back, and that's for whoever its stand-in
  // meant.
  claim if result is some(next) {
    are_put_back(next.answers, restored.finish(accepted).put_back)
  }

  var next = try matter.following(file)
  finished = restored.finish(accepted)
  next.set_document(finished.text)
  next.expert_dates = expert_dates.in_draft(finished, file)
  prose = Prose(next.document)
  put_back = finished.put_back
  for item in review.of(next).items {
    invariant are_put_back(next.answers, put_back)

    name = item.mention()?.name_span(prose) else continue
    (span, entry) =
      put_back.get(put_back.partition_point(put => put.0.end <= name.start)) else continue
    :parties(ids) = entry.owner else continue

    // A name that needs no answer gets none, so it's asked about if a new party comes to share it.
    if span.contains(name) and item.answer != some(:means(ids)) {
      next.answer(item.span, :means(ids))
    }
  }

  next
}
