// A case is the documents that go out one after another, with one shift and one set of stand-ins.
import ./key_file { Carried, KeyFile }
import ./matter { Matter }
import ./prose { Prose }
import ./restoration { Restoration }
import ./review { Review }

// The key to save, which holds the whole case so far. It's none while there's no copy.
pub fn key_for(matter: Matter, reviewed: Review) -> KeyFile? {
  sent = try reviewed.outgoing()
  KeyFile {
    code: key_file.code_for(sent.text),
    shift: matter.shift,
    order: reviewed.order else :day_first,
    key: sent.key,
    carried: Carried {
      parties: reviewed.cast.parties,
      labels: reviewed.cast.labels,
      kept: matter.kept,
    },
  }
}

// The case's next document, which begins as a draft that this key has restored. It's none if the
// key can't be continued.
pub fn send_again(file: KeyFile, restored: Restoration, accepted: [Text]) -> Matter? {
  claim (result is none) == (file.cast() is none)
  claim if result is some(next) {
    next.earlier == file and next.document == restored.finish(accepted)
  }

  // Nothing is answered but a name that the key put back, and that's for whoever its stand-in
  // meant.
  claim if result is some(next) {
    every given in next.answers {
      any put in restored.put_back_once_finished(accepted) {
        put.0.start <= given.start < put.0.end
          and put.1.owner is :parties(ids)
          and given.answer == :means(ids)
      }
    }
  }

  var next = try matter.following(file)
  next.set_document(restored.finish(accepted))
  (prose, put_back) = (Prose(next.document), restored.put_back_once_finished(accepted))
  for item in review.of(next).items {
    name = item.mention()?.name_span(prose) else continue
    (span, entry) =
      put_back.get(put_back.partition_point(put => put.0.end <= name.start)) else continue
    :parties(ids) = entry.owner else continue

    // A name that needs no answer gets none, so it's asked about if a new party comes to share it.
    if span.contains(name) and item.answer != some(:means(ids)) {
      next.answer(item.span, :means(ids))
    }
  }

  next
}
