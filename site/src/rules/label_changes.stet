// The labels that the open document changes, which the expert has to be told of.
import ./casts { Cast }
import ./key

pub data LabelChange { party: Int, was: Text, now: Text }

// The parties whose label isn't the one that the `earlier` document gave them, in the list's order.
pub fn between(earlier: Cast, cast: Cast) -> List<LabelChange> {
  require earlier.labels.size <= cast.labels.size

  var found = List<LabelChange>()
  for i, was in earlier.labels {
    if was != cast.labels[i] {
      found.push(LabelChange { party: cast.parties[i].id, was, now: cast.labels[i] })
    }
  }

  found
}

// For the note. It has the labels as their stand-ins do.
pub fn LabelChange.sentence(self) -> Text {
  "[{key.wording(@now)}] was [{key.wording(@was)}] before."
}
