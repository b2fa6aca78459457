// Puts a mention to a person: with the words around it, and with the others that are like it.
import ./prose { Span }
import ./review { Item, Review }

const context_size = 90

// The words on either side of a span, as far as its line goes or until there are enough.
pub fn context(document: Str, span: Span) -> (Text, Text) {
  (front, rest_of_line) = document[..span.start].cut_last('\n')
  before = rest_of_line else front
  after = document[span.end..].cut('\n').0.trim_end()
  (
    if before.size <= context_size {
      before
    } else {
      "… {before.last_bytes(context_size).cut(' ').1 else ""}"
    },
    if after.size <= context_size {
      after
    } else {
      "{after.first_bytes(context_size).cut_last(' ').0} …"
    },
  )
}

// The other open mentions that have this one's words and titles, and the same reason for doubt. So
// an answer for "Ms Okafor" can be given for every "Ms Okafor", and never reaches "Mr Okafor".
pub fn lookalikes(reviewed: Review, item: Item) -> List<Span> {
  mention = item.mention() else return []
  reviewed.items
    .filter(other => {
      other.is_open()
        and other.span != item.span
        and other.mention() is some(theirs)
        and (theirs.words, theirs.titles, theirs.doubt)
          == (mention.words, mention.titles, mention.doubt)
    })
    .map(other => other.span)
}
