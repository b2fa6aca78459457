// What a person has said that a mention means, and when the page may decide without them.
import json { Json }
import ./mentions { Mention }

// A mention may mean several parties at once, as "the Okafors" does.
pub type Answer = means(List<Int>) | leave
pub Answer is Json

// An answer for the mention that's at these bytes of the document.
pub data Answered { start: Int, end: Int, answer: Answer }
pub Answered is Json

pub fn given_for(answers: [Answered], mention: Mention) -> Answer? {
  // An answer never reaches a mention that it wasn't given for.
  spec place = (mention.span.start, mention.span.end)
  claim (result is none) == every given in answers { (given.start, given.end) != place }
  claim if result is some(answer) {
    any given in answers { (given.start, given.end) == place and given.answer == answer }
  }

  answers.last_where(
    given => given.start == mention.span.start and given.end == mention.span.end
  )?.answer
}

// Returns none if someone has to be asked. An answer that names a party who is no longer a
// candidate is asked again, since it shows that the mention isn't whoever remains.
pub fn decide(mention: Mention, given: Answer?) -> Answer? {
  claim if given is none {
    (result is not none) == (mention.candidates.size == 1 and mention.doubt is none)
  }

  claim if given is not none { result is none or result == given }
  claim if result is some(:means(ids)) {
    not ids.is_empty() and ids.all(id => mention.could_be(id))
  }

  match given {
    some(:leave) => given
    some(:means(ids)) => if not ids.is_empty() and ids.all(id => mention.could_be(id)) {
      given
    } else {
      none
    }
    none => {
      [only] = mention.candidates else return none
      if mention.doubt is none { :means([only.party]) } else { none }
    }
  }
}

// Returns the answers that still apply after the document has been edited. An answer follows its
// line if that's unchanged, and if no other line reads the same and so could be mistaken for it.
pub fn carry_over(answers: [Answered], before: Str, after: Str) -> List<Answered> {
  claim result.size <= answers.size

  if before == after or answers.is_empty() { return answers }
  (old_starts, new_starts) = (line_starts(before), line_starts(after))
  answers.filter_map(given => {
    line_start = before.bytes[..given.start].find_last('\n').map(at => at + 1) else 0
    line = before[line_start..].cut('\n').0.trim_end()
    if old_starts.get(line)?.size != 1 { return none }
    some([new_start]) = new_starts.get(line) else return none
    moved_by = new_start - line_start
    Answered { ..given, start: given.start + moved_by, end: given.end + moved_by }
  })
}

// Where each line's text is found.
fn line_starts(text: Str) -> Map<Text, List<Int>> {
  var starts = Map<Text, List<Int>>(), at = 0
  for line in text.split('\n') {
    starts.get_or_insert(line.trim_end(), []).push(at)
    at += line.size + 1
  }

  starts
}
