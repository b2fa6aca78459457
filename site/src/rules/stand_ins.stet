// Chooses the words that go in a name's stand-in, from its parties' labels.
import unicode
import ./casts { Cast }
import ./disguise { Spare }
import ./key
import ./mentions { Mention }
import ./prose { is_all_capitals }
import ./spellings { Form }

// The label for a mention that's written as `text`, and that means these parties.
pub fn label_for(cast: Cast, mention: Mention, text: Str, ids: [Int]) -> Text {
  // It has the parties' labels and the page's own words, and so nothing of what was written.
  claim any form: Form {
    plain = "{labels_of(cast, ids)}{form.suffix}{if mention.is_possessive { "'s" } else { "" }}"
    result == plain or (plain.size <= Size.max_items() and result == unicode.upper(plain))
  }

  form = mention.candidates.first_where(candidate => ids.has(candidate.party))?.form else Form.full
  label = "{labels_of(cast, ids)}{form.suffix}{if mention.is_possessive { "'s" } else { "" }}"

  // A name in a heading is in capitals, and so is its stand-in.
  is_heading = is_all_capitals(text)
    and form is :full | :surname | :given | :short
    and text.bytes.all(byte => not byte.is_digit())
  if is_heading { unicode.upper(label) } else { label }
}

fn labels_of(cast: Cast, ids: [Int]) -> Text {
  claim if ids is [only] { result == cast.label(only) }

  // However many parties there are, it has every one's label, and only a joining word besides.
  spec each_label = ids.map(id => "{cast.label(id)}")
  claim result == each_label.join(" and ") or result == each_label.join(" + ")

  // Two people mustn't read as the one whose role is "Son and Heir".
  joiner = if cast.all_labels().any(label => label.lower_ascii().contains(" and ")) {
    " + "
  } else {
    " and "
  }

  ids.map(id => "{cast.label(id)}").join(joiner)
}

// Each party's name and surname go in the key, with their possessives, even if they aren't used.
pub fn spares(cast: Cast) -> List<Spare> {
  var all = List<Spare>()
  for party in cast.parties {
    known = spellings.of_all([party])
    whole_name = known.find_where(spelling => spelling.form == :full)
    surname = known.find_last_where(spelling => spelling.form == :surname)
    for found in [whole_name, surname] {
      spelling = known[found else continue]
      owner = key.Owner.parties([party.id])
      label = "{cast.label(party.id)}{spelling.form.suffix}"
      all.push(Spare { original: spelling.text, owner, label })
      all.push(Spare { original: "{spelling.text}’s", owner, label: "{label}'s" })
    }
  }

  all
}
