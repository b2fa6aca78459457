// Chooses the words that go in each stand-in.
import json { Json }
import unicode
import ./details
import ./disguise { Spare }
import ./key { Entry }
import ./mentions { Mention }
import ./parties { Party }
import ./prose { Prose, fold, is_all_capitals }
import ./spellings { Form }

// A label that a party had before its role changed. The case had `until` stand-ins by then.
pub data FormerLabel { party: Int, label: Text, until: Int }
pub FormerLabel is Json

// The parties, each with its label. The `former` labels are in the order that they were given up.
pub type Cast {
  pub readonly parties: List<Party>,
  pub readonly labels: List<Text>,
  pub readonly former: List<FormerLabel> = [],
}
  claim every i in 1..@parties.size { @parties[i - 1].id < @parties[i].id }
  claim @labels.size == @parties.size
  claim every i, party in @parties { parties.is_role_of(@labels[i], party) }
  // No two parties have labels that are the same, or that only differ by case, accents or brackets.
  claim every later in 0..@labels.size {
    every earlier in 0..later {
      parties.reading(@labels[earlier]) != parties.reading(@labels[later])
    }
  }
  // Nor has any party a label that was once another's.
  claim every was in @former {
    every i, party in @parties {
      party.id == was.party or parties.reading(@labels[i]) != parties.reading(was.label)
    }
  }

pub fn Cast.new() -> Cast { Cast { parties: [], labels: [] } }

// The cast that a key gives, or none if the page couldn't have made it.
pub fn checked_cast(members: [Party], labels: [Text], former: [FormerLabel] = []) -> Cast? {
  claim if result is some(cast) {
    cast.parties == members and cast.labels == labels and cast.former == former
  }

  if labels.size != members.size { return none }
  readings = labels.map(label => parties.reading(label))
  for i, party in members {
    if not parties.is_role_of(labels[i], party) or readings[..i].has(readings[i]) { return none }
    if i > 0 and members[i - 1].id >= party.id { return none }
  }

  for was in former {
    if not members.any(party => party.id == was.party) { return none }
    given_up = parties.reading(was.label)
    for i, party in members {
      if party.id != was.party and readings[i] == given_up { return none }
    }
  }

  Cast { parties: members.list(), labels: labels.list(), former: former.list() }
}

// The cast of the case's next document, whose first `members` are this one's. `carried` has the
// case's stand-ins, and `new_labels` has a label for each id whose role has changed.
pub fn Cast.joined_by(
  self,
  members: List<Party>,
  carried: [Entry],
  new_labels: Map<Int, Text> = Map(),
) -> Cast {
  proved require every i in 1..members.size { members[i - 1].id < members[i].id }
  proved require @parties.size <= members.size
  claim result.parties == members and @is_relabeled_as(result, new_labels, carried.size)

  settled = @relabeled(members[..@parties.size], new_labels, carried.size)
  former = settled.former_labels()

  // A changed role is only held as its label, so whoever had that role first isn't renumbered.
  held = @parties.map(party => party.role) + new_labels.values() + former
  in_use = carried.map(entry => "{entry.label()}") + former
  Cast {
    parties: members,
    labels: parties.labels(members, settled: settled.labels, held: held, in_use: in_use),
    former: settled.former,
  }
}

// The same parties in the roles that they have as `members`, once the case has `until` stand-ins.
fn Cast.relabeled(self, members: [Party], new_labels: Map<Int, Text>, until: Int) -> Cast {
  proved require members.size == @parties.size
  claim result.parties == members and @is_relabeled_as(result, new_labels, until)

  var labels = List<Text>(), former = @former
  for i, party in @parties {
    invariant every done in 0..i {
      labels[done]
        == if members[done].role == @parties[done].role {
          some(@labels[done])
        } else {
          new_labels.get(@parties[done].id)
        }
    }

    invariant every done in 0..i {
      labels[done] == @labels[done]
        or former.has(FormerLabel { party: @parties[done].id, label: @labels[done], until })
    }

    invariant labels != @labels[..i] or former == @former

    label = if members[i].role == party.role {
      @labels[i]
    } else {
      new_labels.get(party.id) else panic("a changed role has no label")
    }

    labels.push(label)
    if label != @labels[i] {
      former.push(FormerLabel { party: party.id, label: @labels[i], until })
    }
  }

  checked_cast(members, labels, former) else panic("a changed role's label isn't its own")
}

// Whether each of these parties has kept its label unless its role has changed, and `next` lists
// the labels that have been given up.
pub spec fn Cast.is_relabeled_as(self, next: Cast, new_labels: Map<Int, Text>, until: Int) -> Bool {
  @parties.size <= next.parties.size
    and @former.is_prefix_of(next.former)
    and (not @labels.is_prefix_of(next.labels) or next.former == @former)
    and every i, party in @parties {
      (if next.parties[i].role == party.role {
        next.labels[i] == @labels[i]
      } else {
        new_labels.get(party.id) == next.labels[i]
      })
        and (next.labels[i] == @labels[i]
          or next.former.has(FormerLabel { party: party.id, label: @labels[i], until }))
    }
}

// The label for one of these parties in the role that it has now. That's what a new party would
// get, except that its own labels and stand-ins aren't in its way.
pub fn Cast.label_in_new_role(self, party: Party, carried: [Entry]) -> Text {
  claim parties.is_role_of(result, party)
  claim every i, other in @parties {
    other.id == party.id or parties.reading(result) != parties.reading(@labels[i])
  }

  claim every was in @former {
    was.party == party.id or parties.reading(result) != parties.reading(was.label)
  }

  var roles = List<Text>(), labels = List<Text>()
  for i, other in @parties {
    invariant every done in 0..i { @parties[done].id == party.id or labels.has(@labels[done]) }

    if other.id == party.id { continue }
    roles.push(other.role)
    labels.push(@labels[i])
  }

  former = @former.filter(was => was.party != party.id).map(was => was.label)
  said =
    carried.filter(entry => entry.owner != :parties([party.id])).map(entry => "{entry.label()}")
  parties.labels([party], held: roles + former, in_use: labels + former + said)[0]
}

fn Cast.former_labels(self) -> List<Text> { @former.map(was => was.label) }

// Every label that a party has, or once had.
fn Cast.all_labels(self) -> List<Text> { @labels + @former_labels() }

// The case's stand-ins that were made when one of their parties had another label.
pub fn Cast.outdated(self, carried: [Entry]) -> List<Text> {
  // A party whose label has never changed keeps its stand-ins.
  claim every stand_in in result {
    any entry in carried {
      entry.stand_in == stand_in
        and entry.owner is :parties(ids)
        and any was in @former { ids.has(was.party) }
    }
  }

  // One whose label is new to it keeps none from before it changed.
  claim every at, entry in carried {
    if entry.owner is :parties(ids) and any id in ids { @has_new_label_since(id, at) } {
      result.has(entry.stand_in)
    }
  }

  var found = List<Text>()
  for at, entry in carried {
    :parties(ids) = entry.owner else continue
    if ids.any(id => @had_other_label(id, at)) { found.push(entry.stand_in) }
  }

  found
}

// Whether a party has changed to a label that it never had, since the stand-in at this position.
pub spec fn Cast.has_new_label_since(self, id: Int, at: Int) -> Bool {
  (any was in @former { was.party == id and at < was.until }) and every i, party in @parties {
    party.id != id or every was in @former { was.party != id or was.label != @labels[i] }
  }
}

// Whether a party's label was another when the stand-in at this position was made.
fn Cast.had_other_label(self, id: Int, at: Int) -> Bool {
  @former.first_where(was => was.party == id and at < was.until) is some(was)
    and was.label != @label(id)
}

pub fn Cast.position(self, id: Int) -> Int? { @parties.find_where(party => party.id == id) }

pub fn Cast.label(self, id: Int) -> Str {
  claim any i, party in @parties { party.id == id and result == @labels[i] }

  @labels[@position(id) else panic("there's no party {id}")]
}

fn Cast.labels_of(self, ids: [Int]) -> Text {
  claim if ids is [only] { result == @label(only) }

  // However many parties there are, it has every one's label, and only a joining word besides.
  spec each_label = ids.map(id => "{@label(id)}")
  claim result == each_label.join(" and ") or result == each_label.join(" + ")

  // Two people mustn't read as the one whose role is "Son and Heir".
  joiner = if @all_labels().any(label => label.lower_ascii().contains(" and ")) {
    " + "
  } else {
    " and "
  }

  ids.map(id => "{@label(id)}").join(joiner)
}

// The label for a mention that's written as `text`, and that means these parties.
pub fn Cast.label_for(self, mention: Mention, text: Str, ids: [Int]) -> Text {
  // It has the parties' labels and the page's own words, and so nothing of what was written.
  claim any form: Form {
    plain = "{@labels_of(ids)}{form.suffix}{if mention.is_possessive { "'s" } else { "" }}"
    result == plain or (plain.size <= Size.max_items() and result == unicode.upper(plain))
  }

  form = mention.candidates.first_where(candidate => ids.has(candidate.party))?.form else Form.full
  label = "{@labels_of(ids)}{form.suffix}{if mention.is_possessive { "'s" } else { "" }}"

  // A name in a heading is in capitals, and so is its stand-in.
  is_heading = is_all_capitals(text)
    and form is :full | :surname | :given | :short
    and text.bytes.all(byte => not byte.is_digit())
  if is_heading { unicode.upper(label) } else { label }
}

// Each party's name and surname go in the key, with their possessives, even if they aren't used.
pub fn Cast.spares(self) -> List<Spare> {
  var spares = List<Spare>()
  for party in @parties {
    known = spellings.of_all([party])
    whole_name = known.find_where(spelling => spelling.form == :full)
    surname = known.find_last_where(spelling => spelling.form == :surname)
    for found in [whole_name, surname] {
      spelling = known[found else continue]
      owner = key.Owner.parties([party.id])
      label = "{@label(party.id)}{spelling.form.suffix}"
      spares.push(Spare { original: spelling.text, owner, label })
      spares.push(Spare { original: "{spelling.text}’s", owner, label: "{label}'s" })
    }
  }

  spares
}

// The parties whose role has a party's name in it, as "Okafor's doctor" does.
pub fn Cast.revealing(self) -> List<Party> {
  @parties.filter(party => not mentions.find(Prose(party.role), @parties).is_empty())
}

// Numbers the details of each kind, as in "Email 2". `taken` has the parties' labels, past and
// present.
pub type Numbering { taken: List<Text>, seen: Map<Text, List<List<Text>>> = Map() }

// The details among the case's `carried` stand-ins are numbered first, in the order that they came.
// That gives each the number that it had, since no later party's label reads as one of theirs.
pub fn Numbering.new(cast: Cast, carried: [Entry]) -> Numbering {
  var numbering = Numbering { taken: cast.all_labels().map(label => parties.reading(label)) }
  for entry in carried {
    if entry.owner != :detail { continue }
    kind = details.Kind.all.first_where(kind => entry.label().starts_with(kind.label)) else continue
    _ = numbering.label(kind, entry.original)
  }

  numbering
}

pub spec fn is_numbered(label: Str, kind: details.Kind) -> Bool {
  any number: Int { label == kind.label.bytes + " " + signed_decimal(number) }
}

pub fn Numbering.label(edit self, kind: details.Kind, text: Str) -> Text {
  claim is_numbered(result, kind)

  // Punctuation tells one web address from another.
  words: List<Text> = if kind == :web {
    [fold(text).trim_suffix("/")]
  } else {
    spellings.words_of(text)
  }

  edit seen = @seen.get_or_insert(kind.label, [])
  while @taken.has(parties.reading("{kind.label} {seen.size + 1}")) { seen.push([]) }
  at = seen.find(words) else seen.size
  seen.push_unique(words)
  "{kind.label} {at + 1}"
}
