// A case's parties, with the label that each has now and those that it had before.
import json { Json }
import ./key { Entry }
import ./labeling { Taken }
import ./mentions
import ./parties { Party }

// A label that a party had before its role changed. The case had `until` stand-ins by then.
pub data FormerLabel { party: Int, label: Text, until: Int }
pub FormerLabel is Json

// The parties, each with its label. The `former` labels are in the order that they were given up.
pub type Cast {
  pub readonly parties: List<Party>,
  pub readonly labels: List<Text>,
  pub readonly former: List<FormerLabel> = [],
}
  claim every i in 1..@parties.size { @parties[i - 1].id < @parties[i].id }
  claim @labels.size == @parties.size
  claim every i, party in @parties { labeling.is_role_of(@labels[i], party) }
  // No two parties have labels that are the same, or that only differ by case, accents or brackets.
  claim every later in 0..@labels.size {
    every earlier in 0..later {
      labeling.reading(@labels[earlier]) != labeling.reading(@labels[later])
    }
  }
  // Nor has any party a label that was once another's.
  claim every was in @former {
    every i, party in @parties {
      party.id == was.party or labeling.reading(@labels[i]) != labeling.reading(was.label)
    }
  }

pub fn Cast.new() -> Cast { Cast { parties: [], labels: [] } }

// The cast that a key gives, or none if the page couldn't have made it.
pub fn checked_cast(members: [Party], labels: [Text], former: [FormerLabel] = []) -> Cast? {
  claim if result is some(cast) {
    cast.parties == members and cast.labels == labels and cast.former == former
  }

  if labels.size != members.size { return none }
  readings = labels.map(label => labeling.reading(label))
  for i, party in members {
    if not labeling.is_role_of(labels[i], party) or readings[..i].has(readings[i]) { return none }
    if i > 0 and members[i - 1].id >= party.id { return none }
  }

  for was in former {
    if not members.any(party => party.id == was.party) { return none }
    given_up = labeling.reading(was.label)
    for i, party in members {
      if party.id != was.party and readings[i] == given_up { return none }
    }
  }

  Cast { parties: members.list(), labels: labels.list(), former: former.list() }
}

// The cast of the case's next document, whose first `members` are this one's. `carried` has the
// case's stand-ins, and `new_labels` has a label for each id whose role has changed.
pub fn Cast.joined_by(
  self,
  members: List<Party>,
  carried: [Entry],
  new_labels: Map<Int, Text> = Map(),
) -> Cast {
  proved require every i in 1..members.size { members[i - 1].id < members[i].id }
  proved require @parties.size <= members.size
  claim result.parties == members and @is_relabeled_as(result, new_labels, carried.size)

  settled = @relabeled(members[..@parties.size], new_labels, carried.size)
  taken = Taken {
    // A changed role only counts as its label, so whoever had that role first isn't renumbered.
    roles: @parties.map(party => party.role) + new_labels.values(),
    stand_ins: carried.map(entry => "{entry.label()}"),
    former_labels: settled.former_labels(),
  }

  labels = labeling.choose(members, settled.labels, taken)
  Cast { parties: members, labels, former: settled.former }
}

// The same parties in the roles that they have as `members`, once the case has `until` stand-ins.
fn Cast.relabeled(self, members: [Party], new_labels: Map<Int, Text>, until: Int) -> Cast {
  proved require members.size == @parties.size
  claim result.parties == members and @is_relabeled_as(result, new_labels, until)

  var labels = List<Text>(), former = @former
  for i, party in @parties {
    invariant every done in 0..i {
      labels[done]
        == if members[done].role == @parties[done].role {
          some(@labels[done])
        } else {
          new_labels.get(@parties[done].id)
        }
    }

    invariant every done in 0..i {
      labels[done] == @labels[done]
        or former.has(FormerLabel { party: @parties[done].id, label: @labels[done], until })
    }

    invariant labels != @labels[..i] or former == @former

    label = if members[i].role == party.role {
      @labels[i]
    } else {
      new_labels.get(party.id) else panic("a changed role has no label")
    }

    labels.push(label)
    if label != @labels[i] {
      former.push(FormerLabel { party: party.id, label: @labels[i], until })
    }
  }

  checked_cast(members, labels, former) else panic("a changed role's label isn't its own")
}

// Whether each of these parties has kept its label unless its role has changed, and `next` lists
// the labels that have been given up.
pub spec fn Cast.is_relabeled_as(self, next: Cast, new_labels: Map<Int, Text>, until: Int) -> Bool {
  @parties.size <= next.parties.size
    and @former.is_prefix_of(next.former)
    and (not @labels.is_prefix_of(next.labels) or next.former == @former)
    and every i, party in @parties {
      (if next.parties[i].role == party.role {
        next.labels[i] == @labels[i]
      } else {
        new_labels.get(party.id) == next.labels[i]
      })
        and (next.labels[i] == @labels[i]
          or next.former.has(FormerLabel { party: party.id, label: @labels[i], until }))
    }
}

// The label for one of these parties in the role that it has now. That's what a new party would
// get, except that its own labels and stand-ins aren't in its way.
pub fn Cast.label_in_new_role(self, party: Party, carried: [Entry]) -> Text {
  claim labeling.is_role_of(result, party)
  claim every i, other in @parties {
    other.id == party.id or labeling.reading(result) != labeling.reading(@labels[i])
  }

  claim every was in @former {
    was.party == party.id or labeling.reading(result) != labeling.reading(was.label)
  }

  var roles = List<Text>(), labels = List<Text>()
  for i, other in @parties {
    invariant every done in 0..i { @parties[done].id == party.id or labels.has(@labels[done]) }

    if other.id == party.id { continue }
    roles.push(other.role)
    labels.push(@labels[i])
  }

  others = carried.filter(entry => entry.owner != :parties([party.id]))
  taken = Taken {
    roles,
    // A label that's new in the open document isn't among the carried stand-ins yet.
    stand_ins: labels + others.map(entry => "{entry.label()}"),
    former_labels: @former.filter(was => was.party != party.id).map(was => was.label),
  }

  labeling.choose([party], [], taken)[0]
}

fn Cast.former_labels(self) -> List<Text> { @former.map(was => was.label) }

// Every label that a party has, or once had.
pub fn Cast.all_labels(self) -> List<Text> { @labels + @former_labels() }

// The case's stand-ins that were made when one of their parties had another label.
pub fn Cast.outdated(self, carried: [Entry]) -> List<Text> {
  // A party whose label has never changed keeps its stand-ins.
  claim every stand_in in result {
    any entry in carried {
      entry.stand_in == stand_in
        and entry.owner is :parties(ids)
        and any was in @former { ids.has(was.party) }
    }
  }

  // One whose label is new to it keeps none from before it changed.
  claim every at, entry in carried {
    if entry.owner is :parties(ids) and any id in ids { @has_new_label_since(id, at) } {
      result.has(entry.stand_in)
    }
  }

  var found = List<Text>()
  for at, entry in carried {
    :parties(ids) = entry.owner else continue
    if ids.any(id => @had_other_label(id, at)) { found.push(entry.stand_in) }
  }

  found
}

// Whether a party has changed to a label that it never had, since the stand-in at this position.
pub spec fn Cast.has_new_label_since(self, id: Int, at: Int) -> Bool {
  (any was in @former { was.party == id and at < was.until }) and every i, party in @parties {
    party.id != id or every was in @former { was.party != id or was.label != @labels[i] }
  }
}

// Whether a party's label was another when the stand-in at this position was made.
fn Cast.had_other_label(self, id: Int, at: Int) -> Bool {
  @former.first_where(was => was.party == id and at < was.until) is some(was)
    and was.label != @label(id)
}

pub fn Cast.position(self, id: Int) -> Int? { @parties.find_where(party => party.id == id) }

pub fn Cast.label(self, id: Int) -> Str {
  claim any i, party in @parties { party.id == id and result == @labels[i] }

  @labels[@position(id) else panic("there's no party {id}")]
}

// The parties whose role has a party's name in it.
pub fn Cast.revealing(self) -> List<Party> {
  @parties.filter(party => mentions.has_name(party.role, @parties))
}
