// Chooses each party's label, which is its role with at most a number.
import ./parties { Party }
import ./prose { fold, squeeze }
import ./spellings { Form }

// Whether a label is this party's role, with nothing else but a number.
pub fn is_role_of(label: Str, party: Party) -> Bool {
  role = squeeze(party.role)
  label == role or (label.cut_last(' ').1?.to_int() is some(number) and label == "{role} {number}")
}

// What tells one label from another. A stand-in makes square brackets round.
pub fn reading(label: Str) -> Text { fold(label).replace("[", "(").replace("]", ")") }

// The page writes "Claimant family" for the Claimant's, so that's no label for anyone else.
fn reads_as_stand_in(role: Str, roles: [Text]) -> Bool {
  roles.any(other => other != role and role.starts_with(other))
    and (role.ends_with("'s")
      or Form.all.any(form => form != :full and role.ends_with(form.suffix)))
}

// The readings of every label that could make a stand-in with these words, as "Son" and "Son
// family" both could make "Son family's".
fn labels_behind(words: Str) -> List<Text> {
  whole = reading(words)
  [whole] + Form.all.map(form => "{whole.trim_suffix("'s").trim_suffix(form.suffix)}")
}

// What the rest of a case already has, which a new label has to keep clear of.
pub data Taken {
  // A party that wants one of these roles too is numbered from 2.
  roles: List<Text> = [],
  // What its stand-ins say. No new label makes one that reads like any of these.
  stand_ins: List<Text> = [],
  // A label that's been given up never passes on, so it counts both as a role and as a stand-in.
  former_labels: List<Text> = [],
}

// Returns each party's label. That's its role, with a number if it could be taken for another's.
// The first parties' labels have been `settled` by a case's earlier documents.
pub fn choose(parties: [Party], settled: [Text], taken: Taken) -> List<Text> {
  proved require settled.size <= parties.size
  proved require every i, label in settled { is_role_of(label, parties[i]) }
  proved require every later in 0..settled.size {
    every earlier in 0..later { reading(settled[earlier]) != reading(settled[later]) }
  }

  claim result.size == parties.size and settled.is_prefix_of(result)
  claim every i, party in parties { is_role_of(result[i], party) }

  claim every label in result[settled.size..] {
    every words in taken.stand_ins + taken.former_labels { reading(label) != reading(words) }
  }

  // No two parties have labels that are the same, or that only differ by case, accents or brackets.
  claim every later in 0..result.size {
    every earlier in 0..later { reading(result[earlier]) != reading(result[later]) }
  }

  held = taken.roles + taken.former_labels
  in_use = taken.stand_ins + taken.former_labels
  wanted = parties[settled.size..].map(party => party.role)
  roles = (held + wanted).map(role => reading(squeeze(role)))
  var chosen = settled.list()
  var used = Set.of(settled.map(label => reading(label)) + in_use.flat_map(labels_behind))
  for i in settled.size..parties.size {
    invariant chosen.size == i and every label in chosen { used.has(reading(label)) }
    invariant every words in in_use { used.has(reading(words)) }
    invariant every done in settled.size..i {
      every words in in_use { reading(chosen[done]) != reading(words) }
    }

    invariant every done in 0..i { is_role_of(chosen[done], parties[done]) }

    role = squeeze(parties[i].role)
    own = reading(role)
    var number = if roles[..held.size].has(own) { 2 } else { 1 }
    needs_number = roles.count(other => other == own) > 1 or reads_as_stand_in(own, roles)
    var label = if needs_number { "{role} {number}" } else { role }
    while used.has(reading(label)) {
      number += 1
      label = "{role} {number}"
    }

    used.add(reading(label))
    chosen.push(label)
  }

  chosen
}
