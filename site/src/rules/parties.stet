// The people and things that are to be hidden, and the labels that they go by.
import json { Json }
import ./prose { Prose, fold, squeeze }
import ./spellings { Form }
import ./vocabulary

// A term is anything that's hidden just as it's spelled, such as a town or a claim number.
pub table Kind | title: Str {
  person       | "Person"
  organization | "Organization"
  term         | "Place or thing"
}

pub Kind is Json

pub data Party {
  key id: Int,
  name: Text,
  role: Text,
  kind: Kind = :person,
  address: Text = "",
  aliases: List<Text> = [],
}

pub Party is Json

pub fn guess_kind(name: Str) -> Kind {
  is_body =
    name.has('&') or Prose(name).words.any(word => vocabulary.is_organization_word(word.folded))
  if is_body { :organization } else { :person }
}

spec fn is_role_of(label: Str, party: Party) -> Bool {
  role = squeeze(party.role).bytes
  label == role or any number: Int { label == role + " " + signed_decimal(number) }
}

// What tells one label from another. A stand-in makes square brackets round.
pub fn reading(label: Str) -> Text { fold(label).replace("[", "(").replace("]", ")") }

// The page writes "Claimant family" for the Claimant's, so that's no label for anyone else.
fn reads_as_stand_in(role: Str, roles: [Text]) -> Bool {
  roles.any(other => other != role and role.starts_with(other))
    and (role.ends_with("'s")
      or Form.all.any(form => form != :full and role.ends_with(form.suffix)))
}

// Returns each party's label. That's its role, with a number if it could be taken for another's.
pub fn labels(parties: [Party]) -> List<Text> {
  claim result.size == parties.size
  claim every i, party in parties { is_role_of(result[i], party) }

  // No two parties have labels that are the same, or that only differ by case, accents or brackets.
  claim every later in 0..result.size {
    every earlier in 0..later { reading(result[earlier]) != reading(result[later]) }
  }

  roles = parties.map(party => reading(squeeze(party.role)))
  var chosen = List<Text>(), taken = Set<Text>()
  for i, party in parties {
    invariant chosen.size == i and every label in chosen { taken.has(reading(label)) }
    invariant every done in 0..i { is_role_of(chosen[done], parties[done]) }

    role = squeeze(party.role)
    var number = 1
    needs_number = roles.count(other => other == roles[i]) > 1 or reads_as_stand_in(roles[i], roles)
    var label = if needs_number { "{role} 1" } else { role }
    while taken.has(reading(label)) {
      invariant label == role or label == "{role} {number}"

      number += 1
      label = "{role} {number}"
    }

    taken.add(reading(label))
    chosen.push(label)
  }

  chosen
}
