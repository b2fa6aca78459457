// The people and things that are to be hidden.
import json { Json }
import ./prose { Prose }
import ./vocabulary

// A term is anything that's hidden just as it's spelled, such as a town or a claim number.
pub table Kind | title: Str {
  person       | "Person"
  organization | "Organization"
  term         | "Place or thing"
}

pub Kind is Json

pub data Party {
  key id: Int,
  name: Text,
  role: Text,
  kind: Kind = :person,
  address: Text = "",
  aliases: List<Text> = [],
}

pub Party is Json

// Its name, and then its other names, as they were typed.
pub fn Party.names(self) -> List<Text> { [@name] + @aliases }

// Whether this is the `earlier` party still, with at most a new role, and some other names or an
// address gained.
pub fn Party.carries_on(self, earlier: Party) -> Bool {
  (@id, @name, @kind) == (earlier.id, earlier.name, earlier.kind)
    and earlier.aliases.all(alias => @aliases.has(alias))
    and (earlier.address.is_blank() or @address == earlier.address)
}

// This party, with the role that `edited` has, and the other names and the address that it lacks.
pub fn Party.with_gains(self, edited: Party) -> Party {
  claim result.carries_on(self) and result.role == edited.role

  Party {
    ..self,
    role: edited.role,
    address: if @address.is_blank() { edited.address } else { @address },
    aliases: @aliases + edited.aliases.filter(alias => not @aliases.has(alias)),
  }
}

pub fn guess_kind(name: Str) -> Kind {
  is_body =
    name.has('&') or Prose(name).words.any(word => vocabulary.is_organization_word(word.folded))
  if is_body { :organization } else { :person }
}
