import json

fn okafor_key() -> Key {
  var key = Key("Okafor met Reyes.")
  _ = key.enter("Okafor", :parties([1]), "Claimant")
  _ = key.enter("Reyes", :parties([2]), "Defendant")
  key
}

test "stand-ins are restored wherever they are, and other brackets stay" {
  expect okafor_key().restore("[Defendant] [sic] sued [[Claimant]], [Claimant")
    == "Reyes [sic] sued [Okafor], [Claimant"
}

test "a spelling keeps its stand-in, and a label that's taken gets a number" {
  var key = Key("The [Witness, spelling 2] box was blank.")
  first = key.enter("Ito", :parties([1]), "Witness")
  expect key.enter("Ito", :parties([1]), "Witness") == first
  _ = key.enter("Ito", :parties([2]), "Witness")
  expect key.entries.map(entry => entry.stand_in) == ["[Witness]", "[Witness, spelling 3]"]
}

test "a spelling keeps a numbered stand-in too, and gets another for another label" {
  var key = Key("[Witness 2]")
  for label in ["Witness 2", "Witness 2", "Witness", "Witness 2"] {
    _ = key.enter("Ito", :parties([1]), label)
  }

  expect key.entries.map(entry => entry.stand_in) == ["[Witness 2, spelling 2]", "[Witness]"]
}

test "any label can be made into a stand-in" (label: Text) {
  var key = Key("")
  at = key.enter("Ito", :detail, label)
  expect key.restore(key.entries[at].stand_in) == "Ito"
}

test "a key that gives a stand-in two meanings can't be read" {
  saved = json.encode(okafor_key())
  expect json.try_decode<Key>(saved) == okafor_key()
  expect json.try_decode<Key>(saved.replace("[Defendant]", "[Claimant]")) is none
  expect json.try_decode<Key>(saved.replace("[Defendant]", "")) is none
}

test "a new stand-in isn't one that an earlier document used, or says" {
  var first = Key("Ito left [Witness, spelling 2] blank.")
  _ = first.enter("Ito", :parties([1]), "Witness")
  var third = first.followed_by("", "000001", :day_first).followed_by("ITO", "000002", :day_first)
  _ = third.enter("ITO", :parties([1]), "Witness")
  expect third.entries.map(entry => entry.stand_in) == ["[Witness]", "[Witness, spelling 3]"]
  expect third.earlier.map(sent => sent.code) == ["000001", "000002"]
}

test "a key whose earlier document says a stand-in can't be read" {
  key = okafor_key().followed_by("Reyes left.", "000001", :day_first)
  expect json.try_decode<Key>(json.encode(key)) == key
  expect json.try_decode<Key>(json.encode(key).replace(" met ", " [Claimant] ")) is none
}
