// The examples under "Known limits" in README.md. Each answer here is wrong. When one is put right,
// take it out of both. The one about an older copy is in old_keys.tests.
import ./parties { Party }
import ./setup { begin, copy_of, guesses_with, key_of, recast, sent, still_showing }

const claimant = Party { id: 0, name: "Anna Wood", role: "Claimant" }

fn firm(name: Str) -> Party {
  Party { id: 0, name, role: "Defendant", kind: :organization }
}

test "someone who isn't listed can get a party's stand-in" {
  expect sent("Mr Woods met Sarah Woods", parties: [claimant])
    == "Mr [Claimant family] met Sarah [Claimant family]"
  expect sent("John Smith", parties: [Party { ..claimant, aliases: ["Smith"] }])
    == "John [Claimant alias]"
}

test "another address can go out as a party's" {
  for (address, other, expected) in [
    ("14 St John's Road", "14 St Mary's Road", "[Claimant address] Mary's Road"),
    ("Flat 2, 14 Alder Row", "Flat 3, 14 Alder Row", "Flat 3, [Claimant address]"),
    ("3 High Street, Leeds", "3 High Street, York", "[Claimant address], York"),
  ] {
    expect sent(other, parties: [Party { ..claimant, address }]) == expected
  }
}

test "a town, an honour or plain words can go out as a party" {
  expect sent("She lives in Leeds", parties: [firm("Leeds Teaching Hospitals NHS Trust")])
    == "She lives in [Defendant short name]"
  expect copy_of(begin(none, "Tom Reyes KC", [
    ("Kate Clark", "Claimant"), ("Tom Reyes", "Counsel"),
  ])) == "[Counsel] [Claimant initials]"
  expect sent("She needs home care", parties: [firm("Home Care Services Ltd")])
    == "She needs [Defendant short name]"
  expect sent("the trust of her son", parties: [Party { ..firm("Acme"), aliases: ["the Trust"] }])
    == "[Defendant alias] of her son"
}

test "figures can be misread" {
  for (document, expected) in [
    (
      "03/04/2021 and 10/04/2021, to sort code 04-29-09",
      "[01/09/2020] and [08/10/2020], to sort code [03-05-08]",
    ),
    ("morphine at 0800 1200 1600", "morphine at [Phone 1]"),
    ("0.8 0.9 1.4 2.6 3.1", "[Phone 1]"),
    ("09.00-12.30 14.00-17.00", "[Phone 1]-17.00"),
    ("Oct-19, Mar-20 and Jan-21", "[Aug-26], [Jan-25] and [Nov-27]"),
    ("09/03/2021 Hours: 7.5", "09/03/2021 Hours: 7.5"),
  ] {
    expect sent(document) == expected
  }

  expect still_showing("09/03/2021 Hours: 7.5") == ["09/03/2021", "Hours"]
}

test "three kinds of date that the expert adds are handled wrongly" {
  file = key_of(begin(none, "She fell on 9 March 2022, and left in September 2021."))
  note = "[Note: she should have been seen by 14 January 2021.]"
  expect guesses_with(note, file) == [(note, none)]
  expect guesses_with("from 14 January to 20 January 2021", file)
    == [("14 January", "9 March"), ("20 January 2021", "16 March 2022")]
  expect file.key.restore("31 [July 2020]") == "31 September 2021"
  expect guesses_with("31 [July 2020]", file).is_empty()
}

test "after a change of role, two parties' stand-ins can read as spellings of one" {
  first = begin(none, "", [("Priya Nair", "Witness")])
  var second = recast(begin(key_of(first), "Priya Nair met the Reyeses"), [(1, "Defendant family")])
  second.put_party(Party { id: 0, name: "Tom Reyes", role: "Defendant" })
  expect copy_of(second) == "[Defendant family] met the [Defendant family, spelling 2]"
}
