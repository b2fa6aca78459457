// Takes web addresses through the whole pipeline, among the names and dates of a case.
import ./matter { Matter }
import ./parties { Party }
import ./review { Review }
import ./shift { Shift }

const cast: List<Party> = [
  Party { id: 0, name: "Margaret Okafor", role: "Claimant" },
  Party { id: 0, name: "Northgate Logistics Ltd", role: "Defendant", kind: :organization },
  Party { id: 0, name: "Daniel Okafor", role: "Witness" },
  Party { id: 0, name: "Acme.com Ltd", role: "Seller", kind: :organization },
]

// The shift is 420 days.
fn reviewed(document: Str) -> Review {
  var matter = Matter(Shift { weeks: 60 })
  matter.set_document(document)
  for party in cast { matter.put_party(party) }
  review.of(matter)
}

// Returns none if there's a question.
fn sent(document: Str) -> Text? {
  done = reviewed(document)
  outgoing = try done.outgoing()
  expect outgoing.key.restore(outgoing.text) == document
  outgoing.text
}

test "a web address is hidden, with the names and dates in it, and keeps its number" {
  expect sent("www.linkedin.com/in/margaretokafor") == "[Web address 1]"
  document = "See www.northgatelogistics.co.uk/about, https://news.example/2021/03/09/okafor-hurt and northgatelogistics.com. On 9 March 2021 it changed (see www.northgatelogistics.co.uk/about)."
  expect sent(document)
    == "See [Web address 1], [Web address 2] and [Web address 3]. On [14 January 2020] it changed (see [Web address 1])."
}
