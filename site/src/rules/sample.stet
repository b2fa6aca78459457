// An invented case, for trying the page.
import time
import ./date_style
import ./matter { Matter }
import ./parties { Party }
import ./shift { Shift }

pub const document = """
  CASE SUMMARY: OKAFOR v NORTHGATE LOGISTICS

  Margaret Okafor, of 14 Alder Row, Headingley, was a shift supervisor at Northgate Logistics Ltd. On Tuesday 9 March 2021 a reversing forklift struck her in the loading bay. Her brother, Daniel Okafor, was working in the next aisle.

  The accident book for 09/03/2021 is initialled M.O. and says only that the alarm "did not sound". Mr Okafor says that he had reported the alarm on 22 February 2021, and that Northgate's manager, Priya Nair, promised to have it repaired.

  Dr Tomás Reyes operated on Ms Okafor's left knee on 12 March 2021 and again on 30 June 2021. Dr Reyes' notes record that Okafor "seemed anxious about returning to work". She recovered at Alder Row, where Daniel visited daily.

  Northgate denied liability on 17/11/2021, under reference NG/4471. It says that the Okafors had both been trained in January 2021, and that the alarm was tested on 1 and 8 March 2021. Ms Nair has not given a statement.

  We ask whether the second operation would have been needed if the first had been done on the day of the accident.
  """

const cast: List<Party> = [
  Party { id: 0, name: "Margaret Okafor", role: "Claimant" },
  Party { id: 0, name: "Northgate Logistics Ltd", role: "Defendant", kind: :organization },
  Party { id: 0, name: "Daniel Okafor", role: "Witness" },
  Party { id: 0, name: "Dr Tomás Reyes", role: "Surgeon" },
]

pub fn matter(shift: Shift) -> Matter {
  var sample = Matter(shift)
  sample.set_document(document)
  for party in cast { sample.put_party(party) }
  sample
}

// What an expert might send back: two paragraphs have changed places, some words are different, and
// a new paragraph has a mistyped stand-in and a new date.
pub fn edited(disguised: Str, shift: Shift) -> Text {
  reworded =
    disguised.replace("a reversing forklift struck her", "she was struck by a reversing forklift")
  var paragraphs = reworded.split_text("\n\n")
  paragraphs.swap(2, 3)
  recovery = date_style.plain(shift.apply(time.Date { year: 2021, month: 5, day: 4 }))
  opinion = "With prompt surgery, [claimant] would probably have been walking by {recovery}, and [Surgeon] would not have had to operate again."
  (paragraphs.map(paragraph => "{paragraph}") + [opinion]).join("\n\n")
}
