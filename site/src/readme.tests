// Does on the page what README.md says to. If one of these has to change, so does README.md.
import test_tabs { css, open_tab, role }
import time { Date }
import ./helpers { add_party, choose, open_review }
import ./rules/helpers as by_hand
import ./rules/key_file
import ./rules/setup { usual_shift }
import ./rules/shift { Shift }

with test_tabs

// A day of March 2021, as the copy has it.
fn moved(day: Int, by_shift: Shift) -> Text {
  date = Date { year: 2021, month: 3, day }.plus_days(-7 * by_shift.weeks) else panic("no date")
  by_hand.written(date, :long, :day_first)
}

test "the example runs as shown" {
  set_time_limit(120s)
  expect (moved(9, usual_shift), moved(12, usual_shift)) == ("14 January 2020", "17 January 2020")
  tab = open_review(
    "Margaret Okafor fell on 9 March 2021, and Daniel Okafor drove her home.\nDr Reyes saw Ms Okafor on 12 March 2021.",
    [("Margaret Okafor", "Claimant"), ("Daniel Okafor", "Husband"), ("Tom Reyes", "Surgeon")],
  )
  expect tab.is_visible("1 to answer") and tab.count(css(".phrase")) == 0
  choose(tab, "Margaret Okafor")
  for button in ["Get it ready to send", "Save the key", "Copy the disguised text"] {
    tab.click(button)
  }

  file = key_file.read(tab.downloads()[0].text()) else panic("the key can't be read")
  (fell, seen) = (moved(9, file.shift), moved(12, file.shift))
  expect tab.copied()
    == "[Claimant] fell on [{fell}], and [Husband] drove her home.\nDr [Surgeon surname] saw Ms [Claimant surname] on [{seen}]."

  tab.click(role(:tab, "Restore"))
  tab.type(
    css("textarea"),
    "Dr [Surgeon surname] examined Ms [Claimant surname] on [{seen}].\n[Claimant] had fallen on [{fell}].",
  )
  expect tab.texts(css(".restored")) == [
    "Dr Reyes examined Ms Okafor on 12 March 2021.",
    "Margaret Okafor had fallen on 9 March 2021.",
  ]
  expect tab.count(css(".loose-end, .alert")) == 0
}

test "a known limit: Undo takes back a paste along with a letter that's typed later" {
  tab = open_tab("/")
  add_party(tab, "Margaret Okafor", "Claimant")
  tab.type(css("textarea"), "Margaret Okafor was seen.")
  for step in ["Review", "Parties"] { tab.click(role(:tab, step)) }
  tab.type(css("textarea"), "Margaret Okafor was seen.x")
  tab.click("Undo")
  expect tab.value(css("textarea")) == ""
}
