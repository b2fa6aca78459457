import test_tabs { css, role }
import ../helpers { choose, open_review }

with test_tabs

test "nothing is offered while a question is open" {
  set_time_limit(120s)
  tab = open_review("Ito paid on 03/04/2021.", [("Anna Ito", "Buyer"), ("Ken Ito", "Seller")])
  tab.click(role(:tab, "Send"))
  expect tab.is_visible("2 questions to answer first") and not tab.is_visible("Save the key")
  tab.click("Go to the questions")
  choose(tab, "Ken Ito")
  expect not tab.is_visible("Get it ready to send")
  tab.click("Month first")
  tab.click("Get it ready to send")
  expect tab.is_visible("Save the key")
  tab.click("Copy this note for the expert")
  expect (tab.copied() else "").ends_with("Dates in figures have the month first.")
}

test "the copy is locked until its own key has been saved" {
  set_time_limit(120s)
  tab = open_review("Anna Ito paid.", [("Anna Ito", "Buyer")])
  tab.click("Get it ready to send")
  expect tab.is_disabled("Copy the disguised text") and tab.is_disabled("Download it")
  tab.click("Save the key")
  tab.click("Copy the disguised text")
  tab.click("Download it")
  expect tab.copied() == "[Buyer] paid."
  [key, sent] = tab.downloads() else panic("there should be two files")
  expect sent.text() == "[Buyer] paid."
  expect key.name.trim_prefix("PRIVATE-key-")[..6] == sent.name.trim_prefix("disguised-")[..6]

  tab.click(role(:tab, "Parties"))
  tab.type(css("textarea"), "Anna Ito paid twice.")
  tab.click(role(:tab, "Send"))
  expect tab.is_disabled("Copy the disguised text")
}

test "the key's table counts each stand-in, and unchecked words get a warning" {
  set_time_limit(120s)
  tab = open_review("Ito, Anna Ito and Ito left Leeds.", [("Anna Ito", "Buyer")])
  tab.click("Get it ready to send")
  expect tab.texts(css("tbody td")).filter(text => not text.is_empty())
    == ["[Buyer surname]", "Ito", "2", "[Buyer]", "Anna Ito", "1"]
  expect tab.has_text(css(".alert"), "1 phrase that you haven't checked, such as “Leeds”")
}

test "the note gives the order of figures, even if the real dates made it plain" {
  set_time_limit(120s)
  tab = open_review("Paid on 25/03/2021.", [])
  tab.click("Get it ready to send")
  expect tab.has_text(css(".note"), "Dates in figures have the day first.")
}

test "short dotted dates wait for their order, and the note gives it" {
  set_time_limit(120s)
  tab = open_review("Seen 25.3.21 and 12.3.21.", [])
  expect tab.is_visible("How is 12.3.21 read?") and not tab.is_visible("Get it ready to send")
  tab.click("Month first")
  tab.click("Get it ready to send")
  expect tab.has_text(css(".note"), "Dates in figures have the month first.")
}
