import test_tabs { becomes_true, css, role }
import time
import ../rules/key_file
import ../helpers { choose, open_review }

with test_tabs

test "nothing is offered while a question is open" {
  set_time_limit(120s)
  tab = open_review("Ito paid on 03/04/2021.", [("Anna Ito", "Buyer"), ("Ken Ito", "Seller")])
  tab.click(role(:tab, "Send"))
  expect tab.is_visible("2 questions to answer first") and not tab.is_visible("Save the key")
  tab.click("Go to the questions")
  choose(tab, "Ken Ito")
  expect not tab.is_visible("Get it ready to send")
  tab.click("Month first")
  tab.click("Get it ready to send")
  expect tab.is_visible("Save the key")
  tab.click("Copy this note for the expert")
  expect (tab.copied() else "").ends_with("Dates in figures have the month first.")
}

test "the copy is locked until its own key has been saved" {
  set_time_limit(120s)
  tab = open_review("Anna Ito paid.", [("Anna Ito", "Buyer")])
  tab.click("Get it ready to send")
  expect tab.is_disabled("Copy the disguised text") and tab.is_disabled("Download it")
  tab.click("Save the key")
  tab.click("Copy the disguised text")
  tab.click("Download it")
  expect tab.copied() == "[Buyer] paid."
  [key, sent] = tab.downloads() else panic("there should be two files")
  expect sent.text() == "[Buyer] paid."
  expect key.name.trim_prefix("PRIVATE-key-")[..6] == sent.name.trim_prefix("disguised-")[..6]

  tab.click(role(:tab, "Parties"))
  tab.type(css("textarea"), "Anna Ito paid twice.")
  tab.click(role(:tab, "Send"))
  expect tab.is_disabled("Copy the disguised text")
}

test "what's shown, copied and downloaded is one copy, made with the shift in its key" {
  set_time_limit(120s)
  document = "Ito rang 07700 900123 2021-03-09 and Ito left 2021-04-09."
  tab = open_review(document, [("Anna Ito", "Buyer"), ("Ken Ito", "Seller")])
  choose(tab, "Ken Ito")
  choose(tab, "Anna Ito")
  for _ in 0..2 {
    tab.click(role(:tab, "Send"))
    expect tab.is_disabled("Copy the disguised text") and tab.is_disabled("Download it")
    for button in ["Save the key", "Copy the disguised text", "Download it"] { tab.click(button) }
    [key, sent] = tab.downloads().last_items(2).list() else panic("there should be two files")
    file = key_file.read(key.text()) else panic("the key can't be read")
    rang = time.Date { year: 2021, month: 3, day: 9 }.plus_days(-7 * file.shift.weeks)
      else panic("no date")
    left = rang.plus_days(31) else panic("no date")
    expected = "[Seller surname] rang [Phone 1] [{rang}] and [Buyer surname] left [{left}]."
    expect tab.copied() == expected and sent.text() == expected
    expect tab.texts(css(".outgoing")) == [expected] and file.key.restore(expected) == document

    tab.click(role(:tab, "Review"))
    tab.click("Pick another shift")
  }
}

test "the key's table counts each stand-in, and unchecked words get a warning" {
  set_time_limit(120s)
  tab = open_review("Ito, Anna Ito and Ito left Leeds.", [("Anna Ito", "Buyer")])
  tab.click("Get it ready to send")
  expect tab.texts(css("tbody td")).filter(text => not text.is_empty())
    == ["[Buyer surname]", "Ito", "2", "[Buyer]", "Anna Ito", "1"]
  expect tab.has_text(css(".alert"), "1 phrase that you haven't checked, such as “Leeds”")
}

test "the key's table can be searched" {
  set_time_limit(120s)
  tab = open_review("Anna Ito saw Dr Bell on 9 March 2021.", [
    ("Anna Ito", "Claimant"), ("Ken Bell", "Surgeon"),
  ])
  tab.click("Get it ready to send")
  tab.type("Search the key", "Bell")
  rows: List<Text> = ["[Surgeon surname]", "Bell", "1"]
  expect becomes_true(
    5s,
    () => tab.texts(css("tbody td")).filter(text => not text.is_empty()) == rows,
  )
}

test "the note gives the order of figures, even if the real dates made it plain" {
  set_time_limit(120s)
  tab = open_review("Paid on 25/03/2021.", [])
  tab.click("Get it ready to send")
  expect tab.has_text(css(".note"), "Dates in figures have the day first.")
}

test "short dotted dates wait for their order, and the note gives it" {
  set_time_limit(120s)
  tab = open_review("Seen 25.3.21 and 12.3.21.", [])
  expect tab.is_visible("How is 12.3.21 read?") and not tab.is_visible("Get it ready to send")
  tab.click("Month first")
  tab.click("Get it ready to send")
  expect tab.has_text(css(".note"), "Dates in figures have the month first.")
}

test "another document can be added once the key is saved, and saving again replaces only that one" {
  set_time_limit(120s)
  tab = open_review("The form says [Email 1].", [])
  tab.click("Get it ready to send")
  expect tab.is_disabled("Add another document")
  tab.click("Save the key")
  tab.click("Add another document")
  expect tab.count(css(".earlier li")) == 1 and not tab.is_visible("Try a sample case")
  tab.click("Undo")
  expect tab.value(css("textarea")) == "The form says [Email 1]."
  tab.click(role(:tab, "Send"))
  tab.click("Add another document")
  for document in ["Write to tim@mail.example.", "Write to tom@mail.example."] {
    tab.click(role(:tab, "Parties"))
    tab.type(css("textarea"), document)
    tab.click(role(:tab, "Send"))
    expect tab.texts(css(".outgoing")) == ["Write to [Email 1, spelling 2]."]
    expect tab.is_disabled("Add another document") and tab.is_disabled("Download it")
    tab.click("Save the key")
  }

  keys = tab.downloads()
  expect keys.map(key => "{key.name["PRIVATE-key-123456".size..]}")
    == ["-1-document.json", "-2-documents.json", "-2-documents.json"]
  expect key_file.read(keys[2].text())?.documents().map(sent => sent.text)
    == some(["The form says [Email 1].", "Write to tom@mail.example."])
}

test "keeping a word doesn't lock the copy, but the case only goes on from a key that has it" {
  set_time_limit(120s)
  tab = open_review("She took Nurofen.", [])
  tab.click("Get it ready to send")
  tab.click("Save the key")
  tab.click("Check now")
  tab.click("Keep Nurofen")
  tab.click("Get it ready to send")
  expect not tab.is_disabled("Download it") and tab.is_disabled("Add another document")
  tab.click("Save the key")
  tab.click("Add another document")
  tab.type(css("textarea"), "He gave her Nurofen in Leeds.")
  tab.click("Review the disguise")
  expect tab.is_visible("1 to check") and tab.is_visible("Check Nurofen again")
}

test "a word of a party's name is warned of until it's kept or hidden" {
  set_time_limit(120s)
  tab = open_review("She worked for Next plc. Next denied liability.", [])
  tab.click(role(:tab, "Parties"))
  for button in ["Add a party", "Organization"] { tab.click(button) }
  tab.type("Full name", "Next plc")
  tab.type("Role", "Defendant")
  for button in ["Save party", "Review the disguise"] { tab.click(button) }
  expect tab.texts(css(".phrase")) == ["Next"] and tab.texts(css(".disguised mark")) == ["Next"]
  tab.click("Get it ready to send")
  expect tab.has_text(css(".alert"), "1 phrase that you haven't checked, such as “Next”")
  tab.click("Check now")
  tab.click("Keep Next")
  tab.click("Get it ready to send")
  expect tab.count(css(".alert")) == 0

  tab.click("Undo")
  tab.click("Check now")
  tab.click("Hide Next")
  tab.click("An organization")
  choose(tab, "[Organization]")
  tab.click("Get it ready to send")
  expect tab.count(css(".alert")) == 0
  expect tab.texts(css(".outgoing"))
    == ["She worked for [Defendant]. [Organization] denied liability."]
}
