import test_tabs { BrowserTab, css, open_tab, role }
import ../helpers { add_party, choose, continue_case, open_review }
import ../rules/cases { first_key, second_copy, second_document }
import ../rules/old_keys { key_without_parties }

with test_tabs

fn open_case() -> BrowserTab {
  tab = open_tab("/")
  continue_case(tab, first_key().write())
  tab
}

fn labels(tab: BrowserTab) -> List<Text> { tab.texts(css(".party .stand-in")) }

test "a case goes on from its key in a new tab, and outlasts a reload" {
  set_time_limit(120s)
  tab = open_case()
  tab.type(css("textarea"), second_document)
  add_party(tab, "Tom Reyes", "Witness")
  for _ in 0..2 {
    expect tab.texts(css(".earlier li"))
      == ["No. {first_key().code} Margaret Okafor, of 14 Alder Row, Headingley, fell…"]
    expect labels(tab) == ["[Claimant]", "[Witness]", "[Place]", "[Witness 2]"]
    expect tab.is_visible("Remove Tom Reyes") and not tab.is_visible("Remove Priya Nair")
    for (name, is_settled) in [("Priya Nair", true), ("Tom Reyes", false)] {
      tab.click("Edit {name}")
      for field in ["Full name", "Organization"] { expect tab.is_disabled(field) == is_settled }

      expect not tab.is_disabled("Role") and tab.is_visible("Doctor")
      tab.click("Cancel")
    }

    tab.click("Review the disguise")
    expect tab.is_disabled("Pick another shift") and tab.count(css(".panel .badge")) == 0
    tab.click("Get it ready to send")
    expect tab.texts(css(".outgoing")) == [second_copy] and tab.count(css(".alert")) == 0
    tab.reload()
  }
}

test "an earlier party gains a name and an address, which are then settled too" {
  set_time_limit(120s)
  tab = open_case()
  tab.type(css("textarea"), "Pri left Mill Lane.")
  tab.click("Edit Priya Nair")
  tab.type("Address (optional)", "3 Mill Lane")
  tab.type("Other names (optional)", "Pri")
  tab.click("Save party")
  tab.click(role(:tab, "Send"))
  expect tab.texts(css(".outgoing")) == ["[Witness alias] left [Witness street]."]
  tab.click("Save the key")
  tab.click("Add another document")
  tab.type(css("textarea"), "Pri is Nan.")
  tab.click("Edit Priya Nair")
  expect tab.is_disabled("Address (optional)") and tab.is_visible("Already known as Pri.")
  tab.type("Other names (optional)", "Nan")
  tab.click("Save party")
  expect tab.texts(css(".usage")) == ["Pri", "Nan"]
}

test "a surname that a later party makes shared holds up the copy" {
  set_time_limit(120s)
  tab = open_case()
  tab.type(css("textarea"), "Okafor rang from PRIYA@mail.example.")
  add_party(tab, "Daniel Okafor", "Husband")
  tab.click(role(:tab, "Send"))
  expect tab.is_visible("1 question to answer first")
  tab.click("Go to the questions")
  choose(tab, "Daniel")
  tab.click("Get it ready to send")
  expect tab.texts(css(".outgoing")) == ["[Husband surname] rang from [Email 1, spelling 2]."]
}

test "only a sound, new key replaces the open work, which Undo brings back and Start over leaves" {
  set_time_limit(120s)
  tab = open_review("Anna Ito paid.", [("Anna Ito", "Buyer")])
  tab.click(role(:tab, "Parties"))
  relabeled = first_key().write().replace(`"labels":["Claimant"`, `"labels":["Okafor"`)
  for (text, reason) in [
    (key_without_parties, "saved before keys listed"),
    ("Dear Sir", "isn't a key"),
    (relabeled, "parties is damaged"),
  ] {
    continue_case(tab, text)
    expect tab.texts(css(".toast")).count(toast => toast.contains(reason)) == 1
    expect tab.value(css("textarea")) == "Anna Ito paid." and labels(tab) == ["[Buyer]"]
  }

  continue_case(tab, first_key().write())
  expect tab.value(css("textarea")) == "" and tab.count(css(".earlier li")) == 1
  expect labels(tab) == ["[Claimant]", "[Witness]", "[Place]"]
  tab.click("Undo")
  expect tab.value(css("textarea")) == "Anna Ito paid." and labels(tab) == ["[Buyer]"]
  expect tab.count(css(".earlier li")) == 0

  continue_case(tab, first_key().write())
  tab.click("Start over")
  tab.click("Clear everything")
  expect labels(tab).is_empty() and tab.count(css(".earlier li")) == 0
  expect not (tab.stored(:session, "matter") else "").contains("Okafor")
  tab.type(css("textarea"), "Paid.")
  tab.click("Review the disguise")
  expect not tab.is_disabled("Pick another shift")
}

test "every step points to a stand-in that the document says, until it's reworded" {
  set_time_limit(120s)
  tab = open_case()
  tab.type(css("textarea"), "The form says [Claimant] here.")
  for step in ["Parties", "Review", "Send"] {
    tab.click(role(:tab, step))
    expect tab.texts(css("[aria-label='To reword'] mark")) == ["[Claimant]"]
    expect tab.texts(css("blockquote")) == ["The form says [Claimant] here."]
    expect not tab.is_visible("Get it ready to send") and not tab.is_visible("Save the key")
  }

  tab.click("Reword the document")
  tab.type(css("textarea"), "The form says (Claimant) here.")
  expect tab.count(css("blockquote")) == 0
  tab.click("Review the disguise")
  tab.click("Get it ready to send")
  expect tab.texts(css(".outgoing")) == ["The form says (Claimant) here."]
  expect tab.is_visible("Save the key")
}
