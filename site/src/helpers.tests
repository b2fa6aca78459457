// Things that a person does in many of the page tests.
import test_tabs { BrowserTab, css, open_tab }

pub fn add_party(tab: BrowserTab, name: Str, role: Str) {
  tab.click("Add a party")
  tab.type("Full name", name)
  tab.type("Role", role)
  tab.click("Save party")
}

pub fn open_sample() -> BrowserTab {
  tab = open_tab("/")
  tab.click("Try a sample case")
  tab
}

// Opens the review of a document, with these names and roles as its parties.
pub fn open_review(document: Str, parties: [(Str, Str)]) -> BrowserTab {
  tab = open_tab("/")
  tab.type(css("textarea"), document)
  for (name, role) in parties { add_party(tab, name, role) }
  tab.click("Review the disguise")
  tab
}

pub fn choose(tab: BrowserTab, name: Str) { tab.click(css(".choice", showing: name)) }

pub fn answer_sample(tab: BrowserTab) {
  for name in ["Margaret", "Daniel", "Margaret", "Margaret", "Both"] { choose(tab, name) }
}

pub fn continue_case(tab: BrowserTab, key: Str) {
  tab.add_file("key.json", "application/json", key.bytes)
  tab.type(css("[aria-label=Case] input[type=file]"), "key.json")
}
