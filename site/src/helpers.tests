// Things that a person does in many of the page tests.
import test_tabs { BrowserTab, open_tab }

pub fn add_party(tab: BrowserTab, name: Str, role: Str) {
  tab.click("Add a party")
  tab.type("Full name", name)
  tab.type("Role", role)
  tab.click("Save party")
}

pub fn open_sample() -> BrowserTab {
  tab = open_tab("/")
  tab.click("Try a sample case")
  tab
}
