import test_tabs { BrowserTab, css, open_tab, role }
import ../helpers { add_party, choose, continue_case }
import ../rules/new_roles { joined, joined_copy, joined_document }
import ../rules/old_keys { key_without_former_labels }
import ../rules/setup { key_of }

with test_tabs

fn open_case(
  document: Str,
  key: Str = key_without_former_labels,
  browser: Str = "first",
) -> BrowserTab {
  tab = open_tab("/", browser: browser)
  continue_case(tab, key)
  tab.type(css("textarea"), document)
  tab
}

fn set_role(tab: BrowserTab, name: Str, new_role: Str) {
  tab.click("Edit {name}")
  tab.type("Role", new_role)
  tab.click("Save party")
}

// Each party's label, and what it was.
fn labels(tab: BrowserTab) -> List<Text> { tab.texts(css(".party :is(.stand-in, .was)")) }

// The copy, and what the note has after its usual words. It leaves the page on Parties.
fn sent(tab: BrowserTab) -> (Text, Text) {
  tab.click(role(:tab, "Send"))
  (disguised, note) = (tab.texts(css(".outgoing")).join(""), tab.texts(css(".note")).join(""))
  tab.click(role(:tab, "Parties"))
  (disguised, note.cut_text("dates are true.").1 else panic("there's no note"))
}

test "a changed role outlasts a reload, and is only pointed out in its own document" {
  set_time_limit(120s)
  tab = open_case(joined_document)
  set_role(tab, "Priya Nair", "Second Defendant")
  for _ in 0..2 {
    expect labels(tab) == ["[Claimant]", "[Second Defendant]", "was [Witness]"]
    expect sent(tab) == (joined_copy, " [Second Defendant] was [Witness] before.")
    expect not tab.is_visible("Remove Priya Nair")
    tab.click("Edit Priya Nair")
    expect tab.is_disabled("Full name") and tab.is_disabled("Organization")
    expect tab.value("Role") == "Second Defendant"
    tab.click("Cancel")
    tab.reload()
  }

  tab.click(role(:tab, "Send"))
  tab.click("Save the key")
  next = open_case("Nair rang.", key: tab.downloads().last()?.text() else "", browser: "second")
  expect labels(next) == ["[Claimant]", "[Second Defendant]"]
  expect sent(next) == ("[Second Defendant surname] rang.", "")
}

test "the note ends with the changes, after the order of figures" {
  set_time_limit(120s)
  tab = open_case("Margaret Okafor paid Priya Nair on 25/03/2021.")
  set_role(tab, "Priya Nair", "Carer")
  set_role(tab, "Margaret Okafor", "Deceased")
  expect labels(tab) == ["[Deceased]", "was [Claimant]", "[Carer]", "was [Witness]"]
  tab.click(role(:tab, "Send"))
  tab.click("Copy this note for the expert")
  expect (tab.copied() else "").ends_with(
    "the day first. [Deceased] was [Claimant] before. [Carer] was [Witness] before."
  )
}

test "a change is taken back by Undo, or by typing the old role" {
  set_time_limit(120s)
  draft = "[Witness] helped [Claimant]."
  tab = open_case("")
  tab.click(role(:tab, "Restore"))
  tab.type(css("textarea"), draft)
  tab.click("Send it out again")
  for is_undone in [true, false] {
    set_role(tab, "Priya Nair", "Second Defendant")
    expect sent(tab).0 == "[Second Defendant] helped [Claimant]."
    if is_undone { tab.click("Undo") } else { set_role(tab, "Priya Nair", " Witness ") }
    expect labels(tab) == ["[Claimant]", "[Witness]"] and sent(tab) == (draft, "")
  }
}

test "a change asks nothing again, and locks the copy until its key is saved" {
  set_time_limit(120s)
  tab = open_case("We met the Okafors. Okafor left.")
  add_party(tab, "Daniel Okafor", "Husband")
  tab.click("Review the disguise")
  for name in ["Both", "Margaret"] { choose(tab, name) }
  tab.click("Get it ready to send")
  tab.click("Save the key")
  tab.click(role(:tab, "Parties"))
  set_role(tab, "Margaret Okafor", "Deceased")
  expect sent(tab).0 == "We met the [Deceased and Husband family]. [Deceased surname] left."
  tab.click(role(:tab, "Send"))
  expect tab.is_disabled("Copy the disguised text") and tab.is_disabled("Add another document")
}

test "going back to an old role locks the copy too, though only the note shows it" {
  set_time_limit(120s)
  tab = open_case("Okafor rang.", key: key_of(joined()).write())
  tab.click(role(:tab, "Send"))
  tab.click("Save the key")
  tab.click(role(:tab, "Parties"))
  set_role(tab, "Priya Nair", "Witness")
  expect sent(tab) == ("[Claimant surname] rang.", " [Witness] was [Second Defendant] before.")
  tab.click(role(:tab, "Send"))
  expect tab.is_disabled("Copy the disguised text")
  tab.click("Save the key")
  expect not tab.is_disabled("Copy the disguised text")
}

test "a blank role is refused, and a name in a new role or in the note's old one is warned of" {
  set_time_limit(120s)
  tab = open_case("Nair rang.")
  set_role(tab, "Priya Nair", " ")
  expect tab.has_text(css("[role=alert]", showing: "role"), "Enter a role.")
  tab.click("Cancel")
  expect labels(tab) == ["[Claimant]", "[Witness]"]

  set_role(tab, "Priya Nair", "Okafor's carer")
  expect labels(tab) == ["[Claimant]", "[Okafor's carer]", "was [Witness]"]
  expect tab.has_text(css(".party .alert"), "This role has a party's name in it")
  tab.click(role(:tab, "Send"))
  expect tab.texts(css(".alert")) == ["The role “Okafor's carer” has a party's name in it."]

  tab.click("Save the key")
  tab.click("Add another document")
  tab.type(css("textarea"), "Nair left.")
  set_role(tab, "Priya Nair", "Carer")
  tab.click(role(:tab, "Send"))
  expect tab.texts(css(".alert"))
    == ["The note gives the old role “Okafor's carer”, which has a party's name in it."]
}
