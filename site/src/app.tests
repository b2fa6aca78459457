import test_tabs { BrowserTab, css, open_blank_tab, open_tab }
import ./helpers { add_party, answer_sample, choose, open_sample }
import ./rules/sample

with test_tabs

test "each party's spellings are gathered and counted" {
  tab = open_tab("/")
  tab.type(
    css("textarea"),
    "Anna Ito, of 3 Mill Lane, is A.I. Ito's dog bit Ito. Ito left Mill Lane.",
  )
  add_party(tab, "Anna Ito", "Owner")

  // "I. Ito" may be someone else.
  expect tab.texts(css(".usage"))
    == ["Anna Ito", "3 Mill Lane", "A.I", "Ito's ?", "Ito ×2", "Mill Lane"]

  add_party(tab, "Ken Ito", "Owner")
  expect tab.texts(css(".party .stand-in")) == ["[Owner 1]", "[Owner 2]"]
  expect tab.texts(css(".usage.unsure")).has("Ito ×2 ?")
}

test "a half-filled party is refused, and Cancel keeps nothing" {
  tab = open_tab("/")
  tab.click("Add a party")
  tab.click("Save party")
  expect tab.texts(css("dialog .alert")) == ["Enter the name as it's written in the document."]
  tab.type("Full name", "Anna Ito")
  tab.click("Save party")
  expect tab.has_text(css("dialog .alert"), "Enter a role.")
  tab.click("Cancel")
  expect tab.count(css(".party")) == 0
  tab.click("Add a party")
  expect tab.value("Full name") == ""
}

test "another name counts even if Enter wasn't pressed after it" {
  tab = open_tab("/")
  tab.type(css("textarea"), "Everyone calls her Nan.")
  add_party(tab, "Anna Ito", "Owner")
  expect tab.is_visible("Not found in the document.")
  tab.click("Edit Anna Ito")
  tab.type("Other names (optional)", "Nan")
  tab.click("Save party")
  expect tab.texts(css(".usage")) == ["Nan"] and tab.count(css(".party")) == 1
}

test "a role that gives a name away gets a warning" {
  tab = open_tab("/")
  add_party(tab, "Anna Ito", "Owner")
  expect tab.count(css(".party .alert")) == 0
  add_party(tab, "Ken Bell", "Ito's vet")
  expect tab.count(css(".party .alert")) == 1
}

test "Undo takes back a removal, and then a burst of typing" {
  tab = open_sample()
  tab.type(css("textarea"), "Gone")
  tab.type(css("textarea"), "Gone again")
  tab.click("Remove Daniel Okafor")
  expect tab.count(css(".party")) == 3
  tab.click("Undo")
  expect tab.count(css(".party")) == 4 and tab.value(css("textarea")) == "Gone again"
  tab.click("Undo")
  expect tab.value(css("textarea")).starts_with("CASE SUMMARY")
}

test "work outlasts a reload, stays in its own tab, and can be erased" {
  tab = open_sample()
  tab.reload()
  expect tab.count(css(".party")) == 4
  expect open_tab("/").count(css(".party")) == 0
  tab.click("Start over")
  tab.click("Clear everything")
  expect tab.count(css(".party")) == 0 and tab.is_disabled("Undo")
  expect not (tab.stored(:session, "matter") else "").contains("Okafor")
}

test "a text file can be dropped on the page, and a Word file is turned away" {
  set_time_limit(120s)
  tab = open_tab("/")
  tab.add_file("case.txt", "text/plain", "Ito sued.".bytes)
  tab.add_file("case.docx", "application/zip", [80, 75, 3, 4, 0, 0])
  tab.drop_files(css(".editor"), ["case.txt"])
  tab.drop_files(css(".editor"), ["case.docx"])
  expect tab.value(css("textarea")) == "Ito sued."
  expect tab.has_text(css(".toast"), "case.docx isn't a plain text file.")
}

test "names in the document are offered as parties" {
  tab = open_tab("/")
  tab.type(
    css("textarea"),
    "Anna Ito of Leeds sued Arden Bank on 9 march. The writ reached Arden Bank.",
  )
  expect tab.texts(css(".suggestions button")) == ["Arden Bank", "Anna Ito"]
  tab.click("Add Arden Bank")
  expect tab.attribute("Organization", "aria-pressed") == "true"
  tab.click("Defendant")
  tab.click("Save party")
  expect tab.texts(css(".suggestions button")) == ["Anna Ito"]
}

// The fields that a browser's spelling checker would read, and might send to another site.
fn spellchecked(tab: BrowserTab) -> Int {
  fields = ":is(textarea, input:not([type=file], [type=checkbox], [type=hidden]))"
  tab.count(css("{fields}:not([spellcheck=false], [spellcheck=false] *)"))
}

test "no field on any step is read by the spelling checker" {
  set_time_limit(120s)
  tab = open_sample()
  tab.click("Add a party")
  expect spellchecked(tab) == 0
  tab.click("Cancel")
  tab.click("Review the disguise")
  answer_sample(tab)
  for button in ["Get it ready to send", "Save the key", "When it comes back, restore it"] {
    tab.click(button)
    expect spellchecked(tab) == 0
  }
}

test "a long document stays workable" {
  set_time_limit(120s)
  tab = open_sample()
  tab.paste(css("textarea"), "\n\n{sample.document}".repeat(99))
  tab.press("space")
  tab.click("Review the disguise")
  expect tab.is_visible("500 to answer")
  tab.click("Answer for 199 more like this too")
  choose(tab, "Margaret")
  expect tab.is_visible("300 to answer")
}

test "a full store doesn't stop the work" {
  tab = open_tab("/")
  tab.set_storage_full(true)
  tab.type(css("textarea"), "Anna Ito paid.")
  add_party(tab, "Anna Ito", "Buyer")
  tab.click("Review the disguise")
  expect tab.texts(css(".disguised")) == ["[Buyer] paid."]
}

test "every step fits a phone" {
  set_time_limit(120s)
  tab = open_blank_tab()
  tab.resize(360, 740)
  tab.visit("/")
  tab.click("Try a sample case")
  expect not tab.overflows_horizontally(css("html"))
  tab.click("Review the disguise")
  expect not tab.overflows_horizontally(css("html"))
  answer_sample(tab)
  for button in [
    "Get it ready to send",
    "Save the key",
    "When it comes back, restore it",
    "Try an expert's edit",
  ] {
    tab.click(button)
    expect not tab.overflows_horizontally(css("html"))
  }
}

test "random use of the sample breaks nothing" {
  set_time_limit(120s)
  tab = open_sample()
  tab.click("Review the disguise")
  tab.run_random_steps(80)
}
