import test_tabs { BrowserTab, becomes_true, css, open_tab, role }
import time
import ../helpers { answer_sample, open_review, open_sample }
import ../rules/cases { first_copy, first_document, second_copy, second_document }
import ../rules/key_file { KeyFile }
import ../rules/old_keys { key_without_parties }
import ../rules/setup { begin, key_of }

with test_tabs

const original =
  "Anna Ito signed the lease on 9 March 2021.\nKen Bell has kept Ito's deposit ever since."

// Returns the disguised copy, and the text of its key file.
fn send(document: Str) -> (Text, Text) {
  tab = open_review(document, [("Anna Ito", "Tenant"), ("Ken Bell", "Landlord")])
  tab.click("Get it ready to send")
  tab.click("Save the key")
  tab.click("Copy the disguised text")
  (tab.copied() else "", tab.downloads().last()?.text() else "")
}

fn open_key(tab: BrowserTab, text: Str) {
  tab.add_file("key.json", "application/json", text.bytes)
  tab.type(css("[aria-label=Key] input[type=file]"), "key.json")
}

test "in another browser, the key alone restores a copy, edited or not" {
  set_time_limit(120s)
  (disguised, key) = send(original)
  tab = open_tab("/", browser: "later")
  tab.click(role(:tab, "Restore"))
  tab.type(css("textarea"), disguised)
  expect tab.count(css(".restored")) == 0
  open_key(tab, key)
  expect tab.is_visible("This is your original, character for character.")
  tab.click("Download it")
  expect tab.downloads().last()?.text() == original

  tab.type(
    css("textarea"),
    "{disguised.lines()[1]}\n{disguised.lines()[0].replace("signed", "renewed")}",
  )
  expect tab.texts(css(".restored")) == [
    "Ken Bell has kept Ito's deposit ever since.",
    "Anna Ito renewed the lease on 9 March 2021.",
  ]
  expect tab.is_visible("Put back 4 stand-ins.")
  tab.click("What changed")
  expect tab.has_text(css(".changes"), "renewed") and tab.has_text(css(".changes"), "signed")
}

test "a key's file that's dropped on the draft is opened as the key" {
  set_time_limit(120s)
  first = begin(none, "Anna Ito saw Dr Bell on 9 March 2021.", [
    ("Anna Ito", "Claimant"), ("Ken Bell", "Surgeon"),
  ])
  draft = "[Claimant] saw Dr [Surgeon surname] on [14 January 2020]."
  tab = open_tab("/", browser: "later")
  tab.click(role(:tab, "Restore"))
  tab.paste(css("textarea"), draft)
  tab.add_file("key.json", "application/json", key_of(first).write().bytes)
  tab.drop_files(css(".editor"), ["key.json"])
  expect becomes_true(5s, () => tab.is_visible("This is your original, character for character."))
  expect tab.value(css("textarea")) == draft
}

test "a damaged key is refused, and another case's key gets a warning" {
  set_time_limit(120s)
  (disguised, key) = send(original)
  tab = open_tab("/", browser: "later")
  tab.click(role(:tab, "Restore"))
  tab.type(css("textarea"), disguised)
  open_key(tab, key[..key.size - 9])
  expect tab.has_text(css(".toast"), "isn't a key from this page") and tab.is_visible("Open a key")
  open_key(tab, send("Anna Ito slipped outside a shop that Ken Bell runs.").1)
  expect tab.has_text(css(".alert"), "doesn't look like the copy")
}

test "the sample goes there and back, and its loose ends wait to be accepted" {
  set_time_limit(120s)
  tab = open_sample()
  tab.click("Review the disguise")
  answer_sample(tab)
  tab.click("Get it ready to send")
  expect not tab.has_text(css(".outgoing"), "Okafor")
    and tab.has_text(css(".outgoing"), "Mr [Witness surname]")
  tab.click("Save the key")
  tab.click("When it comes back, restore it")
  tab.click("Try an expert's edit")
  expect tab.is_visible("2 as written") and tab.count(css(".restored mark")) == 2
  tab.click("Change it to “Margaret Okafor”")
  tab.click("Change it to “4 May 2021”")
  tab.click("Copy the restored text")
  opinion = "With prompt surgery, Margaret Okafor would probably have been walking by 4 May 2021, and Tomás Reyes would not have had to operate again."
  expect (tab.copied() else "").ends_with(opinion) and tab.texts(css(".restored")).last() == opinion

  tab.click("Download it")
  expect tab.downloads().last()?.text() == tab.copied()

  tab.click("Change it to “Margaret Okafor”")
  expect tab.texts(css(".restored")).last() == opinion.replace("Margaret Okafor", "[claimant]")
  tab.click("Change it to “Margaret Okafor”")

  tab.type(css("textarea"), "[claimant]")
  expect tab.texts(css(".restored")) == ["[claimant]"]
  tab.click("Start over")
  tab.click("Clear everything")
  tab.click(role(:tab, "Restore"))
  expect tab.is_visible("Open a key") and tab.value(css("textarea")) == ""
}

test "correcting the draft keeps the guesses that were accepted, and another key forgets them" {
  set_time_limit(120s)
  (disguised, key) = send(original)
  tab = open_tab("/", browser: "later")
  tab.click(role(:tab, "Restore"))
  open_key(tab, key)
  tab.type(css("textarea"), "{disguised}\n[tenant] is right..")
  tab.click("Change it to “Anna Ito”")
  tab.press_in(css("textarea"), "backspace")
  expect tab.texts(css(".restored")).last() == "Anna Ito is right."
  open_key(tab, send("Anna Ito slipped.").1)
  expect tab.texts(css(".restored")).last() == "[tenant] is right."
}

test "an American file from Windows keeps its line ends and its order of dates" {
  set_time_limit(120s)
  document = "Signed 03/25/2021.\r\nPaid 04/01/2021.\r\n"
  tab = open_tab("/")
  tab.add_file("case.txt", "text/plain", document.bytes)
  tab.drop_files(css(".editor"), ["case.txt"])
  expect becomes_true(5s, () => tab.is_visible("Review the disguise"))
  tab.click(role(:tab, "Send"))
  tab.click("Save the key")
  tab.click("Download it")
  disguised = tab.downloads().last()?.text() else ""
  tab.click(role(:tab, "Restore"))
  tab.paste(css("textarea"), disguised.replace("\r", ""))
  tab.click("Download it")
  expect tab.downloads().last()?.text() == document

  tab.type(css("textarea"), "01/02/2015")
  shift = key_file.read(tab.downloads()[0].text())?.shift else panic("no key")
  real = shift.undo(time.Date { year: 2015, month: 1, day: 2 })
  expect tab.is_visible(
    "Change it to “{real.month.zero_pad(2)}/{real.day.zero_pad(2)}/{real.year}”"
  )
}

test "a pasted copy of a file with mixed line ends is restored exactly" {
  set_time_limit(120s)
  document = "Signed 25/03/2021.\r\nPaid.\nFiled.\r\n"
  tab = open_tab("/")
  tab.add_file("case.txt", "text/plain", document.bytes)
  tab.drop_files(css(".editor"), ["case.txt"])
  expect becomes_true(5s, () => tab.is_visible("Review the disguise"))
  tab.click(role(:tab, "Send"))
  tab.click("Save the key")
  tab.click("Download it")
  disguised = tab.downloads().last()?.text() else ""
  tab.click(role(:tab, "Restore"))
  tab.paste(css("textarea"), disguised.replace("\r", ""))
  tab.click("Download it")
  expect tab.downloads().last()?.text() == document
}

fn open_restore(file: KeyFile) -> BrowserTab {
  tab = open_tab("/")
  tab.click(role(:tab, "Restore"))
  open_key(tab, file.write())
  tab
}

test "the newest key restores each copy as its own document" {
  set_time_limit(120s)
  tab = open_restore(cases.second_key())
  for at, (sent, document) in [(first_copy, first_document), (second_copy, second_document)] {
    tab.type(css("textarea"), sent)
    expect tab.value("Taken for a draft of") == "{at}" and tab.count(css(".loose-end, .alert")) == 0
    expect tab.is_visible("This is your original, character for character.")
    tab.click("Download it")
    saved = tab.downloads().last() else panic("nothing was saved")
    expect (saved.name, saved.text()) == ("restored-{key_file.code_for(sent)}.txt", document)
  }

  open_key(tab, cases.first_key().write())
  expect tab.texts(css(".loose-end strong"))
    == ["[Witness 2]", "[Claimant street]", "[17 January 2020]", "[Email 2]"]
  expect tab.count(css("select")) == 0
}

test "choosing another document changes what's compared, and how a new date is read" {
  set_time_limit(120s)
  var second = begin(key_of(begin(none, "She fell on 25/03/2021.")), "She rang on 03/04/2021.")
  second.order = :month_first
  file = key_of(second)
  tab = open_restore(file)
  tab.type(css("textarea"), "She fell on [30/01/2020]. It hurt on 02/03/2020.")
  expect tab.value("Taken for a draft of") == "0"
  expect tab.has_text(css("[aria-label=Result]"), "shifted again")
  tab.click("Change it to “26/04/2021”")
  expect not tab.has_text(css("[aria-label=Result]"), "shifted again")
  tab.click("What changed")
  expect not tab.has_text(css(".changes"), "rang")

  tab.type("Taken for a draft of", "No. {file.code}: She rang on 03/04/2021.…")
  expect tab.has_text(css(".changes"), "rang") and not tab.is_checked("Change it to “03/29/2021”")

  // The choice outlasts a correction, but not another draft.
  tab.press_in(css("textarea"), "backspace")
  expect tab.value(css("textarea")).ends_with("02/03/2020")
  expect tab.value("Taken for a draft of") == "1"
  tab.type(css("textarea"), "Yes, she fell on a step.")
  expect tab.value("Taken for a draft of") == "0"
}

test "a restored draft is sent out again with its answers, as one step for Undo" {
  set_time_limit(120s)
  draft = "[Husband surname] helped when [Claimant surname] fell."
  tab = open_restore(cases.okafors_key())
  tab.type(css("textarea"), draft)
  tab.click("Send it out again")
  tab.click("Undo")
  expect tab.value(css("textarea")) == "" and tab.count(css(".party, .earlier li")) == 0
  tab.click(role(:tab, "Restore"))
  tab.click("Send it out again")
  expect tab.value(css("textarea")) == "Okafor helped when Okafor fell."
  expect tab.count(css(".earlier li")) == 1
  tab.click(role(:tab, "Send"))
  expect tab.texts(css(".outgoing")) == [draft]

  tab.click(role(:tab, "Parties"))
  tab.press_in(css("textarea"), "end")
  tab.press("enter")
  tab.paste(css("textarea"), "Okafor agrees.")
  tab.click("Review the disguise")
  expect tab.is_visible("1 to answer") and tab.texts(css(".disguised")) == [draft, "[Who?] agrees."]
}

test "an older key restores its copy, and says why that can't go out again" {
  set_time_limit(120s)
  tab = open_tab("/")
  tab.click(role(:tab, "Restore"))
  open_key(tab, key_without_parties)
  tab.type(css("textarea"), "[Tenant]")
  expect tab.texts(css(".restored")) == ["Ito"] and tab.is_disabled("Send it out again")
  expect tab.has_text(css("[aria-label=Result]"), "saved before keys listed the parties")
}

test "random use of a case that has gone on breaks nothing, and its steps fit a phone" {
  set_time_limit(120s)
  tab = open_restore(cases.second_key())
  tab.resize(360, 740)
  tab.paste(css("textarea"), first_copy)
  expect not tab.overflows_horizontally(css("html"))
  tab.click("Send it out again")
  expect not tab.overflows_horizontally(css("html"))
  tab.run_random_steps(60)
}

test "the dates that the expert wrote are warned of, until each is gone from the document" {
  set_time_limit(120s)
  first = begin(none, "Margaret Okafor fell on 9 March 2021.", [("Margaret Okafor", "Claimant")])
  (note, signed) = (" [Note: checked 4 January 2027.]", " Signed 9 January 2027.")
  draft = "[Claimant] fell on [14 January 2020]. She came back on 22 January 2020."
  tab = open_restore(key_of(first))
  tab.type(css("textarea"), "{draft}{note}{signed}")
  tab.click("Change it to “17 March 2021”")
  both = "The expert wrote “4 January 2027” and “9 January 2027”, which will be shifted again. Sending those dates lets the expert work out every real date, so take them out."
  expect tab.texts(css("[aria-label=Result] .expert-dates")) == [both]

  tab.click("Send it out again")
  for _ in 0..2 {
    tab.click(role(:tab, "Send"))
    expect tab.texts(css(".expert-dates")) == [both]
    tab.reload()
  }

  kept = "Margaret Okafor fell on 9 March 2021. She came back on 17 March 2021."
  tab.type(css("textarea"), "{kept}{signed}")
  tab.click(role(:tab, "Send"))
  expect tab.texts(css(".expert-dates")) == [
    "The expert wrote “9 January 2027”, which will be shifted again. Sending that date lets the expert work out every real date, so take it out.",
  ]
  tab.click("Save the key")
  tab.click("Copy the disguised text")
  expect (tab.copied() else "").ends_with("Signed [15 November 2025].")

  tab.click(role(:tab, "Parties"))
  tab.type(css("textarea"), kept)
  tab.click(role(:tab, "Send"))
  expect tab.count(css(".expert-dates")) == 0
  expect tab.texts(css(".outgoing"))
    == ["[Claimant] fell on [14 January 2020]. She came back on [22 January 2020]."]
}
