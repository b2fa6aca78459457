import test_tabs { BrowserTab, css, open_tab, role }
import time
import ../helpers { choose, open_review }

with test_tabs

const itos: [(Str, Str); 2] = [("Anna Ito", "Buyer"), ("Ken Ito", "Seller")]

test "a shared surname is asked about, one mention at a time" {
  tab = open_review("Anna Ito paid.\n\nMs Ito sued Mr Ito.", itos)
  expect tab.texts(css(".disguised")) == ["[Buyer] paid.", "Ms [Who?] sued Mr [Who?]."]
  expect tab.texts(css(".original")) == ["Anna Ito paid.", "Ms Ito sued Mr Ito."]
  expect tab.is_visible("2 to answer")
  choose(tab, "Anna Ito")
  expect tab.is_visible("1 to answer") and tab.is_focused(css("#question"))
  choose(tab, "Ken Ito")
  expect tab.texts(css(".disguised"))[1] == "Ms [Buyer surname] sued Mr [Seller surname]."
  expect tab.has_text(css("#question"), "No name is in doubt.")
}

test "the original and its disguise can each be shown alone" {
  document = "Anna Ito saw Dr Bell on 9 March 2021."
  tab = open_review(document, [("Anna Ito", "Claimant"), ("Ken Bell", "Surgeon")])
  tab.click("Original")
  expect tab.texts(css(".line p")) == [document]

  moved =
    time.Date { year: 2021, month: 3, day: 9 }.plus_days(-days_shifted(tab)) else panic("no date")
  date = "{moved.day} {time.month_names[moved.month - 1]} {moved.year}"
  tab.click("Disguised")
  expect tab.texts(css(".line p")) == ["[Claimant] saw Dr [Surgeon surname] on [{date}]."]
}

test "a double click answers one question" {
  set_time_limit(120s)
  tab = open_review("Ito sued Ito.", itos)
  tab.double_click(css(".choice", showing: "Anna Ito"))
  expect tab.texts(css(".disguised")) == ["[Buyer surname] sued [Who?]."]
}

test "one answer can cover every mention with the same title, and no other" {
  tab = open_review("Ms Ito, Mr Ito, Ms Ito's son, Ito.", itos)
  tab.click("Answer for 1 more like this too")
  choose(tab, "Anna Ito")
  expect tab.texts(css(".disguised"))
    == ["Ms [Buyer surname], Mr [Who?], Ms [Buyer surname's] son, [Who?]."]
}

test "an answer can be changed by clicking the name, and undone" {
  tab = open_review("Ito left.", itos)
  choose(tab, "Anna Ito")
  tab.click(css(".original [role=button]"))
  expect tab.texts(css(".choice[aria-pressed=true] .stand-in")) == ["[Buyer]"]
  choose(tab, "Both of them")
  expect tab.texts(css(".disguised")) == ["[Buyer and Seller surname] left."]
  tab.press_in(css(".original [role=button]"), "enter")
  tab.click("Leave it as written")
  expect tab.texts(css(".disguised")) == ["Ito left."]
  tab.click("Undo")
  expect tab.texts(css(".disguised")) == ["[Buyer and Seller surname] left."]
}

test "an unlisted namesake can be added from the question" {
  tab = open_review("Anna Ito met Yuki Ito.", [("Anna Ito", "Buyer")])
  expect tab.is_visible("Nobody on your list is called “Yuki Ito”.")
  tab.click("Someone else…")
  tab.click("Witness")
  tab.click("Save party")
  expect tab.texts(css(".disguised")) == ["[Buyer] met [Witness]."]
}

test "a namesake with another initial or a particle is named in its question, and can be left" {
  tab = open_review("Ms A. Smith met Dr B. Wood and Mr van Smith.", [("Anna Smith", "Claimant")])
  tab.click(role(:tab, "Parties"))
  tab.click("Edit Anna Smith")
  tab.type("Other names (optional)", "Anna Wood")
  for button in ["Save party", "Review the disguise"] { tab.click(button) }
  for name in ["B. Wood", "van Smith"] {
    expect tab.is_visible("Nobody on your list is called “{name}”.")
    tab.click("Leave it as written")
  }

  expect tab.texts(css(".disguised"))
    == ["Ms [Claimant initial and surname] met Dr B. Wood and Mr van Smith."]
  expect tab.texts(css(".phrase")) == ["B"]
}

test "listing a second party with the surname reopens what was taken to be the first" {
  tab = open_review("Ito left.", [("Anna Ito", "Buyer")])
  expect tab.texts(css(".disguised")) == ["[Buyer surname] left."]
  tab.click(role(:tab, "Parties"))
  helpers.add_party(tab, "Ken Ito", "Seller")
  tab.click(role(:tab, "Review"))
  expect tab.texts(css(".disguised")) == ["[Who?] left."]
}

test "with no document, the review says where to begin" {
  tab = open_tab("/")
  tab.click(role(:tab, "Review"))
  tab.click("Add a document")
  expect tab.is_visible("Try a sample case")
}

test "leftover words are highlighted, and can be hidden or kept" {
  tab = open_review("Priya Nair left Leeds for York in 2019. Ms Nair liked Leeds.", [])
  expect tab.texts(css(".phrase")) == ["Priya Nair", "Leeds ×2", "York", "2019", "Nair"]
  expect tab.count(css(".disguised mark")) == 6 and tab.is_visible("5 to check")
  tab.click("Hide Priya Nair")
  tab.click("A person")
  tab.click("Hide Leeds")
  tab.click("A place")
  tab.click(css(".disguised mark", text: "York"))
  tab.click("A place")
  tab.click("Keep 2019")
  expect tab.texts(css(".disguised"))
    == ["[Person] left [Place 1] for [Place 2] in 2019. Ms [Person surname] liked [Place 1]."]
  expect tab.count(css(".disguised mark")) == 0
  tab.click("Check 2019 again")
  expect tab.texts(css(".disguised mark")) == ["2019"]
}

fn days_shifted(tab: BrowserTab) -> Int {
  tab.texts(css(".shift strong"))[0].replace(",", "").trim_suffix(" days").to_int()
    else panic("no shift")
}

test "the timeline has each full date once, in order, with the days between" {
  tab = open_review("2020-03-01, 28 February 2020, 1 March 2020, 2 March 2020 and May 2020.", [])
  expect tab.texts(css(".before")) == ["28 Feb 2020", "1 Mar 2020", "2 Mar 2020"]
  expect tab.texts(css(".gap")) == ["2 days", "1 day"]

  first_shift = days_shifted(tab)
  tab.click("Pick another shift")
  expect days_shifted(tab) != first_shift
  moved =
    time.Date { year: 2020, month: 3, day: 1 }.plus_days(-days_shifted(tab)) else panic("no date")
  expect tab.texts(css(".disguised .date"))[0] == "[{moved}]"
  expect tab.texts(css(".after"))[1]
    == "{moved.day} {time.month_names[moved.month - 1][..3]} {moved.year}"
}

test "the order of a date's figures is asked for" {
  tab = open_review("Signed on 03/04/2021.", [])
  expect tab.count(css(".unanswered")) == 1 and tab.is_visible("How is 03/04/2021 read?")
  tab.click("Month first")
  expect tab.count(css(".unanswered")) == 0 and tab.texts(css(".before")) == ["4 Mar 2021"]
  tab.click("Day first")
  expect tab.texts(css(".before")) == ["3 Apr 2021"]
}

test "short dates are in the timeline, and a clause's number can be hidden" {
  tab = open_review(
    "Born 25/07/61, seen 12.3.21, 15 Mar 21 and 22-25/03/2021 under rule 4.2.11.",
    [],
  )
  expect tab.count(css(".unanswered")) == 0
  expect tab.texts(css(".before"))
    == ["25 Jul 1961", "12 Mar 2021", "15 Mar 2021", "22 Mar 2021", "25 Mar 2021"]
  expect tab.texts(css(".gap")) == ["21,780 days", "3 days", "7 days", "3 days"]
  expect tab.texts(css(".phrase")) == ["4.2.11"]
  tab.click("Hide 4.2.11")
  tab.click("Something else")
  expect tab.texts(css(".disguised"))[0].ends_with("under rule [Detail].")
}

test "a firm is offered for a surname, a web address is hidden, and scraps are listed" {
  tab = open_review(
    "Ito was fined on 25/3. See www.x.example/kenito, @kenito and Ken A. Ito's note.",
    [("Ken Ito", "Buyer")],
  )
  tab.click(role(:tab, "Parties"))
  tab.click("Add a party")
  tab.click("Organization")
  tab.type("Full name", "J Ito & Sons Ltd")
  tab.type("Role", "Seller")
  tab.click("Save party")
  tab.click(role(:tab, "Review"))
  expect tab.texts(css(".choice .stand-in")) == ["[Buyer]", "[Seller]"]
  choose(tab, "J Ito & Sons Ltd")
  choose(tab, "Ken Ito")
  expect tab.texts(css(".phrase")) == ["25/3", "kenito", "A"]
  expect tab.texts(css(".disguised mark")) == ["25/3", "kenito", "A"]
  tab.click("Hide kenito")
  tab.click("Something else")
  expect tab.texts(css(".disguised")) == [
    "[Seller short name] was fined on 25/3. See [Web address 1], @[Detail] and [Buyer first name] A. [Buyer surname's] note.",
  ]
}

test "a party's name that a date's stand-in copies is listed, and the date is marked whole" {
  tab = open_review("Signed this 9th Day of March 2021.", [("Anna Day", "Buyer")])
  expect tab.texts(css(".phrase")) == ["Day"]
  expect tab.texts(css(".original")) == ["Signed this 9th Day of March 2021."]
  expect tab.texts(css(".original .date")) == ["9th Day of March 2021"]
}

test "a namesake that's split over two lines can be added from the question" {
  tab = open_review("Dr A. Ito saw her with John\nIto.", [("Ken Ito", "Buyer")])
  for (name, role) in [("A. Ito", "Surgeon"), ("John Ito", "Witness")] {
    expect tab.is_visible("Nobody on your list is called “{name}”.")
    tab.click("Someone else…")
    tab.type("Role", role)
    tab.click("Save party")
  }

  expect tab.texts(css(".disguised")) == ["Dr [Surgeon] saw her with [Witness]."]
}
