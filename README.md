# Disguiser

A web page that swaps the people and dates in a document for stand-ins, so that an outside expert can edit it, and then puts the real ones back into the draft that's returned. It has no server. It's written in Stet, whose pages are experimental and have been tried mostly in Chromium.

    Dr Reyes saw Ms Okafor on 9 March 2021.
    Dr [Surgeon surname] saw Ms [Claimant surname] on [2 May 2017].

## Using it

Run `stet run --watch`, open the address that it prints, and press **Try a sample case**. `stet release` writes the site to site/dist.

1. **Parties.** Paste the document, and give each party's name and role. The page gathers their surnames, initials, possessives and addresses.
2. **Review.** Say who is meant wherever that's in doubt. Hide or keep the capitalized words, years and references that are left.
3. **Send.** Save the key, which unlocks the copy. Send the copy, and never the key.
4. **Restore.** Open the key, and paste the returned draft. You can see what the expert changed. A retyped stand-in or a new date is flagged, with a guess that's only used if you accept it.

## The rules that it keeps

| Rule | Proved | Only tested |
|-|-|-|
| Restoring an unedited copy gives the original exactly. | For any document, parties and answers, the copy's key restores it byte for byte. The key reads back unchanged from its file's text. | Copying, pasting and downloading, and putting back the Windows line ends that a paste drops. |
| Paragraphs can move. | The text on each side of a line break is restored without regard to the other. | Flagging what the editor retyped or added, and noticing a wrong key, which is a guess. |
| Different people never share a stand-in. | Mentions that are assigned to different parties get different stand-ins, and no two parties have the same label. | Assigning each mention to the right party, and noticing a namesake who isn't listed. |
| The days between two full dates are kept. | For dates in the years 1000 to 2999, a shift keeps every interval and weekday, and moves each date by at least 364 days. The two digits of a short year are read as the one year from 1940 to 2039 that ends in them. | Finding the dates and telling which digits are the year, applying the shift to each one, and writing it out. |
| A shared surname is never assigned silently. | A mention whose words are the surname of two listed people is open until there's an answer for it, and there's no copy to send while one is open. | Finding the mentions, telling which part of a name is the surname, and keeping answers with their lines when the text is edited. |

The proofs are about calls that return, and don't rule out a panic. Generated tests look for those. What the page draws is only tested. The compiler checks that the page's Stet code makes no requests and has no links or images to load (package.stet).

## What to know before relying on it

- **It can't tell what identifies someone.** A job, an injury, "Mr" or "she" stays as it is. Unchecked leftovers get a warning, but don't stop the copy. Read it before you send it.
- **It knows English prose, as plain text.** It has no Word or PDF import, and keeps no formatting.
- **The key isn't encrypted,** and holds the whole original. Keep it as you'd keep the case file.
- **Work in progress is in the tab's session storage.** It outlasts a reload, and goes when the tab is closed or you press Start over, though a browser that reopens closed tabs may bring it back. After a reload, open the key and the draft again.
- **Every date that's found is shifted,** even a statute's, since one exception would break the intervals. The shift is one to six years back, in whole weeks, so a reader who knows one real date can work out the rest. A date with no day or no year is shifted approximately. A bare year is flagged and not shifted.
- **03/04/2021 is read in the order that the document's other dates show.** If they don't show one, you're asked. A date such as 25.3.21, with full stops, a two-digit year and a one-digit figure, never shows the order.
- **Each spelling has its own stand-in,** such as `[Claimant]`, `[Claimant surname's]` or `[Claimant, spelling 2]`. That's what lets a moved sentence come back exactly. A mention that means several parties, as "the Okafors" does, gets a stand-in of its own.

## Dates that are written short

Each of these rules is a guess at times, so compare the copy with the original. They apply to a returned draft too, where a date that an older key's copy showed as written isn't flagged as new.

- **A two-digit year is from 1940 to 2039.** So a birth on 25/07/38 is taken for 2038, and its gaps are a century out unless you write the year in full. A full date that's shifted out of those years is given all four digits, as in `[01/06/1939]`.
- **12.3.21 is a date if it makes a calendar day,** so the number in "item 4.2.11" is shifted too. It's left alone if it's part of a longer dotted number, such as 1.4.2.11.
- **Such figures are a clause's number straight after** clause, paragraph, para, section, rule, article, schedule or version, singular or plural, in any case. They stay as written and are listed under "Still showing", as the real date in "caesarean section 12.3.21" would be. Only spaces may come between, on one line, so "para. 4.2.11" and the second number in "clauses 4.2.11 and 4.2.12" are shifted.
- **Two digits after a day and a month's name are its year,** if all three are on one line with only spaces or nothing between, as in 15 Mar 21 and 15Mar21. So "On 9 March 12 people came" and "9 March 12.5 mg" are read as 2012, and the 12 is changed. In "15 Mar, 21" and "15 Mar. 21" the 21 stays as written, and isn't listed.
- **They aren't its year if they begin a time or another date,** as in 10:15, 10.15, 10am, 10 pm, "9 March 12 April" and "9 March 12th", or if they're the day in "item 3 March 21, 2021", which "15 Mar 21, 2000 mg" is mistaken for. So "15 Mar 10 am" always has no year, while the 10 in "15 Mar 10-11 am" is taken for 2010. "15 Mar 19-28 Mar 21" is two whole dates, but "15 Mar 19-28 March 2021" is read as 15 March and a range of days, since its years are neither the same nor both short.
- **22-25/03/2021 is a range of days,** if a smaller day is joined by a hyphen or an en dash, with no spaces, to figures that are read day first. So "ward 3-25/03/2021" is read as one too, and so is the reference 10-11-12-13. The first number stays as written, and isn't listed, in 28-02/04/2021, in "22 - 25/03/2021" and before a date that's read month first.
- **Two whole dates joined by a dash are two dates,** even in different forms. But four or more rising days beside a month's name, as in "9-10-11-12 March 2021" and "01-02-07-16 May 07", are a list of days.

## The code

- site/src/rules has the rules, with no vars or views. review.stet runs the pipeline and has the main claims. key.stet, key_proofs.stet and disguise.stet have the round trip, and restoration.stet handles a returned draft. dates.stet finds the dates, and chronologies.tests takes each form of them through the whole pipeline.
- desk.stet, keyring.stet, returned.stet and steps.stet in site/src have the page's state, and site/src/views draws it.
- `stet prove --thorough` and `stet test --thorough --scripts` check it all. Some of the tests need Chromium.

The page uses Stet's look, icons, tabs, dialogs, menus, toasts, tooltips, MultiSelect, uploads, data table, prose diff and undo. It leaves extra/panes, since the original and its disguise have to stay level line by line, which two panes wouldn't do. The diff view isn't used for that comparison either, since each name in it has to be a button.
