# Reviews

## 9 January 2027, at 4303467

I read the code and its claims, and ran the built page in Chromium. Each bug and gap below was seen there. The shift is 60 weeks wherever a date is given.

I tried ordinary text that looks like a date, name or address, shared surnames, retyped drafts, double clicks, reloads, a full store, a key that's cut short, and a file with Windows line ends, emoji and brackets. I also ran 400 random cases of five documents with changes of role through the rules, which found only bug 7. A 578 KB document with 9,000 dates took about 3 s a step at most. No proved rule failed, and nothing panicked. Every unedited copy came back exactly, except that opening a file drops its byte-order mark.

### Bugs, worst first

**1. A real day goes out beside a shifted date, and isn't listed.**
- `She was off work from Monday 8 to Friday 12 March 2021.` goes out as `… from Monday 8 to Friday [17 January 2020].`
- `She fell on 9 th March 2021 and was seen on 12 March 2021.` goes out as `… on 9 th [January 2020] and was seen on [17 January 2020].` A raised "th" may be pasted like that from a PDF, or on a line of its own, which does the same.
- In `8, 9, 10 March 2021`, the 8 and the 9 both stay, and only the 9 is listed.

The first two have nothing under "Still showing", and no warning on Send. The days should be shifted, to 13 and 14 January, or at least listed, as README.md says of other forms that aren't shifted whole. The expert gets a real day, and reads gaps of 9 and 8 days where they were 4 and 3. SPEC.md says that dates shift together and keep their gaps.

**2. A sort code settles the order of dates, unasked.** `She paid on 03/04/2021 and 10/04/2021, to sort code 04-29-09.` goes out as `She paid on [01/09/2020] and [08/10/2020], to sort code [03-05-08].`, and the note says that the month is first. Payments that were 7 days apart are now 214 apart. The order should be asked for, as it is with the sort code 09-01-28, since no real date here shows it.

**3. A number beside a date becomes a date that never was.**
- `She was on Ward 7 until 15 March 2021.` goes out as `She was on Ward [12 January 2020 until 20 January 2020].` The timeline has a 7 March 2021.
- The numbered lines `1 - 9 March 2021 fall` and `2 - 12 March 2021 surgery` go out as `[6 January 2020 - 14 January 2020] fall` and `[7 January 2020 - 17 January 2020] surgery`.
- `She was admitted on 9 March 1430 hrs` goes out as `She was admitted on [13 January 1429] hrs`.

The number should stay, with just the date shifted, as in `Ward 7 until [20 January 2020]`, or else be asked about. The expert is told of an eight-day stay that nobody wrote, and Review has no way to correct a date. README.md only warns of this before figures, as in "ward 3-25/03/2021".

**4. Someone who isn't listed gets a party's stand-in, unasked.**
- With Anna Wood (Claimant), `Mr Woods, the surgeon, saw her. Sarah Woods nursed her.` goes out as `Mr [Claimant family], the surgeon, saw her. Sarah [Claimant family] nursed her.` Without Sarah, there's no warning at all.
- With Anna Jones (Claimant), whose other name is "Smith", `John Smith saw her.` goes out as `John [Claimant alias] saw her.`

Each should be asked about, as "John Smith" is if her other name is typed as "Anna Smith". SPEC.md says that different people never share a stand-in, and README.md that you're asked about a name that may be someone else's.

**5. Another address goes out as a party's, unasked.** Margaret Okafor is the Claimant.

| Her listed address | The document says | The copy says |
|-|-|-|
| 14 St John's Road | `Priya Nair lives at 14 St Mary's Road.` | `[Witness] lives at [Claimant address, spelling 2] Mary's Road.` |
| Flat 2, 14 Alder Row | `Priya Nair lives at Flat 3, 14 Alder Row.` | `[Witness] lives at Flat 3, [Claimant address, spelling 2].` |
| 3 High Street, Leeds | `Priya Nair works at 3 High Street, York.` | `[Witness] works at [Claimant address, spelling 2], York.` |

In each, an earlier sentence gave Margaret's own address. The other should have a stand-in of its own, or be asked about. The expert reads that the witness lives or works at the claimant's home, and most of "St Mary's Road" stays, though it's listed.

**6. A town or an honour goes out as a party, with no question or warning.**
- With the organization Leeds Teaching Hospitals NHS Trust (Defendant), `She lives in Leeds` goes out as `She lives in [Defendant short name]`.
- With Kate Clark (Claimant) and Tom Reyes (Counsel), `Tom Reyes KC acts for Kate Clark.` goes out as `[Counsel] [Claimant initials] acts for [Claimant].`

Neither means the party, so each should be asked about, as README.md says of initials such as GP. The second also lets the expert guess the claimant's initials.

**7. After a change of role, two parties' stand-ins can read as spellings of one.** In a case's second document, change Priya Nair from Witness to "Defendant family", and then add Tom Reyes as Defendant. `Priya Nair met the Reyeses.` goes out as `[Defendant family] met the [Defendant family, spelling 2].` One label should have a number, as hers does if Tom is added first. README.md says that a new party is numbered if its stand-ins would read like the case's.

### Gaps for the owner to decide

README.md or a claim allows each of these, or says nothing of it. None gets a question or a warning.

- **Should going on from an older key be warned of, when this tab has saved a newer one?** Send document 2 with Tom Reyes as `[Witness 2]`. On Restore, open document 1's key, press Send it out again, and add Ana Ito as Witness. She's `[Witness 2]` too, and the key that's saved next restores `[Witness 2] saw it.` as "Ana Ito saw it." There's only the standing advice to use the newest key.
- **Should a short draft say that its key couldn't be checked?** With another case's key, `[Claimant] fell. [Witness] helped her up.` gets that case's names, and "Put back 2 stand-ins."
- **Should a lone day or month that the expert adds be flagged?** `She came back on the 22nd, and rested in January.` is restored as written, still on the shifted calendar.
- **Should a date in a role be warned of?** With the role "Deceased 3 May 2022", the copy says `[Deceased 3 May 2022] died on [9 March 2021].`, which gives away the shift.
- **Should answers be asked again when another party gains the surname?** "Okafor" stays answered as Daniel after Sam Okafor is added.
- **Should more names be asked about?** `Priya Nair came with her husband, Mr Nair.` gives him `[Witness surname]`. With Margaret and Daniel Okafor listed, `Mrs Daniel Okafor` becomes `Mrs [Husband]`, and the surname in `She told Margaret Okafor was late.` goes to Margaret.
- **Should a gathered address be confirmed?** `Priya Nair, a neighbour of Margaret Okafor, of 16 Alder Row` makes it `[Claimant address]`, and a party's address can't be changed in later documents.
- **Should these be listed?** `@mokafor`, `the sixteenth`, and the year of `the ninth of March two thousand and twenty-one` go out as written.
- **Should a two-digit year that's read as the future be asked about?** `born on 25/07/38 and died on 25/07/21` is read as a birth in 2038.
- **Should details that differ only in punctuation have their own numbers?** Two people's `j.smith@x.example` and `j_smith@x.example` are `[Email 1]` and `[Email 1, spelling 2]`.

## 9 January 2027, second review, at f6272de

The code is the same as in the review above, so its bugs are still open, and these are numbered on from them. Each bug and gap below was seen in the built page in Chromium. The shift is 60 weeks unless it says otherwise.

I tried what that review hadn't: Undo after typing, the expert's own notes and dates in a draft, sending a draft out again, clinical figures, lists and wrapped lines, other encodings, control characters, and a key opened as a document. I also ran 10,000 random cases of up to two garbled documents through the rules, restoring each copy, editing it and sending it out again. Nothing panicked, and each unedited copy came back exactly and went out the same again. A case of 150 parties and 25 documents of 63 KB took under 2 s a step, though typing in it lagged by about 1 s a key.

### Bugs, worst first

**8. Clinical figures are hidden as a phone number, with no way to keep them.**
- `She had morphine at 0800 1200 1600. Her creatinine was 0.8 0.9 1.4 2.6 3.1 that week.` goes out as `She had morphine at [Phone 1]. Her creatinine was [Phone 2] that week.`
- `Visiting was 09.00-12.30 14.00-17.00.` goes out as `Visiting was [Phone 1]-17.00.`

The figures should stay, or be asked about. They identify nobody, and are what a medical expert is asked to judge. There's no warning, and a detail can't be clicked on Review as a name can. README.md doesn't mention it.

**9. One stray key and Undo lose the whole document.** Press Add another document, paste `Margaret Okafor was seen on 12 March 2021.`, and look at Review and Send, where there's nothing to answer. A minute later, go back to Parties, type one letter and press Undo. Just the letter should go, but the document is emptied. There's no Redo, and the browser's own undo doesn't bring it back, so any rewording that was done in the page since the paste is lost. The same happens in a first document whose parties were listed before the paste.

**10. A month with a two-digit year is shifted as a day.** `It began in Oct-19, was found in Mar-20 and was removed in Jan-21.` goes out as `It began in [Aug-25], was found in [Jan-25] and was removed in [Nov-28].` That's how a spreadsheet writes months. They should be Aug-18, Jan-19 and Nov-19, or be asked about or listed. The expert reads that it was found before it began, and removed nearly four years later. Nothing is flagged, and README.md's rules for short dates don't have this form.

**11. Someone unlisted gets a party's stand-in, in three more ways than bug 4.**

| The Claimant | The document says | The copy says | But it asks about |
|-|-|-|-|
| Maria Souza | `Dr de Souza saw her.` | `Dr de [Claimant surname] saw her.` | |
| Sara Rashid | `Dr al-Rashid saw her.` | `Dr al-[Claimant surname] saw her.` | `Dr Al-Rashid` |
| Priya Patel | `Dr A. Patel saw her.` | `Dr A. [Claimant surname] saw her.` | `Dr B. Patel` |
| Anna Smith | `seen by John`, a line break, `Smith` | `seen by John`, `[Claimant surname]` | `John Smith` on one line |

The initials I and V do as A does. The first two rows have no warning at all, and the others only list "A" or "John". Each should be asked about, since SPEC.md says that different people never share a stand-in.

**12. A listed party's name goes out, and isn't listed.** With the organization Next plc (Defendant), `She worked for Next plc. Next denied liability.` goes out as `She worked for [Defendant]. Next denied liability.`, with nothing under "Still showing" and no warning on Send. So does "Three" for Three UK Ltd. It should be asked about, as it is if "Next" is also typed as another name, or at least be listed. The expert learns who the defendant is.

**13. Plain words in small letters go out as a party, unasked.** With the organization Home Care Services Ltd (Defendant), `She needs home care twice a day.` goes out as `She needs [Defendant short name] twice a day.` With the other name "the Trust", `She lost the trust of her son.` goes out as `She lost [Defendant alias] of her son.` Each should stay or be asked about. The sense is lost, and the first lets the expert guess the name. It's like bug 6, but here the text has no capital.

**14. Three kinds of date that the expert adds are handled wrongly on Restore.**
- The original has `9 March 2022`, and the draft adds `[Note: she should have been seen by 14 January 2021.]`. The whole note is flagged as "This isn't in the key, or in your original", but its date isn't called new, and 10 March 2022 isn't offered. Send it out again then shifts it to `[21 November 2019]`, without the warning that README.md promises.
- With the same original, the draft adds `from 14 January to 20 January 2021`. The guesses are "9 March" and "16 March 2022", so 6 days become 7. The first should be 10 March. README.md says that a date with no year is exact when the other end of its period has one.
- `September 2021` went out as `[July 2020]`, and the draft says `until 31 [July 2020]`. It's restored as `until 31 September 2021`, with no loose end, though `30 [July 2020]` is flagged. README.md says that a day that's added to a stand-in is flagged.

### Gaps for the owner to decide

README.md allows each of these, or says nothing of it.

- **Should Send it out again say that it can give the shift away?** The expert adds `Signed 9 January 2027.`, which is rightly left as it is, and gets back `Signed [15 November 2025].` The difference is the shift, so they can work out every real date in the case. Any new date whose guess isn't accepted does this. The page only says that it will be "shifted again".
- **Should "Leave it as written" last through Send it out again?** Correct bug 6 by leaving "Leeds", and send the unedited draft out again. `She lives in Leeds.` becomes `She lives in [Defendant short name].` unasked, which tells the expert the defendant's name.
- **Should a list that has surnames first be asked about?** With Anna Smith (Claimant), Anna Jones (Nurse) and Tom Jones (Witness), the lines `Smith, Anna` and `Jones, Tom` go out as the one line `[Claimant surname], [Nurse], [Witness first name]`. Tom's shared surname goes unasked to someone who isn't in the list.
- **Should an answer pass to another letter from the same template?** In a letter headed `Re: Margaret Okafor`, answer `Okafor has consented to their release.` as Margaret. Paste the same letter over it, headed `Re: Daniel Okafor`. It goes out unasked, with `[Claimant surname]` as the one who consented.
- **Should a dose after a date be asked about?** `on 9 March 12.5 mg daily` goes out as `on [14 January 11].5 mg daily`, with no warning.
- **Should these be listed?** The real date in `She fell on 25.3.21.4`, where the 4 is a footnote's number. The figures of the National Insurance number `QQ 12 34 56 C`, which stay once "QQ" is hidden, and of the passport number `123 456 789`. The "Page" of `Page helped her.`, when she isn't a party.
- **Should two months ever go out as one?** With a shift of 63 weeks, `well in February 2021 and ill in March 2021` goes out as `well in [December 2019] and ill in [December 2019, spelling 2]`. About one shift in ten does that to some pair of months in 2021.
- **Should an answer be able to name two of three people?** With a child Sam Okafor also listed, `Mr and Mrs Okafor` can only mean one of the three, or all of them.
- **Should a text file that isn't UTF-8 be opened?** One in Windows-1252 with a "£" in it, or in UTF-16, is refused with "isn't a plain text file". Nothing is lost.
