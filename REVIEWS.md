# Reviews

## 9 January 2027, at 4303467

I read the code and its claims, and ran the built page in Chromium. Each bug and gap below was seen there. The shift is 60 weeks wherever a date is given.

I tried ordinary text that looks like a date, name or address, shared surnames, retyped drafts, double clicks, reloads, a full store, a key that's cut short, and a file with Windows line ends, emoji and brackets. I also ran 400 random cases of five documents with changes of role through the rules, which found only bug 7. A 578 KB document with 9,000 dates took about 3 s a step at most. No proved rule failed, and nothing panicked. Every unedited copy came back exactly, except that opening a file drops its byte-order mark.

### Bugs, worst first

**1. A real day goes out beside a shifted date, and isn't listed.**
- `She was off work from Monday 8 to Friday 12 March 2021.` goes out as `… from Monday 8 to Friday [17 January 2020].`
- `She fell on 9 th March 2021 and was seen on 12 March 2021.` goes out as `… on 9 th [January 2020] and was seen on [17 January 2020].` A raised "th" may be pasted like that from a PDF, or on a line of its own, which does the same.
- In `8, 9, 10 March 2021`, the 8 and the 9 both stay, and only the 9 is listed.

The first two have nothing under "Still showing", and no warning on Send. The days should be shifted, to 13 and 14 January, or at least listed, as README.md says of other forms that aren't shifted whole. The expert gets a real day, and reads gaps of 9 and 8 days where they were 4 and 3. SPEC.md says that dates shift together and keep their gaps.

**2. A sort code settles the order of dates, unasked.** `She paid on 03/04/2021 and 10/04/2021, to sort code 04-29-09.` goes out as `She paid on [01/09/2020] and [08/10/2020], to sort code [03-05-08].`, and the note says that the month is first. Payments that were 7 days apart are now 214 apart. The order should be asked for, as it is with the sort code 09-01-28, since no real date here shows it.

**3. A number beside a date becomes a date that never was.**
- `She was on Ward 7 until 15 March 2021.` goes out as `She was on Ward [12 January 2020 until 20 January 2020].` The timeline has a 7 March 2021.
- The numbered lines `1 - 9 March 2021 fall` and `2 - 12 March 2021 surgery` go out as `[6 January 2020 - 14 January 2020] fall` and `[7 January 2020 - 17 January 2020] surgery`.
- `She was admitted on 9 March 1430 hrs` goes out as `She was admitted on [13 January 1429] hrs`.

The number should stay, with just the date shifted, as in `Ward 7 until [20 January 2020]`, or else be asked about. The expert is told of an eight-day stay that nobody wrote, and Review has no way to correct a date. README.md only warns of this before figures, as in "ward 3-25/03/2021".

**4. Someone who isn't listed gets a party's stand-in, unasked.**
- With Anna Wood (Claimant), `Mr Woods, the surgeon, saw her. Sarah Woods nursed her.` goes out as `Mr [Claimant family], the surgeon, saw her. Sarah [Claimant family] nursed her.` Without Sarah, there's no warning at all.
- With Anna Jones (Claimant), whose other name is "Smith", `John Smith saw her.` goes out as `John [Claimant alias] saw her.`

Each should be asked about, as "John Smith" is if her other name is typed as "Anna Smith". SPEC.md says that different people never share a stand-in, and README.md that you're asked about a name that may be someone else's.

**5. Another address goes out as a party's, unasked.** Margaret Okafor is the Claimant.

| Her listed address | The document says | The copy says |
|-|-|-|
| 14 St John's Road | `Priya Nair lives at 14 St Mary's Road.` | `[Witness] lives at [Claimant address, spelling 2] Mary's Road.` |
| Flat 2, 14 Alder Row | `Priya Nair lives at Flat 3, 14 Alder Row.` | `[Witness] lives at Flat 3, [Claimant address, spelling 2].` |
| 3 High Street, Leeds | `Priya Nair works at 3 High Street, York.` | `[Witness] works at [Claimant address, spelling 2], York.` |

In each, an earlier sentence gave Margaret's own address. The other should have a stand-in of its own, or be asked about. The expert reads that the witness lives or works at the claimant's home, and most of "St Mary's Road" stays, though it's listed.

**6. A town or an honour goes out as a party, with no question or warning.**
- With the organization Leeds Teaching Hospitals NHS Trust (Defendant), `She lives in Leeds` goes out as `She lives in [Defendant short name]`.
- With Kate Clark (Claimant) and Tom Reyes (Counsel), `Tom Reyes KC acts for Kate Clark.` goes out as `[Counsel] [Claimant initials] acts for [Claimant].`

Neither means the party, so each should be asked about, as README.md says of initials such as GP. The second also lets the expert guess the claimant's initials.

**7. After a change of role, two parties' stand-ins can read as spellings of one.** In a case's second document, change Priya Nair from Witness to "Defendant family", and then add Tom Reyes as Defendant. `Priya Nair met the Reyeses.` goes out as `[Defendant family] met the [Defendant family, spelling 2].` One label should have a number, as hers does if Tom is added first. README.md says that a new party is numbered if its stand-ins would read like the case's.

### Gaps for the owner to decide

README.md or a claim allows each of these, or says nothing of it. None gets a question or a warning.

- **Should going on from an older key be warned of, when this tab has saved a newer one?** Send document 2 with Tom Reyes as `[Witness 2]`. On Restore, open document 1's key, press Send it out again, and add Ana Ito as Witness. She's `[Witness 2]` too, and the key that's saved next restores `[Witness 2] saw it.` as "Ana Ito saw it." There's only the standing advice to use the newest key.
- **Should a short draft say that its key couldn't be checked?** With another case's key, `[Claimant] fell. [Witness] helped her up.` gets that case's names, and "Put back 2 stand-ins."
- **Should a lone day or month that the expert adds be flagged?** `She came back on the 22nd, and rested in January.` is restored as written, still on the shifted calendar.
- **Should a date in a role be warned of?** With the role "Deceased 3 May 2022", the copy says `[Deceased 3 May 2022] died on [9 March 2021].`, which gives away the shift.
- **Should answers be asked again when another party gains the surname?** "Okafor" stays answered as Daniel after Sam Okafor is added.
- **Should more names be asked about?** `Priya Nair came with her husband, Mr Nair.` gives him `[Witness surname]`. With Margaret and Daniel Okafor listed, `Mrs Daniel Okafor` becomes `Mrs [Husband]`, and the surname in `She told Margaret Okafor was late.` goes to Margaret.
- **Should a gathered address be confirmed?** `Priya Nair, a neighbour of Margaret Okafor, of 16 Alder Row` makes it `[Claimant address]`, and a party's address can't be changed in later documents.
- **Should these be listed?** `@mokafor`, `the sixteenth`, and the year of `the ninth of March two thousand and twenty-one` go out as written.
- **Should a two-digit year that's read as the future be asked about?** `born on 25/07/38 and died on 25/07/21` is read as a birth in 2038.
- **Should details that differ only in punctuation have their own numbers?** Two people's `j.smith@x.example` and `j_smith@x.example` are `[Email 1]` and `[Email 1, spelling 2]`.
