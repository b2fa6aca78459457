# Disguiser

Disguiser lets a law firm have an outside expert edit a document without learning who is involved. It swaps the people, contact details and dates for stand-ins, and later puts the real ones back into the draft that's returned. It's a web page with no server, so the document never leaves the browser.

It can't tell what identifies someone. A job, an injury, "Mr" or "she" stays as it is, so read each copy before you send it.

## Using it

Run `stet run --watch`, and open the address that it prints. You can press **Try a sample case**, or follow this example through the page's four steps.

1. On **Parties**, paste this document. Add Margaret Okafor as the Claimant, Daniel Okafor as the Husband and Tom Reyes as the Surgeon. The page gathers their surnames, initials, possessives and addresses.

       Margaret Okafor fell on 9 March 2021, and Daniel Okafor drove her home.
       Dr Reyes saw Ms Okafor on 12 March 2021.

2. On **Review**, you're asked who "Ms Okafor" is, since two parties have that surname. Choose Margaret Okafor. This step also lists any capitalized words, years, references and scraps of names and dates under "Still showing", for you to hide or keep. This document has none.

3. On **Send**, save the key, which unlocks the copy. Send the copy, and never the key. The shift of the dates is random, so yours will differ from these, but they'll still be three days apart. Every example in this file has a shift of 60 weeks.

       [Claimant] fell on [14 January 2020], and [Husband] drove her home.
       Dr [Surgeon surname] saw Ms [Claimant surname] on [17 January 2020].

4. On **Restore**, open the key if this isn't the tab that saved it, and paste the expert's draft. To try it, paste this with your own copy's two dates.

       Dr [Surgeon surname] examined Ms [Claimant surname] on [17 January 2020].
       [Claimant] had fallen on [14 January 2020].

   The page gives you the restored draft, and can show what the expert changed.

       Dr Reyes examined Ms Okafor on 12 March 2021.
       Margaret Okafor had fallen on 9 March 2021.

## What's proved, and what's only tested

A rule that's proved holds for every input, while one that's tested holds for the inputs that were tried. Three things are never proved.

- **Finding and reading are only tested.** The proofs begin with the names, dates and details that the page has found. They don't say that it finds them all, takes each name for the right party, or reads the right day from a date. [Known limits](#known-limits) has ordinary sentences where it doesn't.
- **The page itself is only tested.** That covers what it shows, that what you type or choose takes effect, and copying, pasting, opening and downloading.
- **The proofs don't rule out a crash.** Generated tests look for those.

**The copy hides what was found.**
- It's proved that each name, date and detail that was found is replaced by its stand-in, unless it's a name that you said to leave, and that nothing else changes.
- It's proved that a name's stand-in has only its parties' labels and the page's own words, such as "surname", or is one that the case already has for that name. A label is the role that you typed, with at most a number. A detail's stand-in is its kind and a number.
- It's proved that each capitalized word of a party's names in the document is part of something that was found, or is listed. That leaves out The, A, An, And, Of and a person's title.
- Cutting a name into those words is only tested. So are the rest of "Still showing", the choice between two finds that overlap, and the warning that a role has a name in it.

**Restoring an unedited copy gives the original exactly, and paragraphs can move.**
- It's proved that the copy's key restores it byte for byte, and that the key reads back unchanged from its file's text. If the restored text differs from the original only in its line ends, you get the original.
- It's proved that each line is restored in the same way, whatever lines are around it, and that no guess is used if you accept none.
- It's proved that a draft which restores byte for byte to one of the case's documents is taken for a document with that text, unless you choose another.
- Putting back Windows line ends is only tested. So are picking the document for any other draft, even one that has only lost those line ends, and using that document's line ends and order of dates. Flagging what the expert retyped or added, using just the guesses that you accepted, and noticing a wrong key are only tested too.

**Different parties never share a stand-in.**
- It's proved that names which are taken for different parties get different stand-ins, that each stand-in has one meaning in the key, and that no two parties have the same label.
- Noticing that a name belongs to someone who isn't listed is only tested. So is keeping two parties' stand-ins from differing by just ", spelling 2".

**The days between two full dates are kept.**
- It's proved that every full date that's found is replaced, unless it's inside a hidden web address or what's taken for an email address.
- It's proved that all dates move back by one shift, which is at least 364 days and keeps every gap and weekday. A stand-in's day, month and year are those of the moved date.
- It's proved that a two-digit year is read as 1940 to 2039, and that a full date is only written with one in those years.
- It's only tested that each day of a range or list is shifted or listed, and that a ward's number or a time isn't taken into a date. So are asking whether the day or the month is first, writing all three parts of a full date with nothing real between them, and hiding an email address that has a date in it.

**A shared surname is never assigned silently.**
- It's proved that a name needs an answer if its words are in the names or other names of two listed people, as you typed them. So does a person's whole surname that's anywhere in an organization's names, and both are offered.
- It's proved that an answer only applies at the place that it was given for, and that there's no copy while any name needs one.
- Telling whether the word or letter before a surname is part of the name is only tested. So are ignoring case and accents, asking about a plural such as "the Okafors", telling which surnames an organization shares, and keeping answers with their lines when you edit the text.

**Within a case, a stand-in never changes its meaning.** This is about a key and the keys that it went on from. It doesn't cover a copy that was replaced, or going on twice from one key.
- It's proved that a key has the shift of those before it, and all of their documents, parties, labels and stand-ins. A party has at most changed its role, and gained names or an address. The rules above hold for each document, with all of the case's parties.
- It's proved that each stand-in means the same in every later key, so each of those restores an earlier, unedited copy byte for byte. There's no copy of a document that itself says one of the case's stand-ins.
- It's proved that a spelling of a name gets the stand-in that it had before, if it means the same parties and their labels have never changed.
- It's proved that the next document begins with no answers, and no choice of day or month first. With Send it out again, only a name that begins where the key put one back is answered for you, and the answer is whoever that stand-in meant.
- It's only tested that a date gets the same stand-in again, as does a name whose party's label changed earlier. So are a detail's and a new party's numbers, and that kept words stay kept. Finding where the key put names back, and answering each of them, are only tested too.

**A role can change, and no other earlier label does.**
- It's proved that editing a party doesn't change any other earlier party's label, your saved answers, the kept words or the shift.
- It's proved that a party whose role is as it was in the last document has the same label, and that a label which one document gave a party is nobody else's in a later one.
- It's proved that the label for a new role is that role, with at most a number, and has never been another party's. That's checked again each time it's used. In the document where a party takes a label that it never had, all of its stand-ins in the copy have that label.
- It's only tested that saving the form changes the role, and that you aren't asked again about names that you've answered. So are the label's number, its use in later documents, and the return of an old label's stand-ins. It's also only tested that a case with no change of role gets the labels that it always did.

**You're warned before the expert's own dates go back to them.**
- It's proved that editing the document never loses the record of those dates. A date that's found is picked for Send's warning just if it's written as one in that record, or is a full date with one of the record's days.
- Telling which dates the expert wrote is only tested, and so is keeping the record through a reload.

The compiler also checks that the page's Stet code makes no requests, and has no links or images to load (package.stet).

## The rules in detail

### Your work and your key

- **The page knows English prose, as plain text.** It has no Word or PDF import, and keeps no formatting.
- **The key isn't encrypted,** and holds every original of its case. Keep it as you'd keep the case file.
- **A key is checked when it's opened,** and is refused if a stand-in has two meanings or is in one of its documents. Its case is only continued if each label is its party's role, and none is another party's, past or present. A key from before cases could be carried on restores its copy, but can't be continued, since it doesn't list the parties.
- **Work in progress is in the tab's session storage.** It outlasts a reload, and goes when you close the tab or press Start over, though a browser that reopens closed tabs may bring it back. It includes the case's earlier documents, and a browser has room for about 5 MB. After a reload, open the key and the draft again.
- **Your choices last while most of the text is the same.** Pasting another document over it forgets the answers, the order of dates and the words that were kept for it. Two that are mostly one template count as the same, so press Start over between cases. An answer is also forgotten if its own line changes.

### Stand-ins

- **Each spelling has its own stand-in,** such as `[Claimant]`, `[Claimant surname's]` or `[Claimant, spelling 2]`. That's what lets a moved sentence come back exactly. A mention that means several parties, as "the Okafors" does, gets a stand-in of its own.
- **A role goes out as you typed it.** It's only warned of if it has a name that would be hidden.
- **A web address is hidden whole,** as `[Web address 1]`, with any name or date that's wholly inside it. The same address keeps its number, whatever its case or last slash, but www.x.com and x.com have two. An email address, and a party that's listed as Acme.com Ltd, keep their own stand-ins.
- **A web address begins with http://, https:// or www., or is a dotted name** that ends in .com, .org, .net, .gov, .edu or .uk, in any case. So bit.ly/okafor and x.com.au aren't addresses, and a slip such as "the total.Net pay" has one.
- **A web address runs to the next white space,** less the punctuation that closes it, which takes in a bracket of its own but not a slash. So the end of one that's broken across lines stays. A full date that runs out of it, as in "x.com/9 March 2021", is shifted, and the rest is hidden.

### Names that two parties share

- **You're asked about any words that are in two people's names,** even if they aren't the surname of both. That covers "Neil" beside an O'Neil, and "Smith" beside someone whose former name was Anna Smith. If no other party has it, that "Smith" is hidden as her short name.
- **A first name or an introduced initial settles a shared surname.** "D. Okafor" goes to Daniel unasked after a title, a full stop, a comma or a word such as "by", but you're asked about "met D. Okafor" and "in June Smith". So "a grade of D. Okafor appealed" is misread. So is a first name that only happens to come before the surname, as in "she told Margaret Okafor was late", or at the end of the line above.
- **An organization shares a surname that's anywhere in its names.** Beside Baker Jones LLP and Anna Jones, you're asked about "Jones" and "the Joneses". If you choose the firm, they're its short name, unless it's listed under that very word. A former surname and half of a double-barrelled one count, but a first or middle name doesn't, such as the García of Ana García Ruiz. It has to be there as a word, so BakerJones LLP shares nothing.

### Names that may be someone else's

- **You're asked about a name that's part of a longer one, or has an unlikely title,** as in "John Daniel Okafor", "Mr Daniel", or "Mrs Daniel Okafor" beside a Mr Daniel Okafor. A capitalized word that the page doesn't know is enough, as in "Suddenly Daniel Okafor". A namesake with no such sign isn't noticed, and [Known limits](#known-limits) has two signs that are missed.
- **You're asked about initials that the page knows as a word or an abbreviation,** such as GP.
- **You're asked about a surname after an initial or a particle that isn't the party's.** An initial is any capital with a full stop, so "So did I. Patel left" is asked about too, and a party's own is that of their first name. The particles are de, da, di, du, van, von, bin, al- and el-. Any name of theirs that stands alone counts as a surname here, as the James of "Dr A. James" does beside a James Ito.
- **A line break before a surname makes no difference,** so you're asked about a "John Smith" that's split over two lines, and about a Smith just below a heading. A blank line ends the name. A party's first name or whole name isn't asked about for being below a capitalized word.
- **Only a current role is read as a title.** Once Reyes is no longer the Surgeon, you're asked about "Surgeon Reyes".

### What's still showing

A phrase that's listed stays in the copy until you hide it. If you haven't checked it, Send warns you, but doesn't hold back the copy. The sections on dates say which figures are listed.

- **A capitalized word of a party's names is listed if it isn't hidden or asked about,** even where it opens a sentence, as the "Next" of Next plc may. That goes for whatever you've hidden too, so hiding "Leeds County Court" lists each "Court". The, A, An, And and Of aren't listed for this, and nor is the title that a person was listed with, such as the Dr of Dr Tomás Reyes. A word that a date's stand-in copies, as with "9th Day of March" beside an Anna Day, is listed, and has to be kept or reworded.
- **A lone capital beside a hidden name is listed,** as in "Okafor, M." and "M. and D. Okafor". It has to be on the name's line, with only spaces, commas, full stops, "and" or "&" between, and "A" and "I" need a full stop after them. So the letters in "Okafor (M)" and "Margaret A Okafor" aren't listed, nor is the J of "Okafor, M. J." until the M is hidden, while the I of "Okafor and I." is. Hiding a letter hides it throughout, though for A or I you're asked about each place.
- **A word that's two or more words of one party's names run together is listed,** in any order or case, as in @margaretokafor. It has to be made of those words alone, so mokafor and okaforfamily aren't listed, while "goodwill" beside a Will Good is.

### The shift

- **Every date that's found is shifted,** even a statute's, since one exception would break the intervals. The shift is one to six years back, in whole weeks, so a reader who knows one real date can work out the rest.
- **A date with no day or no year is shifted approximately.** It's exact if the other end of its period has the year, as in "28 December to 3 January 2021", though not in a guess on Restore. A date with no year may have two stand-ins, if it's written beside dates of different years.
- **A bare year is listed, and isn't shifted.**

The rules for reading dates, in the next four sections, are guesses at times, so compare the copy with the original. They apply to a returned draft too.

### Dates in figures

- **03/04/2021 is read in the order that the document's other dates show.** If they don't show one, you're asked. Any figures that are read as a date count, even a sort code, with two exceptions. One is a date inside a web address. The other is a date such as 25.3.21, with full stops, a two-digit year and a one-digit figure.
- **12.3.21 is a date if it makes a calendar day,** so the number in "item 4.2.11" is shifted too. It's left alone if it's part of a longer dotted number, such as 1.4.2.11.
- **Such figures are a clause's number straight after** clause, paragraph, para, section, rule, article, schedule or version, singular or plural, in any case. They stay and are listed, as the real date in "caesarean section 12.3.21" would be. Only spaces may come between, on one line, so "para. 4.2.11" and the second number in "clauses 4.2.11 and 4.2.12" are shifted.
- **Figures that are joined to a word are still a date,** as in DOB/25/03/61, so the reference AB-10-11-12 is shifted too.
- **25/3 is listed and isn't shifted,** since it may be a fraction. So are any two figures joined by a slash that make a day and a month in either order, even a pain score of 7/10. 3/52, 31/4, 25.3, "25 / 3" and the longer run 1/2/3 aren't listed. Figures that can be read as part of a date beside them are shifted with it, as in "7/10 and 12 March". In "15 Mar 25/3", that leaves just the 3 to be listed.
- **Some forms aren't shifted whole.** 25 03 21, "9 march" and the year of 2021-Mar-09 stay, and are listed.

### Dates that name their month

- **A name can be a month.** The 21 in "15 Mar 21 April Jones" or "15 Mar 21 May left" is a year if she's a party. "On 9 June Smith left" has a date, whoever is listed, and "Ms May 5 days later" has none. "14 May Street" is an address, unless it ends in Court, Hill or Park.
- **Three figures that make a date after a month's name are that date,** as in "Ms May 2/03/2021". So "March 9-10-2021" isn't read as two days in March.
- **A day's ending may have come loose.** "9 th March" is read as the 9th, even with the "th" on a line of its own, but the "St" of "21 St Mary's" isn't an ending.

### Years and times

- **A two-digit year is from 1940 to 2039.** So a birth on 25/07/38 is taken for 2038, and its gaps are a century out unless you write the year in full. A full date that's shifted out of those years is given all four digits, as in `[01/06/1939]`.
- **Two digits after a day and a month's name are its year,** if all three are on one line with only spaces or nothing between, as in 15 Mar 21 and 15Mar21. So "On 9 March 12 people came" and "9 March 12.5 mg" are read as 2012, and the 12 is changed. In "15 Mar, 21" and "15 Mar. 21", the 21 stays and is listed.
- **They aren't its year if they begin a time,** as in 10:15, 10.15, 10am and 10 pm. So "15 Mar 10 am" always has no year, while the 10 in "15 Mar 10-11 am" is taken for 2010.
- **They aren't its year if they're another date's day,** as in "9 March 12 April", "9 March 12th" and "item 3 March 21, 2021". "15 Mar 21, 2000 mg" is mistaken for the last of those. "15 Mar 19-28 Mar 21" is two whole dates, but "15 Mar 19-28 March 2021" is read as 15 March and a range of days, since its years are neither the same nor both short.
- **Four figures aren't a year if "hrs" or "hours" comes straight after them** on their line, as in "9 March 1430 hrs". They stay, and are listed. So is all of "25/03/2021 hours", which then has no date. The 1430 of a bare "9 March 1430", or of "9 March 1430-1500 hrs", is read as a year, so reword it as "9 March at 1430".

### Ranges and lists of days

- **22-25/03/2021 is a range of days,** if a smaller day is joined by a hyphen or an en dash, with no spaces, to figures that are read day first. So "cubicle 3-25/03/2021" is read as one too, and so is the reference 10-11-12-13. The first number stays, and is listed, in 28-02/04/2021, in "22 - 25/03/2021", in "22 to 25/03/2021" and before a date that's read month first.
- **Two whole dates joined by a dash are two dates,** even in different forms. But four or more rising days beside a month's name, as in "9-10-11-12 March 2021" and "01-02-07-16 May 07", are a list of days.
- **Weekdays make no difference to a range, a list or a period,** whether they're full or short. So "Monday 8 to Friday 12 March 2021", "Mon 22-Thu 25/03/2021" and "8 (Mon) to 12 March" have both days shifted, and the weekdays stay true.
- **A number doesn't begin a range or list straight after** ward, bed, bay, room, page, item or one of the words for a clause, singular or plural, in any case. So the 7 of "Ward 7 until 15 March" stays, and is listed. Only spaces may come between, on one line. An ordinal, as in "in bed 7th to 9th March", is still a day.
- **A numbered line can't be told from a range.** "1 - 9 March 2021" is read as one, even with a weekday before the 9, so reword it as "1. 9 March 2021".
- **A day in a range or list that isn't shifted is listed,** as the 29 is in "29 to 2 April", the 8 and 9 in "8, 9, 10 March", and the 9 and 10 in "March 8, 9, 10". It has to be joined to a date or a month by dashes, commas, semicolons, slashes, "&", "+", weekdays or words such as "to" and "and", with no blank line. Spaces alone don't make a list. After a date that ends in its year, a number needs a weekday to be listed, so the 12 of "9 March 2021 and 12 others" isn't.

### A returned draft

- **What the key couldn't put back is flagged as a loose end.** A retyped stand-in or a new date has a guess, which is only used if you accept it. A new year, or a day or year that's added to a stand-in, is for you to correct in the draft. [Known limits](#known-limits) has three kinds of date that are missed or misjudged.
- **What any of the case's documents said isn't a loose end,** such as "[sic]" or a bare year. Nor is a date that an older key's copy showed as written.
- **The newest key restores a draft of any document, or of several.** The draft is taken for the one with the most wording in common, or the latest on a tie, and you can choose another. Wording is counted in runs of three words, and then in words, but an unedited copy is always taken for a document that it restores to. That document is used for "What changed", the line ends and the order of a new date.
- **The Windows line ends that a paste drops are put back** before the draft is restored.
- **Each copy's figures are in its own order,** which its note gives. So a draft that mixes paragraphs may have both orders.
- **You're warned of a wrong key** only if the draft fits none of its documents, even taken together. A wrong key can be missed.

### Carrying a case on

A case's next document keeps its shift, parties, stand-ins and kept words. Begin it with **Continue a case** on Parties, which opens a key, with **Add another document** on Send, or with **Send it out again** on Restore. Each is one step for Undo, and Start over leaves the case.

- **Always go on from the newest key.** Each key holds the whole case so far, and its file's name says how many documents that is. Continuing twice from one key makes two cases that disagree, and the page can't know. So does Undo, if it goes back past a document that's been sent.
- **A copy that's been replaced needs its own key.** Saving again after an edit replaces the document that's open, so a stand-in that was new in it, such as `[Email 2]`, may then mean something else. To keep both versions, use Add another document.
- **Add another document needs a key with your latest choices.** Keeping a word after you've saved doesn't lock the copy, but the key has to be saved again to carry it.
- **The key that Continue a case opens becomes the one on Restore,** even if you then press Undo.
- **An earlier party keeps its names, kind and address,** and can't be removed. It may gain other names, or an address if it has none. `[Address 1]` becomes `[Witness address]` once it's known whose it is, and both restore.
- **A new party is numbered from 2 if its role is taken,** or was once another's label. It's also numbered if its stand-ins would read like the case's, as those of the role "Address 1" would. That can be missed in a document that changes a role.
- **The same spelling with the same meaning keeps its stand-in,** unless its party's label changes, and a detail keeps its number. A date gets another if it's read in the other order. A new stand-in is never one that an earlier document used or says.
- **A document that says one of the case's stand-ins has no copy until it's reworded.** Those include each party's name and surname, even if no copy has had them, and those with a label that's been given up.
- **Answers and the order of figures don't carry over,** and a surname is shared among all of the case's parties.

### Sending a draft out again

- **A name that the key has just put back is answered for you,** if it would be asked about. The answer is whoever its stand-in meant, and an "'s" after the stand-in makes no difference. A name from an accepted guess is asked about. So is one that only becomes shared when you then add a party, and one that would now be read as someone else.
- **Loose ends go out as they're written.** So a date that the expert wrote, and whose guess you haven't accepted, is shifted, which lets them work out every real date. Each is named in a warning beside Send it out again, and on Send, which doesn't lock the copy. That includes one in their own brackets, a stand-in that they retyped, and a date that they built on a stand-in, as in "2 and [14 January 2020]".
- **That warning lasts while the document has the date,** through a reload and any edit. A full date that's all theirs is recognized in any form, even where it's a real date of the case too. Any other is only recognized as they wrote it.

### Changing a role

An earlier party keeps its label unless you edit it to change its role. That's one step for Undo, and it works from any key that can be continued.

- **From the open document on, all of its stand-ins have the new label,** including its address and a mention of several parties. The old ones still restore.
- **If the role is taken, it gets the next free number from 2.** It's taken if any other party has it, even one that's new in this document, or if it was ever another's label. So after the Claimant becomes the Deceased, the next Claimant is `[Claimant 2]`. If two change to one role, the one that you changed first has it with no number. A number stays even if the party that caused it then changes or goes.
- **The document where a label changes says so, and later ones don't.** Parties shows "was [Witness]", and the note for the expert ends with "[Second Defendant] was [Witness] before." for each such party, in the list's order. That's the label that the last document had, and you're warned on Send if it has a party's name in it. A changed label locks the copy until the key is saved again.
- **Changing it back in the same document is no change at all.** In a later one, it's another change. The party has its old label and stand-ins again, unless the role is taken, which numbers it as above.

## Known limits

The page gets each of these wrong, and asks nothing.

**Words can be taken for a party who isn't meant.** On Review, click the words to leave them as written, or to add the party that they mean.

- Someone who isn't listed can get a party's stand-in. Beside the Claimant Anna Wood, "Mr Woods" and "Sarah Woods" go out as "Mr [Claimant family]" and "Sarah [Claimant family]". If her other name is just "Smith", then "John Smith" goes out as "John [Claimant alias]".
- Another address can go out as a party's. If the Claimant lives at 14 St John's Road, then "14 St Mary's Road" goes out as "[Claimant address] Mary's Road". In the same way, "Flat 3, 14 Alder Row" is taken for Flat 2, 14 Alder Row, and "3 High Street, York" for 3 High Street, Leeds.
- A town or an honour can go out as a party. Beside Leeds Teaching Hospitals NHS Trust, "She lives in Leeds" goes out as "She lives in [Defendant short name]". Beside the Claimant Kate Clark, "Tom Reyes KC" goes out as "[Counsel] [Claimant initials]".
- Plain words in small letters can go out as a party. Beside Home Care Services Ltd, "She needs home care" goes out as "She needs [Defendant short name]". With the other name "the Trust", "the trust of her son" goes out as "[Defendant alias] of her son".

**Figures can be misread.** A date or a detail can't be clicked on Review, so you may have to reword the document.

- A sort code can settle the order of dates. "03/04/2021 and 10/04/2021, to sort code 04-29-09" is read month first, and goes out as "[01/09/2020] and [08/10/2020], to sort code [03-05-08]". Payments that were 7 days apart are then 214 apart, unless you choose Day first on Review.
- Clinical figures can be hidden as a phone number. "morphine at 0800 1200 1600" goes out as "morphine at [Phone 1]", and the same happens to "0.8 0.9 1.4 2.6 3.1" and to most of "09.00-12.30 14.00-17.00".
- A month with a two-digit year is shifted as if the year were a day. "Oct-19, Mar-20 and Jan-21" goes out as "[Aug-26], [Jan-25] and [Nov-27]".
- A timesheet's "09/03/2021 Hours: 7.5" is listed, and isn't shifted.

**Three kinds of date that the expert adds are handled wrongly on Restore.**

- A date in the expert's own note gets no guess. "[Note: she should have been seen by 14 January 2021.]" is flagged whole, as text that isn't in the key, and 10 March 2022 isn't offered. Send it out again does warn of the date.
- A guess doesn't take its year from the other end of a period. For "from 14 January to 20 January 2021", the guesses are 9 March and 16 March 2022, so 6 days become 7.
- A day that the real month doesn't have isn't flagged. If September 2021 went out as `[July 2020]`, then "31 [July 2020]" is restored as "31 September 2021".

**A case that goes on can mislead the expert, or tell them too much.**

- After a change of role, two parties' stand-ins can read as spellings of one. In a second document, change Priya Nair's role to "Defendant family", and then add Tom Reyes as Defendant. "Priya Nair met the Reyeses" goes out as "[Defendant family] met the [Defendant family, spelling 2]".
- An older version of the page sent "Ward 7 until 15 March 2021" out as "Ward [12 January 2020 until 20 January 2020]". Sending that copy out again gives "Ward 7 until [20 January 2020]", which shows the expert that the 7th became the 12th.

**Undo can take back more than you expect.** All of your typing and pasting since the last change of another kind is one step, and there's no Redo. So if you paste a document, look at Review, come back to type one letter and press Undo, the whole document goes.

## The code

The page is written in Stet, whose pages are experimental and have been tried mostly in Chromium. `stet prove --thorough` and `stet test --thorough --scripts` check it all, and some of the tests need Chromium. `stet release` writes the site to site/dist.

The page's state is in desk.stet, keyring.stet, returned.stet and steps.stet in site/src, and site/src/views draws it. The rules are in site/src/rules, which has no vars or views. Begin with review.stet, which runs the pipeline over a matter (matter.stet) and has the main claims.

| Job | Start with | It uses |
|-|-|-|
| Finding names | mentions | spellings, names, matches, endings, doubts, longer_names |
| Finding dates | dates, whose first lines are a map | bare_years, named_dates, numeric_dates, day_links, written_dates and the readers of single parts |
| Telling the order of figures | date_order | dates, numeric_dates |
| Finding details, and settling overlaps | findings | details, web_addresses |
| Choosing labels | casts | labeling, while label_changes compares two casts |
| Wording stand-ins | stand_ins, detail_numbers | casts |
| Making the copy and its key | disguise | key, key_proofs, while key_file saves the key |
| Listing what's still showing | leftovers | date_scraps, day_lists, name_scraps |
| Restoring a draft | restoration | loose_ends, and unhidden, which allows for older keys |
| Going on to the next document | cases | expert_dates |

A module's tests are beside it, and a file of tests with no module, such as shared_surnames.tests, is about one subject. Three files in site/src/rules serve the others.

- setup.tests builds a matter and reads it back, and checks the round trip of each copy that it returns.
- helpers.tests writes and reads dates without the page's code, and has to stay that way.
- old_keys.tests has keys as earlier versions saved them, whose text mustn't change.

To test the finding, several files build a document from parts whose meaning they know, and read the copy without the page's code. chronologies.tests draws dates in 14 forms, day_lists.tests draws ranges and lists of days, and neighbors.tests puts dates among names, addresses and phone numbers. drawn_people.tests draws the parties and how each was listed, web_addresses.tests draws web addresses, and still_showing.tests draws what has to be listed. long_cases.tests draws three documents of one case, with and without changes of role. This file's example is run by site/src/readme.tests, and its known limits by that and known_limits.tests.

The page uses Stet's look, icons, tabs, dialogs, menus, toasts, tooltips, MultiSelect, uploads, data table, prose diff and undo. It leaves extra/panes, since the original and its disguise have to stay level line by line, which two panes wouldn't do. The diff view isn't used for that comparison either, since each name in it has to be a button.
