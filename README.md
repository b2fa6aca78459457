# Disguiser

A web page that swaps the people and dates in a document for stand-ins, so that an outside expert can edit it, and then puts the real ones back into the draft that's returned. It has no server. It's written in Stet, whose pages are experimental and have been tried mostly in Chromium.

    Dr Reyes saw Ms Okafor on 9 March 2021.
    Dr [Surgeon surname] saw Ms [Claimant surname] on [2 May 2017].

## Using it

Run `stet run --watch`, open the address that it prints, and press **Try a sample case**. `stet release` writes the site to site/dist.

1. **Parties.** Paste the document, and give each party's name and role. The page gathers their surnames, initials, possessives and addresses.
2. **Review.** Say who is meant wherever that's in doubt. Hide or keep the capitalized words, years, references and scraps of names and dates that are left.
3. **Send.** Save the key, which unlocks the copy. Send the copy, and never the key.
4. **Restore.** Open the key, and paste the returned draft. You can see what the expert changed. A retyped stand-in or a new date is flagged, with a guess that's only used if you accept it. A new year, or a day or year that's added to a stand-in, is flagged for you to correct in the draft. "Known limits" has three kinds of date that are missed or misjudged.

## Carrying a case on

A case's next document keeps its shift, parties, stand-ins and kept words. Begin it with **Continue a case** on Parties, which opens a key, with **Add another document** on Send, or with **Send it out again** on Restore. Each is one step for Undo, and Start over leaves the case.

- **Always go on from the newest key.** Each key holds the whole case so far, and its file's name says how many documents that is. Continuing twice from one key makes two cases that disagree, and the page can't know. So does Undo, if it goes back past a document that's been sent.
- **A copy that's been replaced needs its own key.** Saving again after an edit replaces the document that's open, so a stand-in that was new in it, such as `[Email 2]`, may then mean something else. To keep both versions, use Add another document.
- **Add another document needs a key with your latest choices.** Keeping a word after you've saved doesn't lock the copy, but the key has to be saved again to carry it. The key that Continue a case opens becomes the one on Restore, even if you then press Undo.
- **A key from before cases could be carried on** restores its copy, but can't be continued, since it doesn't list the parties.
- **An earlier party keeps its names, kind and address,** and can't be removed. It keeps its label unless you change its role. It may gain other names, or an address if it has none. A new party whose role is taken, or was once another's label, is numbered from 2. One is also numbered if its stand-ins would read like the case's, as the role "Address 1" would, though that can be missed in a document that changes a role.
- **`[Address 1]` becomes `[Witness address]` once it's known whose it is.** Both restore.
- **The same spelling with the same meaning keeps its stand-in,** unless its party's label changes, and a detail keeps its number. A new stand-in is never one that an earlier document used or says. A document that says one of the case's stand-ins has no copy until it's reworded. Those include each party's name and surname, even if no copy has had them. A date gets another stand-in if it's read in the other order, or if it has no year and is beside dates of another.
- **Answers and the order of figures don't carry over,** and a surname is shared among all of the case's parties. In Send it out again, a name that would be asked about is answered if the key has just put it back, for whoever its stand-in meant, and an "'s" after the stand-in makes no difference. A name from an accepted guess is asked about. So is one that only becomes shared when you then add a party, and one that would now be read as someone else.
- **Loose ends go out again as they're written.** So a date that the expert wrote, and whose guess you haven't accepted, is shifted, which lets them work out every real date. Each is named in a warning beside Send it out again, and on Send for the new document. That includes one in their own brackets, a stand-in that they retyped, and a date that they built on a stand-in, as in "2 and [14 January 2020]". It doesn't lock the copy.
- **That warning lasts while the document has the date,** through a reload and any edit. A full date that's all theirs is recognized in any form, even where it's a real date of the case too. Any other is only recognized as they wrote it.
- **The newest key restores a draft of any document, or of several.** It's taken for the one with the most wording in common, or the latest on a tie, and you can choose another. Wording is counted in runs of three words, and then in words, but an unedited copy is always taken for a document that it restores to. That one is used for "What changed", the line ends and the order of a new date. You're only warned of a wrong key if the draft fits none of them, even taken together. What any of the documents said, such as "[sic]" or a bare year, isn't a loose end.
- **Each copy's figures are in its own order,** which its note gives. So a draft that mixes paragraphs may have both orders.

## Changing a role

Edit an earlier party to change its role. That's one step for Undo, and your answers, the kept words and the shift stay as they are. It works from any key that can be continued.

- **From the open document on, all of its stand-ins have the new label,** including its address and a mention of several parties. The old ones still restore, and a document that says one still has to be reworded.
- **If the role is taken, it gets the next free number from 2.** It's taken if any other party has it, even one that's new in this document, or if it was ever another's label. So after the Claimant becomes the Deceased, the next Claimant is `[Claimant 2]`.
- **No other earlier party's label changes.** If two change to one role, the one that you changed first has it with no number. A number stays even if the party that caused it then changes or goes.
- **The document where a label changes says so.** Parties shows "was [Witness]", and the note for the expert ends with "[Second Defendant] was [Witness] before." for each such party, in the list's order. That's the label that the last document had, and you're warned on Send if it has a party's name in it. Later documents show neither. A changed label locks the copy until the key is saved again.
- **Changing it back in the same document is no change at all.** In a later one, it's another change. The party has its old label and stand-ins again, unless the role is taken, which numbers it as above.
- **Only a current role is read as a title.** Once Reyes is no longer the Surgeon, you're asked about "Surgeon Reyes", as about any name that may be someone else's.

## The rules that it keeps

Three limits apply to every rule below.

- **Finding and reading are only tested.** The proofs begin with the names, dates and details that the page has found. They don't say that it finds them all, takes each name for the right party, or reads the right day from a date. "Known limits" has ordinary sentences where it doesn't.
- **The page itself is only tested.** That covers what it shows, that what you type or choose takes effect, and copying, pasting, opening and downloading.
- **The proofs don't rule out a crash.** Generated tests look for those.

**The copy hides what was found.**
- Proved: each name, date and detail that was found is replaced by its stand-in, unless it's a name that you said to leave. Nothing else in the text changes.
- Proved: a name's stand-in has only its parties' labels and the page's own words, such as "surname", or it's one that the case already has for that name. A label is the role that you typed, with at most a number. A detail's stand-in is its kind and a number.
- Proved: each capitalized word of a party's names that's in the document is part of something that was found, or is among the leftovers. That leaves out The, A, An, And, Of and a person's title.
- Only tested: cutting a name into those words, listing one that a date's stand-in copies, and the rest of what's still showing. Which of two overlapping finds is used, and the warning that a role has a name in it.

**Restoring an unedited copy gives the original exactly.**
- Proved: the copy's key restores it byte for byte, for any document, parties and answers. The key reads back unchanged from its file's text.
- Proved: if the restored text differs from the original only in its line ends, you get the original.
- Only tested: putting back the Windows line ends that a paste drops, which is done before any draft is restored.

**Paragraphs can move.**
- Proved: each line is restored in the same way, whatever lines are around it. If you accept no guess, none is used.
- Only tested: flagging what the expert retyped or added, using just the guesses that you accepted, and noticing a wrong key, which can be missed.

**Different parties never share a stand-in.**
- Proved: names that are taken for different parties get different stand-ins, and each stand-in has one meaning in the key. No two parties have the same label.
- Only tested: noticing that a name belongs to someone who isn't listed, as after another initial, and that two parties' stand-ins differ by more than ", spelling 2".

**The days between two full dates are kept.**
- Proved: every full date that's found is replaced, unless it's inside a hidden web address or what's taken for an email address.
- Proved: all dates move back by one shift, which is at least 364 days and keeps every gap and weekday. A stand-in's day, month and year are those of the moved date.
- Proved: a two-digit year is read as 1940 to 2039, and a full date is only written with one in those years.
- Only tested: that each day of a range or list is shifted or listed, and that a ward's number or a time in hours isn't taken into a date. Asking whether the day or the month is first, writing all three parts of a full date with nothing real between them, and hiding an email address that has a date in it.

**A shared surname is never assigned silently.**
- Proved: a name needs an answer if its words are in the names or other names of two listed people, as you typed them. It needn't be the surname of either.
- Proved: so does a person's whole surname that's anywhere in an organization's names, and both are offered.
- Proved: an answer only applies at the place in the text that it was given for, and there's no copy while any name needs one.
- Only tested: whether the word or letter before a surname is part of the name, so that "D. Okafor" needs no answer. Ignoring case and accents, and asking about a plural such as "the Okafors". Telling which part of a name is the surname that an organization shares, and asking about a former or half surname that it shares. Keeping answers with their lines when you edit the text.

**Within a case, a stand-in never changes its meaning.** This is about a key and the keys that it went on from. It doesn't cover a copy that was replaced, or going on twice from one key.
- Proved: a key has the same shift as those before it, and all of their documents, parties, labels and stand-ins. A party has at most changed its role, and gained names or an address.
- Proved: each stand-in means the same in every later key, so each of those restores an earlier, unedited copy byte for byte.
- Proved: a spelling of a name gets the stand-in that it had before, if it means the same parties and their labels have never changed.
- Proved: there's no copy of a document that itself says one of the case's stand-ins. The rules above hold for each document, with all of the case's parties.
- Only tested: that a date gets the same stand-in again, as does a name whose party's label changed in an earlier document. That a detail keeps its number, which number a new party gets, and that kept words stay kept.

**A role can change, and no other earlier label does.**
- Proved: editing a party doesn't change any other earlier party's label, your saved answers, the kept words or the shift.
- Proved: a party whose role is the same as in the last document has the same label. A label that one document gave a party is nobody else's in a later one.
- Proved: the label that's chosen for a new role is that role, with at most a number, and has never been another party's. That's checked again each time it's used.
- Proved: in the document where a party takes a label that it never had, all of its stand-ins in the copy have that label.
- Only tested: that saving the form changes the role, and that you aren't asked again about names that you've answered. Which number the label gets, that later documents use it, and that going back to an old label brings back its stand-ins. That a case with no change of role gets the labels that it always did.

**Answers don't carry over.**
- Proved: a case's next document begins with no answers, and no choice of day or month first.
- Proved: with Send it out again, only a name that begins where the key put one back is answered for you, and the answer is whoever that stand-in meant.
- Only tested: working out where those places are in the finished text, and that each such name does get its answer.

**You're warned before the expert's own dates go back to them.**
- Proved: editing the document never loses the record of those dates. A date that's found in the document is picked for Send's warning just if it's written as one in that record, or is a full date with one of the record's days.
- Only tested: telling which dates in a draft the expert wrote, and keeping that record through a reload.

**A draft is taken for the right document.**
- Proved: unless you choose one, a draft that restores byte for byte to one of the case's documents is taken for a document with that text.
- Only tested: picking the document for any other draft, even one that has only lost its Windows line ends, and using that document's line ends and order of dates.

A key is checked when it's opened, and refused if a stand-in has two meanings or is in one of its documents. Its case is only continued if each label is its party's role, and none is another party's, past or present. The compiler checks that the page's Stet code makes no requests and has no links or images to load (package.stet).

To test the finding, seven sets of tests build a document from parts whose meaning they know, and read the copy without the page's code. chronologies.tests draws dates in 14 forms, day_lists.tests draws ranges and lists of days, case_files.tests puts those among names, addresses and phone numbers, casts.tests draws the parties and how each was listed, web_pages.tests draws web addresses, still_showing.tests draws what has to be listed, and long_cases.tests draws three documents of one case, with and without changes of role.

## What to know before relying on it

- **It can't tell what identifies someone.** A job, an injury, "Mr" or "she" stays as it is. Unchecked leftovers get a warning, but don't stop the copy. Read it before you send it.
- **It knows English prose, as plain text.** It has no Word or PDF import, and keeps no formatting.
- **The key isn't encrypted,** and holds every original of its case. Keep it as you'd keep the case file.
- **Work in progress is in the tab's session storage.** It outlasts a reload, and goes when the tab is closed or you press Start over, though a browser that reopens closed tabs may bring it back. It includes the case's earlier documents, and a browser has room for about 5 MB. After a reload, open the key and the draft again.
- **Your choices last while most of the text is the same.** Pasting another document over it forgets the answers, the order of dates and the words that were kept for that document. Two that are mostly one template count as the same, so press Start over between cases. An answer is also forgotten if its own line changes.
- **Every date that's found is shifted,** even a statute's, since one exception would break the intervals. The shift is one to six years back, in whole weeks, so a reader who knows one real date can work out the rest. A date with no day or no year is shifted approximately, unless the other end of its period has the year, as in "28 December to 3 January 2021". A guess on Restore doesn't use that year. A bare year is flagged and not shifted.
- **03/04/2021 is read in the order that the document's other dates show.** Any figures that are read as a date count, even a sort code. If they don't show one, you're asked. A date such as 25.3.21, with full stops, a two-digit year and a one-digit figure, never shows the order.
- **You're asked about any words that are in two people's names,** even if they aren't the surname of both, as with "Neil" beside an O'Neil, or "Smith" beside someone whose former name was Anna Smith. If no other party has it, that "Smith" is hidden as her short name.
- **A first name or an introduced initial settles a shared surname.** "D. Okafor" goes to Daniel unasked after a title, a full stop, a comma or a word such as "by", so "a grade of D. Okafor appealed" is misread. So is a first name that only happens to come before the surname, as in "she told Margaret Okafor was late", or at the end of the line above.
- **An organization shares a surname that's anywhere in its name or other names.** So beside Baker Jones LLP and Anna Jones, you're asked about "Jones" and "the Joneses", which are the firm's short name if you choose it, unless it's listed under that very word. That includes a former surname and half of a double-barrelled one. It has to be there as a word, so BakerJones LLP shares nothing, and a first or middle name doesn't count, such as the García of Ana García Ruiz.
- **You're asked about a name that may be someone else's,** as in "John Daniel Okafor", "Mr Daniel", or "Mrs Daniel Okafor" beside a Mr Daniel Okafor, and about initials that the page knows as a word or an abbreviation, such as GP. A capitalized word that the page doesn't know, as in "Suddenly Daniel Okafor", is enough. With a shared surname, you're also asked about "met D. Okafor" and "in June Smith". A namesake with no such sign isn't noticed, nor is a first name before a plural or before another name that you listed.
- **You're asked about a surname after an initial or a particle that isn't the party's.** That's any capital with a full stop, so "So did I. Patel left" is asked about too, and de, da, di, du, van, von, bin, al- and el-. A party's own initial is that of their first name. Any name of theirs that stands alone counts as a surname here, as the James of "Dr A. James" does beside a James Ito.
- **A line break before a surname makes no difference,** so you're asked about a "John Smith" that's split over two lines, and about a Smith just below a heading. A blank line ends the name. A party's first name or whole name isn't asked about for being below a capitalized word.
- **A capitalized word of a party's name or other names is listed if it isn't hidden or asked about,** even where it opens a sentence, as the "Next" of Next plc may. That goes for whatever you've hidden too, so hiding "Leeds County Court" lists each "Court". The, A, An, And and Of aren't listed for this, and nor is the title that a person was listed with, such as the Dr of Dr Tomás Reyes. A word that a date's stand-in copies, as with "9th Day of March" beside an Anna Day, is listed, and has to be kept or reworded. A role goes out as you typed it, and is only warned of if it has a name that would be hidden.
- **A lone capital beside a hidden name is listed,** as in "Okafor, M." and "M. and D. Okafor", and stays until you hide it. It has to be on the name's line, with only spaces, commas, full stops, "and" or "&" between, and "A" and "I" need a full stop after them. So the letters in "Okafor (M)" and "Margaret A Okafor" aren't listed, nor is the J of "Okafor, M. J." until the M is hidden, while the I of "Okafor and I." is. Hiding a letter hides it throughout, though for A or I you're asked about each place.
- **A word that's two or more words of one party's names run together is listed,** in any order or case, as in @margaretokafor. It isn't hidden until you say so. It has to be made of those words alone, so mokafor and okaforfamily aren't listed, while an ordinary word that happens to be, such as "goodwill" beside a Will Good, is.
- **A web address is hidden whole,** as `[Web address 1]`, with any name or date that's wholly inside it. Such a date says nothing about the order of the others. An address begins with http://, https:// or www., or is a dotted name that ends in .com, .org, .net, .gov, .edu or .uk, in any case. So bit.ly/okafor and x.com.au aren't addresses, and a slip such as "the total.Net pay" has one. It runs to the next white space, less the punctuation that closes it, which takes in a bracket of its own but not a slash. So the end of one that's broken across lines stays. A full date that runs out of it, as in "x.com/9 March 2021", is shifted, and the rest is hidden. An email address, and a party that's listed as Acme.com Ltd, keep their own stand-ins. The same address keeps its number, whatever its case or last slash, but www.x.com and x.com have two.
- **Each spelling has its own stand-in,** such as `[Claimant]`, `[Claimant surname's]` or `[Claimant, spelling 2]`. That's what lets a moved sentence come back exactly. A mention that means several parties, as "the Okafors" does, gets a stand-in of its own. A date with no year may have two, if it's written beside dates of different years.

## Dates that are written short

Each of these rules is a guess at times, so compare the copy with the original. They apply to a returned draft too, where a date that an older key's copy showed as written isn't flagged as new.

- **A two-digit year is from 1940 to 2039.** So a birth on 25/07/38 is taken for 2038, and its gaps are a century out unless you write the year in full. A full date that's shifted out of those years is given all four digits, as in `[01/06/1939]`.
- **12.3.21 is a date if it makes a calendar day,** so the number in "item 4.2.11" is shifted too. It's left alone if it's part of a longer dotted number, such as 1.4.2.11.
- **Such figures are a clause's number straight after** clause, paragraph, para, section, rule, article, schedule or version, singular or plural, in any case. They stay as written and are listed under "Still showing", as the real date in "caesarean section 12.3.21" would be. Only spaces may come between, on one line, so "para. 4.2.11" and the second number in "clauses 4.2.11 and 4.2.12" are shifted.
- **Two digits after a day and a month's name are its year,** if all three are on one line with only spaces or nothing between, as in 15 Mar 21 and 15Mar21. So "On 9 March 12 people came" and "9 March 12.5 mg" are read as 2012, and the 12 is changed. In "15 Mar, 21" and "15 Mar. 21" the 21 stays as written, and is listed.
- **They aren't its year if they begin a time or another date,** as in 10:15, 10.15, 10am, 10 pm, "9 March 12 April" and "9 March 12th", or if they're the day in "item 3 March 21, 2021", which "15 Mar 21, 2000 mg" is mistaken for. So "15 Mar 10 am" always has no year, while the 10 in "15 Mar 10-11 am" is taken for 2010. "15 Mar 19-28 Mar 21" is two whole dates, but "15 Mar 19-28 March 2021" is read as 15 March and a range of days, since its years are neither the same nor both short.
- **A name can be a month.** The 21 in "15 Mar 21 April Jones" or "15 Mar 21 May left" is a year if she's a party. "On 9 June Smith left" has a date, whoever is listed, and "Ms May 5 days later" has none. "14 May Street" is an address, unless it ends in Court, Hill or Park. Three figures that make a date after a month's name are that date, as in "Ms May 2/03/2021", so "March 9-10-2021" isn't read as two days in March.
- **22-25/03/2021 is a range of days,** if a smaller day is joined by a hyphen or an en dash, with no spaces, to figures that are read day first. So "cubicle 3-25/03/2021" is read as one too, and so is the reference 10-11-12-13. The first number stays as written, and is listed, in 28-02/04/2021, in "22 - 25/03/2021", in "22 to 25/03/2021" and before a date that's read month first.
- **A number doesn't begin a range or list of days straight after** ward, bed, bay, room, page, item or one of the words for a clause, singular or plural, in any case. So the 7 of "Ward 7 until 15 March" stays, and is listed. Only spaces may come between, on one line. An ordinal, as in "in bed 7th to 9th March", is still a day.
- **Four figures aren't a year if "hrs" or "hours" comes straight after them** on their line, as in "9 March 1430 hrs". They stay, and are listed. So is all of "25/03/2021 hours", which then has no date.
- **The text can't settle a numbered line, or a time with no "hrs".** "1 - 9 March 2021" is read as a range of days, even with a weekday before the 9. The 1430 of a bare "9 March 1430", or of "9 March 1430-1500 hrs", is read as a year. Reword those, as "1. 9 March 2021" and "9 March at 1430".
- **Weekdays make no difference to a range, a list or a period,** whether they're full or short. So "Monday 8 to Friday 12 March 2021", "Mon 22-Thu 25/03/2021" and "8 (Mon) to 12 March" have both days shifted, and the weekdays stay true. "9 th March" is read as the 9th, even with the "th" on a line of its own, but the "St" of "21 St Mary's" isn't an ending.
- **A day in a range or list that isn't shifted is listed,** as the 29 is in "29 to 2 April", the 8 and 9 in "8, 9, 10 March", and the 9 and 10 in "March 8, 9, 10". It has to be joined to a date or a month by dashes, commas, semicolons, slashes, "&", "+", weekdays or words such as "to" and "and", with no blank line. Spaces alone don't make a list. After a date that ends in its year, a number needs a weekday to be listed, so the 12 of "9 March 2021 and 12 others" isn't.
- **Two whole dates joined by a dash are two dates,** even in different forms. But four or more rising days beside a month's name, as in "9-10-11-12 March 2021" and "01-02-07-16 May 07", are a list of days.
- **Figures that are joined to a word are still a date,** as in DOB/25/03/61, so the reference AB-10-11-12 is shifted too.
- **Some forms aren't shifted whole.** 25 03 21, "9 march" and the year of 2021-Mar-09 stay as written, and are listed.
- **25/3 is listed and isn't shifted,** since it may be a fraction. So are any two figures joined by a slash that make a day and a month in either order, even a pain score of 7/10. 3/52, 31/4, 25.3, "25 / 3" and the longer run 1/2/3 aren't listed. Figures that can be read as part of a date beside them are shifted with it, as in "7/10 and 12 March". In "15 Mar 25/3", that leaves just the 3 to be listed.

## Known limits

The page gets each of these wrong, and asks nothing. The examples have a shift of 60 weeks.

**Words can be taken for a party who isn't meant.** Click the name on Review to correct it.

- Someone who isn't listed can get a party's stand-in. Beside the Claimant Anna Wood, "Mr Woods" and "Sarah Woods" go out as "Mr [Claimant family]" and "Sarah [Claimant family]". If her other name is just "Smith", then "John Smith" goes out as "John [Claimant alias]".
- Another address can go out as a party's. If the Claimant lives at 14 St John's Road, then "14 St Mary's Road" goes out as "[Claimant address] Mary's Road". In the same way, "Flat 3, 14 Alder Row" is taken for Flat 2, 14 Alder Row, and "3 High Street, York" for 3 High Street, Leeds.
- A town or an honour can go out as a party. Beside Leeds Teaching Hospitals NHS Trust, "She lives in Leeds" goes out as "She lives in [Defendant short name]". Beside the Claimant Kate Clark, "Tom Reyes KC" goes out as "[Counsel] [Claimant initials]".
- Plain words in small letters can go out as a party. Beside Home Care Services Ltd, "She needs home care" goes out as "She needs [Defendant short name]". With the other name "the Trust", "the trust of her son" goes out as "[Defendant alias] of her son".

**Figures can be misread.** A date or a detail can't be corrected on Review, so reword the document.

- A sort code can settle the order of dates. "03/04/2021 and 10/04/2021, to sort code 04-29-09" is read month first, and goes out as "[01/09/2020] and [08/10/2020], to sort code [03-05-08]". Payments that were 7 days apart are then 214 apart.
- Clinical figures can be hidden as a phone number. "morphine at 0800 1200 1600" goes out as "morphine at [Phone 1]", and the same happens to "0.8 0.9 1.4 2.6 3.1" and to most of "09.00-12.30 14.00-17.00".
- A month with a two-digit year is shifted as if the year were a day. "Oct-19, Mar-20 and Jan-21" goes out as "[Aug-26], [Jan-25] and [Nov-27]".
- A timesheet's "09/03/2021 Hours: 7.5" is listed, and isn't shifted.

**Three kinds of date that the expert adds are handled wrongly on Restore.**

- A date in the expert's own note gets no guess. "[Note: she should have been seen by 14 January 2021.]" is flagged whole, as text that isn't in the key, and 10 March 2022 isn't offered. Send it out again does warn of the date.
- A guess doesn't take its year from the other end of a period. For "from 14 January to 20 January 2021", the guesses are 9 March and 16 March 2022, so 6 days become 7.
- A day that the real month doesn't have isn't flagged. If September 2021 went out as `[July 2020]`, then "31 [July 2020]" is restored as "31 September 2021".

**A case that goes on can mislead the expert, or tell them too much.**

- After a change of role, two parties' stand-ins can read as spellings of one. In a second document, change Priya Nair's role to "Defendant family", and then add Tom Reyes as Defendant. "Priya Nair met the Reyeses" goes out as "[Defendant family] met the [Defendant family, spelling 2]".
- An older version of the page sent "Ward 7 until 15 March 2021" out as "Ward [12 January 2020 until 20 January 2020]". Sending that copy out again gives "Ward 7 until [20 January 2020]", which shows the expert that the 7th became the 12th.

**Undo can take back more than you expect.** All of your typing and pasting since the last change of another kind is one step, and there's no Redo. So if you paste a document, look at Review, come back to type one letter and press Undo, the whole document goes.

## The code

- site/src/rules has the rules, with no vars or views. review.stet runs the pipeline and has the main claims. key.stet, key_proofs.stet and disguise.stet have the round trip, restoration.stet handles a returned draft, cases.stet goes from one document to the next, and expert_dates.stet follows the dates that the expert wrote. stand_ins.stet keeps the parties' labels, past and present, and label_changes.stet says which have just changed. mentions.stet, dates.stet, details.stet and web_addresses.stet do the finding, and findings.stet settles their overlaps. leftovers.stet, date_scraps.stet, day_lists.stet and name_scraps.stet list what's still showing.
- desk.stet, keyring.stet, returned.stet and steps.stet in site/src have the page's state, and site/src/views draws it.
- `stet prove --thorough` and `stet test --thorough --scripts` check it all. Some of the tests need Chromium.

The page uses Stet's look, icons, tabs, dialogs, menus, toasts, tooltips, MultiSelect, uploads, data table, prose diff and undo. It leaves extra/panes, since the original and its disguise have to stay level line by line, which two panes wouldn't do. The diff view isn't used for that comparison either, since each name in it has to be a button.
