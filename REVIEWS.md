# Reviews

## 2027-01-08, at ba4f326

I read the rules and the screens, and drove the built page in Chromium. I tried recounts of settled precincts, down to the lowest number allowed, and mistyped numbers, ties and two seats. I tried odd names in links, the blank sheet and imports, and rows split by commas, tabs and semicolons. I also tried forms left open while another tab worked, backups, a save cut short, full storage, a killed browser and printing to PDF. The largest nights were 2,500 precincts, 300 precincts by 20 contests, and 46 candidates. I saw no proved rule broken.

### Bugs

**1. Votes in an open form go to the wrong candidates if another tab reorders the list.**

- **Input.** Add the contest Mayor, with Fay and then Gus, to an election. Open a precinct's form for a call, and type Fay 30 and Gus 10, but don't save. In another tab, remove Mayor, and add it again with Gus and then Fay, as staff would to match the sheet's order. Save the form.
- **Right answer.** Fay gets 30 and Gus 10, or the form is refused as out of date. README.md says that a form saves what was typed.
- **What it did.** The form's labels changed places and its numbers didn't, with no message. It saved Gus 30 and Fay 10, and the Desk said "Gus leads Fay by 20". The same happens if the other tab exchanges the two names by renaming. Both need a contest that has had no votes yet.

**2. The correction log says that a signed tally was amended when it was only entered.**

- **Input.** North's call is Ann 310 and Bo 250, with 570 ballots. Enter its tally for the first time, with the same votes, 575 ballots and the reason "Poll book recounted".
- **Right answer.** The default log says that the ballots cast were amended, from 570 to 575. The ticket has the form amend the number "in the same way" as the Desk does, and no figure of the tally has changed.
- **What it did.** It printed "Amended the signed tally", with "Ann: 310", "Bo: 250", "Ballots cast: 570 → 575" and that reason. So the page that staff sign reports a change to a signed sheet that never happened. late_figures.tests expects the same wording of a first call that amends the ballots cast.

### For the owner to decide

README.md names or allows most of these. I saw each one, and each could hurt.

1. **"The lead holds" can be wrong once figures are corrected.** One precinct has 600 ballots, a call of Ann 231 and Bo 226, and a tally of 321 and 262. Both rows fit reversed digits. The Desk says "The lead holds" and "No open difference can alter that, alone or with others". But the call's 231 with the tally's 262 puts Bo ahead by 31.
2. **An import left open undoes another tab's correction of votes.** Paste tallies that amend North and repeat South's 20, 19, and type a reason. In another tab, amend South's Ann to 25. The import then puts her back to 20, under North's reason. The only sign beforehand is that "South" joins the warning. A form would be refused, and so would an import that undid ballots cast.
3. **A large county runs out of room.** With 300 precincts and 20 contests of 4 candidates, all settled, recounting the poll books couldn't be saved, and a reload lost it. The page says that a save failed, but doesn't say to make a backup, and gives no warning as room runs low.
4. **A wide printout loses columns without saying so.** With 24 candidates and four-digit counts, the printed county totals stop at the 23rd candidate, and look complete. With 18 they fit.
5. **Two tabs that save at the same moment lose one change, with no message.** With 200 precincts and 12 contests, amendments to different precincts were lost at 0, 20 and 100 ms apart, and kept at 50 and 300. One person is unlikely to manage that.
6. **A contest that a precinct joins later doesn't print its earlier recounts.** Remove South from a contest where it has no votes, amend its 45 ballots to 50, and add it back. That contest shows 50, and its default log has no amendment. The ticket wants each of the precinct's contests to print every one.
7. **A backup of the sample opens without "An invented election to practice on",** so its invented totals look real.
8. **A form that amends the ballots cast is refused if another tab has only added a contest.** The message says that another tab changed the figures, and the sheet has to be typed again. **Amend the ballots cast** accepts the same change.
9. **Pasted rows are refused if a heading has a bare nickname in quotes,** as in `Robert "Bob" Doe` between tabs. The message says how to quote the cell.
10. **An import drops a count that it can't read in a column that it doesn't know.** A "Write-in" column of `3.0`, or a "Ballots" column of `1 570`, is ignored with no message, where `3` would refuse the import.

## 2027-01-08, at f2abef3

I drove the built page in Chromium, and looked where the review above didn't. I tried quotes in an import's notes, a spreadsheet imported twice, files that aren't UTF-8, and names that are numbers, invisible or written right to left. I also tried double clicks, Back, Escape, sorting, a phone's width, printing in dark mode, and a second tab while storage was full. A contest of 60 candidates, 24 seats and 300 precincts took under 2 seconds an action, and a log of 1,500 entries showed them all.

I checked 880 random steps in two contests against a model of my own: imports, settlements, reopenings, recounts and withdrawals. The totals and "The lead holds" were right each time, and the logs came back the same from a backup. I saw no proved rule broken.

### Bugs

**1. An import drops a precinct's row, with no message, if two notes are ditto marks.**

- **Input.** Ann and Bo have calls of 310, 250 in North, 20, 19 in South and 190, 100 in East, with 570, 45 and 300 ballots. Paste this as the signed tally, with tabs between the cells:

      Precinct  Ann  Bo   Notes
      North     310  250  Brought by the judge
      South     20   19   "
      East      100  190  "

- **Right answer.** All three rows are entered, or the import is refused, as it is with just one ditto mark. README.md says "An import enters every count in it, or is refused whole", and that a column of notes is ignored. East's tally would put Bo ahead by 29.
- **What it did.** It offered "Enter 2 rows", with no warning, and left East "Awaiting tally". The count of rows is no sure sign, since it also leaves out rows that say nothing new. When the same rows were amendments to tallies that were already in, East kept its old tally, and the Desk said "The lead holds".

**2. The correction log shows a change backward for a candidate whose name is in Arabic or Hebrew.**

- **Input.** The candidate محمد علي has 74 by phone and 47 on the tally. Settle on the tally, and view or print the log.
- **Right answer.** The arrow points from 74 to 47, as it does for a name in Latin letters. The page accepts the name, and the log is the record that staff sign.
- **What it did.** It drew "47 → 74", with the name to its right, on screen and in the PDF. For דוד לוי, a change from 226 to 262 was drawn as "262 → 226". The page's text is in the right order, so only a picture shows this. The totals were right.

**3. An import logs a reason that's no longer on its form.**

- **Input.** North has a tally of Ann 310 and Bo 250, and no call. Paste a row of 301 and 250 as the signed tally, and give the reason "Signed sheet was misread". Then change "Where they came from" to "Phoned in". The warning and the reason's field both go. Enter the row.
- **Right answer.** The late call is logged with no reason, or else the reason stays in view, where it can be cleared. README.md logs a reason that's typed for a sheet that amends nothing, but this one was typed for an amendment that was abandoned.
- **What it did.** The default log printed "Entered the phoned figures", "Ann: 310 → 301" and "Signed sheet was misread". That blames a sheet that never changed, and an entry can't be edited.

### For the owner to decide

I saw each of these, and each could hurt.

1. **The log states a guess as a finding.** With a call of 300, 250 and a tally of 306, 254, the checklist says that a batch counted twice is only "Possible", "Or the call left those votes out." The list and the printed log say just "Batch counted twice", as they do when a subtotal confirms it. The log said so beside the reason "Ten provisional ballots were counted after the call".
2. **The headline can hide a lead of one vote.** Ann has 500, Bo 499 and Cy 320, and an open tally would give Cy 200 more. The Desk and the Overview say "Ann leads Cy by 180", and the Overview doesn't mention Bo.
3. **Importing a running spreadsheet again brings back withdrawn figures.** Import North's call, withdraw it as another precinct's, and import the same rows with South added. North's votes and ballots cast return, with no warning and no reason asked, though the log prints them. Replacing figures would have needed both.
4. **Settling the precincts that agree can log another clerk's initials.** Its dialog doesn't show them, and all tabs share one set. JM typed hers in one tab and RP his in another, and the settlements that JM then confirmed were logged as RP's.
5. **After a failed save, two tabs can hold different elections.** With storage nearly full, a large import failed to save in one tab, and a small tally then saved in another. The first tab never showed that tally, and its saves went on failing even once there was room. So neither tab's backup would have all of the work.
6. **A tally isn't checked against its own subtotals when the call agrees with it.** A tally of 310, 250, with 570 ballots and a Mail subtotal of 400, 300, is listed as "Agrees", and is offered for settling with the rest.
7. **A second mistake hides a batch that was counted twice.** The tally is 356, 331, 52, and its Mail subtotal is 64, 36, 8. A call of 420, 367, 60 "Fits". With 16 misheard for 60, the checklist says "No sign" of a batch counted twice, though two rows match Mail exactly.
8. **A yes to "Settle 2 precincts?" outlasts its election.** Leave that question open on the sample, and start the sample afresh in another tab. The yes then settles those precincts in the new election. No count changes.
9. **Escape throws away a sheet that's being typed,** without asking, and one form holds all of a precinct's contests.
