# Reviews

## 2027-01-08, at ba4f326

I read the rules and the screens, and drove the built page in Chromium. I tried recounts of settled precincts, down to the lowest number allowed, and mistyped numbers, ties and two seats. I tried odd names in links, the blank sheet and imports, and rows split by commas, tabs and semicolons. I also tried forms left open while another tab worked, backups, a save cut short, full storage, a killed browser and printing to PDF. The largest nights were 2,500 precincts, 300 precincts by 20 contests, and 46 candidates. I saw no proved rule broken.

### Bugs

**1. Votes in an open form go to the wrong candidates if another tab reorders the list.**

- **Input.** Add the contest Mayor, with Fay and then Gus, to an election. Open a precinct's form for a call, and type Fay 30 and Gus 10, but don't save. In another tab, remove Mayor, and add it again with Gus and then Fay, as staff would to match the sheet's order. Save the form.
- **Right answer.** Fay gets 30 and Gus 10, or the form is refused as out of date. README.md says that a form saves what was typed.
- **What it did.** The form's labels changed places and its numbers didn't, with no message. It saved Gus 30 and Fay 10, and the Desk said "Gus leads Fay by 20". The same happens if the other tab exchanges the two names by renaming. Both need a contest that has had no votes yet.

**2. The correction log says that a signed tally was amended when it was only entered.**

- **Input.** North's call is Ann 310 and Bo 250, with 570 ballots. Enter its tally for the first time, with the same votes, 575 ballots and the reason "Poll book recounted".
- **Right answer.** The default log says that the ballots cast were amended, from 570 to 575. The ticket has the form amend the number "in the same way" as the Desk does, and no figure of the tally has changed.
- **What it did.** It printed "Amended the signed tally", with "Ann: 310", "Bo: 250", "Ballots cast: 570 → 575" and that reason. So the page that staff sign reports a change to a signed sheet that never happened. late_figures.tests expects the same wording of a first call that amends the ballots cast.

### For the owner to decide

README.md names or allows most of these. I saw each one, and each could hurt.

1. **"The lead holds" can be wrong once figures are corrected.** One precinct has 600 ballots, a call of Ann 231 and Bo 226, and a tally of 321 and 262. Both rows fit reversed digits. The Desk says "The lead holds" and "No open difference can alter that, alone or with others". But the call's 231 with the tally's 262 puts Bo ahead by 31.
2. **An import left open undoes another tab's correction of votes.** Paste tallies that amend North and repeat South's 20, 19, and type a reason. In another tab, amend South's Ann to 25. The import then puts her back to 20, under North's reason. The only sign beforehand is that "South" joins the warning. A form would be refused, and so would an import that undid ballots cast.
3. **A large county runs out of room.** With 300 precincts and 20 contests of 4 candidates, all settled, recounting the poll books couldn't be saved, and a reload lost it. The page says that a save failed, but doesn't say to make a backup, and gives no warning as room runs low.
4. **A wide printout loses columns without saying so.** With 24 candidates and four-digit counts, the printed county totals stop at the 23rd candidate, and look complete. With 18 they fit.
5. **Two tabs that save at the same moment lose one change, with no message.** With 200 precincts and 12 contests, amendments to different precincts were lost at 0, 20 and 100 ms apart, and kept at 50 and 300. One person is unlikely to manage that.
6. **A contest that a precinct joins later doesn't print its earlier recounts.** Remove South from a contest where it has no votes, amend its 45 ballots to 50, and add it back. That contest shows 50, and its default log has no amendment. The ticket wants each of the precinct's contests to print every one.
7. **A backup of the sample opens without "An invented election to practice on",** so its invented totals look real.
8. **A form that amends the ballots cast is refused if another tab has only added a contest.** The message says that another tab changed the figures, and the sheet has to be typed again. **Amend the ballots cast** accepts the same change.
9. **Pasted rows are refused if a heading has a bare nickname in quotes,** as in `Robert "Bob" Doe` between tabs. The message says how to quote the cell.
10. **An import drops a count that it can't read in a column that it doesn't know.** A "Write-in" column of `3.0`, or a "Ballots" column of `1 570`, is ignored with no message, where `3` would refuse the import.
