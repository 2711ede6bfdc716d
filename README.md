# Phoned Results Against Tallies

A page for the county desk on election night. It compares the figures that precincts phoned in with their signed tallies, says which copying mistake would explain each mismatch, and puts first the precincts that could alter the lead, in every contest on the ballot. It has no server, and keeps its work in the browser. It's written in Stet, whose pages are experimental, and has been tried only in Chromium.

    stet run        # serves the page, and prints its address
    stet test       # runs the tests, some of which need Chromium
    stet prove      # proves the claims
    stet release    # writes the site to site/dist

## Using it

It opens on an invented contest that has one of each mistake. **Start a new election** sets up your first contest, for one seat or several. **Add a contest**, under **Contest**, adds the rest, and the list in the top bar then switches between them.

1. On the **Desk**, choose a precinct and enter its phoned figures, and later its signed tally. **Import figures** takes many at once from a spreadsheet.
2. Work from the top of the list, or of the **Overview**. Each mismatch is tested for reversed digits, swapped candidates, shifted rows and a batch counted twice, and checked against the ballots cast.
3. Settle each precinct on the phoned figures, the tally or figures that you correct, and give a reason. A settled precinct can be reopened. If its poll book is recounted, use **Amend the ballots cast**, which needs no reopening.
4. Print the **Correction log** and the **County totals**, and tick **All contests** to have each start a new page. **Contest** saves a backup, and mends the lists of names.

## Several contests

- **Contests.** Titles differ, ignoring case and outer spaces, and the same name in two lists of precincts is the same precinct. A contest can be removed after a yes, unless it has ever had votes or is the only one. Each tab has its own open contest.
- **One poll book.** A precinct has one number of ballots cast, in all of its contests and in any that it joins later. Amending it takes one reason, which each of their default logs prints. **Where only some of a precinct's voters have a contest, its whole ballots cast are still the limit,** so the check is looser there.
- **Amending the ballots cast** works whether the precinct is settled in none, some or all of its contests, so long as the new number allows the figures that it's settled on. One that's too low is refused whole, and the message names the contests to reopen first. Settlements keep their figures and reasons. It's done by **Amend the ballots cast** on the Desk, on the form for a call or a tally, or by an import, whose rows may repeat a settled contest's votes unchanged. The same number changes nothing and isn't logged, and one that would undo another tab's work is refused.
- **One sheet.** A call or a tally covers every contest that the precinct votes in. A contest that doesn't have that sheet yet may be left wholly blank, and one that's partly filled refuses the sheet. Where the precinct is settled, its votes and subtotals are locked. A reason is logged only in the contests that are amended.
- **Withdrawing** a call or a tally takes it from every contest, along with the ballots cast. That's refused while the precinct is settled in any contest.
- **An import** has headings such as "Sheriff: Ann", and a bare name means a candidate in the open contest. A contest needs all of its columns or none, and is passed over in a row that leaves them blank. A heading that could mean two things refuses the import, and so does a count for a contest that the precinct doesn't vote in.
- **The Overview** puts first the contests whose lead could change. It lists each precinct once, in the most urgent group that it has in any contest.
- **Paper and backups.** The totals and the log print for the open contest or for all. A backup holds the whole election, and an earlier save or backup opens as an election of one contest.
- Diagnosis, ranking, settling, renaming and the totals' CSV stay within one contest.

## The rules that it keeps

A **sheet** is a precinct's call or its signed tally. The **default log** is the correction log as it prints unless you ask for first entries too.

The proofs are about the rules that change the election and work out its figures. They share these limits:

- **The page around them is only tested.** That means reading a form or a spreadsheet, acting on the open contest, and all that's worded, drawn, printed or downloaded. A form has to save what was typed, for example, but no proof says that it does.
- **Saving, and work in several tabs, are only tested.** A form is refused if it would undo another tab's work, but an import can replace votes that another tab has just entered. If two tabs save at the same moment, one change can be lost.
- **What's proved of an import takes it to list each precinct once.** That it's refused otherwise is only tested.
- **They don't rule out a panic,** which is an error that stops an action partway.

### Counts and totals

**A diagnosis never changes a vote count by itself.**
- Proved: A precinct changes only by being entered, settled, reopened, added or removed, and it brings no votes to a contest that it joins. Entering a tally never moves the count away from the phoned figures. Settling the precincts that agree follows a yes, touches only those whose two sets match, and changes no count.
- Checked by the compiler: Figures are entered, settled or reopened only through the form or button for that, and a candidate is renamed only on the Contest screen. Nothing else saves the election but the acts listed in app.stet. Only the code that words or draws a diagnosis can ask for one.
- Only tested: A form saves only when it's submitted, and the page asks before it replaces the election.

**County totals always equal the sum of the chosen precinct figures, with unsettled precincts labeled.**
- Proved: The sum, and the part of it that's unsettled.
- Only tested: The labels.

**A sheet or an import goes into all of its contests, or none.**
- Proved: A refusal changes nothing. Otherwise each of the precinct's contests gets its votes and the ballots cast.
- Only tested: Which sheets are accepted, that votes are refused for a contest that the precinct isn't in, and which contests log the reason.

**A number typed for one candidate is never saved for another.**
- Proved: A call, a tally or an import is entered only if the names that its votes and subtotals were given for are still that contest's candidates, in the same order.
- Only tested: A form goes on showing the names that it was opened with, and passes those on with its numbers. Corrected figures rely on the rule that no name passes to another candidate once votes are in.

**An import enters every count in it, or is refused whole.** A count, even 0, in any column but Precinct, Ballots cast and the candidates' refuses the import, and the message names that column. **No cell may run over more than one line,** whether it's pasted or in a file, since two ditto marks (") would read as one cell that hides a row. The message gives the line where that cell starts. All of this is only tested.

**Settling, reopening or renaming in one contest never changes another.** That's proved, and so it is of adding or removing a precinct.

### Ballots cast

**A precinct showing more votes than its ballots allow can't be marked as settled.**
- Proved: A settled precinct's figures come to no more than its ballots times the seats, and give no candidate more votes than ballots. An open precinct can be settled on any full set of figures within those limits, given its tally and a reason, unless it's waiting for new ballots cast after a withdrawal.
- Only tested: Telling from the log whether it's still waiting.

**A precinct has the same ballots cast in all of its contests.**
- Proved: That holds in every election that the page can hold. Only a sheet, a withdrawal or **Amend the ballots cast** changes the number, so a precinct keeps it on joining a contest. None of those changes a settled precinct's votes, subtotals or choice of figures.

**Amending the ballots cast never changes a vote or a county total.**
- Proved: **Amend the ballots cast** changes neither, and gives the new number to all of the precinct's contests or to none. A form or an import leaves a precinct's votes as they are wherever it repeats them or gives none. A single contest accepts any number that allows its settled figures, given a reason.
- Only tested: The election accepts a number when all of its contests would, and a refusal names those that wouldn't.

**Every amendment to the ballots cast is printed, with its reason, in the default log of each of the precinct's contests.**
- Proved: Each contest that has the precinct at the time logs both numbers, the time, the initials and a reason that isn't blank. The default log keeps every amendment.
- Only tested: Each log gains just one entry.

**A precinct is never settled against ballots cast that were entered before one of its sheets was withdrawn.**
- Proved: Withdrawing a sheet withdraws the ballots cast in every contest, whichever sheet gave them, and leaves the other sheet's votes. Entering them again needs no reason.
- Only tested: The default log prints their return, and a form left open in another tab can't bring them back.
- In an election saved under earlier rules, a withdrawal may have left its ballots cast behind. It's proved that once such a withdrawal is recognized in the log, the precinct can't be settled until its ballots cast are entered afresh. Recognizing it is only tested, and so is that the wait follows the precinct into a contest that it joins.

### The log, names and diagnoses

**Once a precinct has votes in the count, every change to them is in the default log.**
- Proved: The default log keeps every amendment, settlement and reopening. It also keeps every sheet that moves a precinct's count, after the one that first put it in.
- Only tested: The lines that give each change, and that first entries are hidden.

**The log never calls a sheet amended when it was only entered.**
- Proved: An entry's action starts "Amended the signed tally" or "Amended the phoned figures" only if that sheet was already in, and its votes changed.
- Only tested: A first sheet that replaces the ballots cast is one entry in the default log, such as "Entered the signed tally, and amended the ballots cast".

**The log never states more than the checklist found.** Wherever the checklist says "Possible", or adds "Or the call left those votes out.", the Desk's list and the log say "Possibly a batch counted twice". So does **Add the findings to the reason**, but a reason that's already in the log stays as it was written. This is only tested.

**Once votes are in, no candidate's name ever passes to another candidate.**
- Proved: From the first votes on, even if they're withdrawn, every name that a candidate has had stays theirs, ignoring case and outer spaces, and renaming takes a reason. A candidate can take a name that's unused, or that was last their own. Before any votes, that needs no reason.
- Only tested: A contest starts with candidates whose names differ, which the proof relies on.

**A tally that adds up is never blamed for counting anything twice.** "Adds up" is defined in the next section.
- Proved: The diagnosis never blames such a tally. The checklist says "No sign" of a batch counted twice, unless the call has more votes in some row.
- Only tested: Deciding which tallies add up, and which sheet a sentence blames.

### Other rules

| Proved | Not proved |
|-|-|
| Within one contest, entering, settling, reopening, and adding or removing a precinct each succeed just when they're allowed. Each makes just the change that was asked for, and logs it with its figures, time, clerk and reason. A refusal changes nothing, and a sheet that says nothing new isn't logged. | Passing the right change to each contest is only tested, except as the rules above say. |
| Settling and reopening each take a reason. So does replacing a phoned figure, a tally figure or the ballots cast, or changing the subtotals of a tally that's in. The default log keeps all of those. | No reason is needed for subtotals that come in with their tally, or for figures that follow withdrawn ones. |
| Each county total is the sum of the changes in the log, and no change to a contest alters an earlier entry. | That later work never rewords an entry is only tested. |
| No two precincts in a contest have the same name, and one can't be removed while it has votes in the count. No change adds a title or a precinct's name that differs from another only in case or outer spaces. | |
| Adding a contest leaves the others as they were. One is removed only after a yes, and just when it has never had votes and isn't the last. | That a new contest is accepted, and has the lists that were typed, is only tested. |
| The overview has every contest once, and those that it marks "The lead could change" come first. It never shows a precinct as less urgent than any of its contests does, and links it to each contest that has it in that group. | Collecting the verdicts and the groups from the contests is only tested. So are the rest of the order, and that a precinct is listed once. |
| A mistake that "Fits" gives exactly the figures in the rows that it names. Every other differing row belongs to a "Possible" batch or is unexplained. Two findings share a row only if one has all of the other's rows. | That mistakes are found is only tested, by planting each kind in generated figures. So are the guess at a "Possible" batch and the checklist's line on ballots. A shift is also taken to explain the row that it left, if that has 0 or the figure that it pushed out. |
| A batch is taken to be left out of the call just when the tally adds up, and the call is short by that subtotal in every row. | |
| The verdict is "The lead holds" only if every tally and count of ballots is in, and each winner stays ahead of each loser whichever open precincts go over to their tallies. It's "The lead could change" only if some tallies would change it, or a precinct has no set that its ballots allow. The margin is the difference of two county totals, and no mix of tallies takes it outside the range that's given. | **Corrected figures can overturn a lead that "holds",** even if they only take one row from the call and another from the tally. The allowance for votes over the ballots is only tested. So are who is named in a tie, and that the screen judges the closest pair of candidates. |
| The Desk's list has every precinct once, in order of priority. One whose tally would alter the lead alone is in the first group, and one whose tally would help to is in the first or second. | That no precinct is ranked too high, and the order within a group, are only tested. |

A saved election or a backup is checked each time that it's read. It's refused if a settlement is over its ballots, a precinct's contests disagree on its ballots cast, two contests or two of a contest's precincts have the same name, or the totals don't match the log. The rules on withdrawals, names and subtotals apply to changes, so one that was saved under earlier rules opens as it was.

The log is a working record and not a secure one: anyone at the computer can edit what the browser has saved, or replace the election.

## Where the brief was silent

- An unsettled precinct counts its phoned figures, even if they're over its ballots. It counts its tally only while it has no phoned figures.
- A late call that changes the count, by displacing a tally, is a correction. The default log prints it with each count's change, and it needs no reason. The log also prints any figures that enter the count after others were withdrawn, and how the count falls back to the tally when a call is withdrawn.
- A precinct has one number of ballots cast, from the poll book. It can't be settled without that number and its signed tally. Once it's in, the number can be amended, and is cleared only by withdrawing a call or a tally.
- A withdrawal that was made under earlier rules left its ballots cast behind. Settlements stand, but an open precinct can't be settled against that number, in any contest, until it's amended or, if it's right, until a sheet is withdrawn and it's entered again.
- If two candidates exchanged names under earlier rules, a name stays with the last who had it. So the exchange can be undone only by giving each a new spelling.
- An imported row may give just the ballots cast. A row with no figures is passed over, and any other that can't be read refuses the whole import.
- A cell reads as a count if a candidate's column would accept it. So an extra column of notes, times or percentages is ignored, and one of precinct numbers has to be taken out.
- A sheet is refused if it would undo what another tab entered while its form was open. It's refused too if another tab has changed the candidates of a contest that it has votes for, even by a spelling. An import is refused if it would undo ballots cast that another tab entered, amended or withdrew while its form was open.
- **Amend the ballots cast** asks for a reason even if the number is the same. Only the figures that were settled on limit the new number, and not a call or a tally that was overruled. A contest that the precinct joins later starts from the latest number, and doesn't print the amendments before that.
- A precinct keeps the spelling that it was first listed with. Once it's in no contest, it has left the election, along with its ballots cast and its place in the order.
- The form may give just the ballots cast, if every contest can be left blank. A precinct that's settled in the open contest still has its form, while it's open in any other. Once it's settled in all, it has just **Amend the ballots cast**.
- A reason that's typed for a sheet that amends nothing is logged wherever the sheet changes something. An import's reason goes on all of its entries in each contest that it amends.
- Anything but a blank, for a contest that the precinct doesn't vote in, refuses an import. With one contest, the blank sheet's headings are bare names.
- Any election but the untouched sample is replaced only after a yes, and not if another tab has changed it since the question.
- The log prints a changed subtotal in full, and so it does those of a withdrawn tally. One that gets both a new name and new figures is printed as withdrawn and added. Under the earlier rules, a change to subtotals alone had no reason, and it stays out of the default log. One that was part of an amendment is printed with it.
- Each entry in the log has the names that the candidates had when it was made. One in an earlier save or backup is shown in today's wording, with the same figures, time, initials and reason.
- In the log and a precinct's history, each change reads from left to right: the name, the old number, the arrow and the new number. A name in Arabic or Hebrew keeps its own direction, and is saved and exported as it was typed.
- Only the figures that are chosen have to fit the ballots. So a tally that's over them can be overruled, and the log points that out.
- Falling to a tie alters the lead, and so does breaking one. With several seats, the lead is the line between winning a seat and not. The headline names everyone who is tied at that line.
- A difference's possible effect is what taking the tally would do. If the ballots allow neither set, the excess could also come off any candidate. Corrected figures can go further than that, and so can a precinct that has no tally yet.
- A batch counted twice "fits" when the extra votes equal a subtotal that was entered with the tally, or the whole precinct. Otherwise it's at most "possible". It's ruled out if a figure has more than doubled, since the other source has to hold the batch once.
- A tally **adds up** if, ignoring subtotals with no votes, it has two or more, no two have the same figures, they sum to its figure in every row, and it isn't over any ballots that were entered. Such a tally is never said to have counted anything twice, and the rows that no other mistake explains are unexplained. If the call falls short by exactly one subtotal, the line for those rows names the batch that it may have left out. The call can still be blamed for counting one twice.
- For any other tally, the figures can't tell a batch that it counted twice from one that the call left out. So a finding against it adds "Or the call left those votes out.", and staff have to ask the precinct.
- A half-written reason or correction waits while staff look at another precinct, but not through a reload. An amendment clears the corrected figures.
- Findings that were added to a half-written reason are taken out of it if an amendment changes them, unless staff have reworded or trimmed them, which makes them their own words. A reason that's already in the log is never changed, whatever it quotes.
- Reversed digits are looked for only between numbers of the same length, so 10 for 100 is left unexplained. Shifts are looked for only one row up or down, and a doubled batch together with a second mistake gets no finding that fits. Such precincts are still listed and ranked.
- Two findings may be rival readings of the same rows, but they can't each take part of the other's. Then the first stands, and the rows left over are unexplained.
- Counts go up to 9,999,999. The title, the seats and the number of candidates are fixed once a contest is created.
- A browser keeps about 5 MB, and a settled night of 2,500 precincts and 8 candidates takes 2.4 MB. One of 200 precincts and 12 contests of 4 candidates takes 2.0 MB, and 3.0 MB once every precinct's ballots cast have been amended. If a save fails, the page says so, and the work lasts only until that tab is reloaded, so save a backup. The printed county table fits about 14 candidates across.

## The code

The files in site/src have the rules, with no vars or views, apart from store.stet, which holds the election, and app.stet, which is the frame. Start at contest.stet, and then read election.stet, diagnosis.stet, lead.stet and ranking.stet. outlook.stet defines the terms that the claims about the lead use, and the claims about the whole page are at the top of app.stet. The screens are in site/src/views.

The page uses Stet's look, data table, dialogs, toasts, file button and icons. It leaves these parts that might have fitted:

- **diff_view** compares text, and can't draw a figure moving to another row. The two slips are a drawing for the same reason, and not a data table.
- **The data table's grid** saves a cell at a time, where a sheet has to be entered whole, with one reason.
- **tabs**, since the screens are links that work with Back, and a dozen contests' titles fit only in a list.
- **combobox**, since the search narrows the ranked list where it stands.
- **panes**, since the list needs just one width, and **undo**, since a reversal has to go in the log.
