# Phoned Results Against Tallies

This is a page for the county desk on election night. Precincts phone in their results, and their signed tallies arrive hours later. The page compares the two, says which copying mistake would explain each mismatch, and puts first the precincts that could alter the lead. Staff then settle each precinct with a reason, and print a correction log.

It has no server, and keeps its work in the browser. It's written in Stet, whose pages are experimental, and has been tried only in Chromium.

    stet run        # serves the page, and prints its address
    stet test       # runs the tests, some of which need Chromium
    stet prove      # proves the claims
    stet release    # writes the site to site/dist

## Using it

The page opens on a sample, which is an invented contest that has one of each mistake. **Start a new election** sets up your first contest, for one seat or several. **Add a contest**, under **Contest**, adds the rest, and the list in the top bar then switches between them.

1. On the **Desk**, choose a precinct and enter its phoned figures, and later its signed tally. **Import figures** takes many at once from a spreadsheet.
2. Work from the top of the Desk's list, or of the **Overview**. Each precinct's checklist tests it for reversed digits, swapped candidates, shifted rows and a batch counted twice, and checks it against the ballots cast.
3. Settle each precinct on the phoned figures, the tally or figures that you correct, and give a reason. A settled precinct can be reopened.
4. Print the **Correction log** and the **County totals**. Under **Contest**, you can save a backup and mend the lists of names.

### An example

1. Click **Start a new election**. Name the contest Sheriff, list the candidates Ann and Bo and the precincts North and South, one to a line, and click **Create the contest**.
2. Click **Import figures**, choose **Phoned in**, paste these rows, and click **Enter 2 rows**.

   ```
   Precinct,Ballots cast,Ann,Bo
   North,500,231,226
   South,45,20,19
   ```

3. Import these rows in the same way, as the **Signed tally**.

   ```
   Precinct,Ann,Bo
   North,231,262
   South,20,19
   ```

   The Desk says "Ann leads Bo by 6" and "The lead could change". North is first in the list, with "Reversed digits".
4. Choose North, then **Tally figures**. Type the reason "The judge read back 262", and click **Settle North**. The Desk now says "Bo leads Ann by 30".
5. Choose South, then **Tally figures**. Click **Add the findings to the reason**, and then **Settle South**.
6. Open the **Correction log**, and click **Print**. It has these entries, each with its time, and ends with the totals of 251 for Ann and 281 for Bo.

   | Precinct | Action | Change | Reason |
   |-|-|-|-|
   | North | Settled on the signed tally<br>Reversed digits | Bo: 226 → 262 | The judge read back 262 |
   | South | Settled on the signed tally | No count changed | The phoned figures match the signed tally. |

## What's proved, and what's only tested

A proved rule holds for every input, and a tested one holds for the inputs that were tried. The proofs cover the code that changes the election and works out its figures. The three rules that matter most are in bold below: a diagnosis changes no count, the county totals add up, and no settlement is over its ballots.

The page around that code is only tested. That means reading a form or a spreadsheet, acting on the open contest, saving, working in several tabs, and nearly all that's worded, drawn, printed or downloaded. Passing a change on to the right contest is only tested too, unless a rule speaks of all of a precinct's contests. What's proved of an import takes it to list each precinct once. No proof rules out a panic, which is an error that stops an action partway.

Each subject below gives its proved rules first, and then those that are only tested.

## The rules

A **sheet** is a precinct's call or its signed tally, and a tally may list **subtotals** for batches such as the mail ballots. The **default log** is the correction log as it prints unless you ask for first entries too.

### Contests and precincts

These rules are proved.

- No change adds a contest's title or a precinct's name that differs from another only in case or outer spaces.
- Adding a contest leaves the others as they were. So does settling, reopening, renaming a candidate, or adding or removing a precinct.
- A contest is removed only after a yes, and just when it has never had votes and isn't the last. Its title, its seats and its number of candidates never change.
- A precinct brings no votes to a contest that it joins. It can be removed from one just when it has no votes in the count there and isn't the last.

These are only tested.

- A new contest is accepted with the lists that were typed, if it has a precinct and more candidates than seats, and no name is listed twice.
- The same name in two contests is the same precinct, and keeps the spelling that it was first listed with. Once it's in no contest, it has left the election, along with its spelling, its ballots cast and its place in the order.
- Diagnosis, ranking and the totals' CSV stay within one contest. Each tab has its own open contest.

### Entering and withdrawing a sheet

These rules are proved.

- A sheet or an import goes into all of the precinct's contests that it has votes for, or into none. Wherever it repeats the votes or gives none, they stay as they are.
- A number that was given for one candidate is never saved for another. Votes are entered only if the names that they were given for are still that contest's candidates, in the same order.
- Replacing or withdrawing votes takes a reason, and so does changing the subtotals of a tally that's in. A first sheet needs none for its votes or subtotals, even if it follows a withdrawn one.
- A settled precinct's votes, subtotals and choice of figures are locked in that contest, so neither of its sheets can be withdrawn.
- Withdrawing a sheet takes it from every contest, and leaves the other sheet's votes.
- A single contest accepts any full sheet that these rules and those on the ballots cast allow.

These are only tested.

- The form saves what was typed, beside the names that it was opened with. The election accepts a sheet when all of its contests would, and refuses votes for a contest that the precinct isn't in.
- A count is a whole number from 0 to 9,999,999. A contest that doesn't have the sheet yet may be left wholly blank, and one that's partly filled refuses the sheet. If every contest can be left blank, the form may give just the ballots cast.
- A precinct has its form for as long as it's open in any contest.
- A reason is logged only in the contests that are amended, and an import's goes on all of its entries there. If nothing is amended, a reason that was typed is logged wherever something changes.

### Importing

These rules are only tested.

- Columns are matched by their headings, which are Precinct, Ballots cast and names such as "Sheriff: Ann". A bare name means a candidate in the open contest, and with one contest, the blank sheet has bare names. A heading that could mean two things refuses the import.
- A contest needs all of its columns or none, and is passed over in a row that leaves them blank. They have to be blank for a precinct that doesn't vote in it. A row may give just the ballots cast, and one with no figures is passed over.
- An import enters every count in it, or is refused whole. A row that can't be read refuses it, and so does a precinct that's listed twice.
- A cell is a count if a candidate's column would accept it. A count, even 0, in any other column refuses the import, and the message names that column. So a column of notes, times or percentages is ignored, and one of precinct numbers has to be taken out.
- No cell may run over more than one line, whether it's pasted or in a file, since two ditto marks (") would read as one cell that hides a row. The message gives the line where that cell starts.

### Ballots cast

These rules are proved.

- A precinct has one number of ballots cast, which is the same in all of its contests, including any that it joins later. Only a sheet, an import, a withdrawal or **Amend the ballots cast** changes it.
- Amending the number takes a reason, and never changes a vote, a settlement or a county total. It needs no reopening, since a contest accepts any number that allows the figures that were settled on, whatever a sheet that was overruled says. A number that's too low for one contest is refused in all.
- Each contest that has the precinct at the time logs an amendment with both numbers, the time, the initials and the reason.
- Withdrawing either sheet withdraws the ballots cast in every contest, whichever sheet gave them. Nothing else clears them while the precinct is in the election. Entering them again needs no reason.

These are only tested.

- The number comes from the poll book. Where only some of a precinct's voters have a contest, its whole ballots cast are still the limit, so the check is looser there.
- The Desk offers **Amend the ballots cast** once the number is in, and it asks for a reason even if the number is the same. A sheet's form can amend the number too, and so can an import, whose rows may repeat a settled contest's votes.
- The election accepts a number when all of its contests would, and a refusal names the contests to reopen first.
- Each log gains just one entry for an amendment. A contest that the precinct joins later doesn't print the amendments before that.

### Settling, and the county totals

These rules are proved.

- **County totals always equal the sum of the chosen precinct figures.** The part that comes from unsettled precincts is right too.
- An unsettled precinct counts its phoned figures, even if they're over its ballots. It counts its tally only while it has no call.
- **A precinct showing more votes than its ballots allow can't be marked as settled.** Its chosen figures come to no more than its ballots times the seats, and give no candidate more votes than ballots.
- An open precinct can be settled on any full set of figures within those limits, given its tally, its ballots cast and a reason, unless those ballots are [held](#saving-and-earlier-saves). So a tally that's over the ballots can be overruled.
- A settled precinct can always be reopened, given a reason. Settling and reopening change nothing but its choice of figures, and a refusal changes nothing at all.
- Settling the precincts that agree follows a yes, touches only those whose two sets match, and changes no count.

These are only tested.

- Unsettled precincts are labeled in the totals.
- Corrected figures go to the candidates that they were typed for, which relies on the rules for [names](#candidates-names).
- A half-written reason or correction waits while staff look at another precinct, but not through a reload. An amendment clears the corrected figures.
- Findings that were added to a half-written reason are taken out if an amendment changes them, unless staff have reworded or trimmed them, which makes them their own words.

### Diagnoses

A tally **adds up** if, ignoring subtotals with no votes, it has two or more, no two have the same figures, they sum to its figure in every row, and it isn't over any ballots that were entered.

These rules are proved, and the compiler checks the first.

- **A diagnosis never changes a vote count by itself.** Only the code that words or draws a diagnosis can ask for one. Figures are entered, settled or reopened only through the form or button for that, a candidate is renamed only on the Contest screen, and nothing saves the election but the acts that app.stet lists.
- A mistake that "Fits" gives exactly the figures in the rows that it names. Every other row that differs belongs to a "Possible" batch or is unexplained. A shift is also taken to explain the row that it left, if that has 0 or the figure that it pushed out.
- Two findings may be rival readings of the same rows, but they share a row only if one has all of the other's.
- A batch counted twice fits only if the extra votes equal a subtotal or the whole precinct. It's ruled out if a figure has more than doubled, since the other sheet has to hold the batch once.
- A tally that adds up is never blamed for counting anything twice, so the checklist says "No sign" of that unless the call has more votes in some row.
- A batch is taken to be left out of the call just when the tally adds up, and the call is short by that subtotal in every row.

These are only tested.

- A form saves only when it's submitted.
- Mistakes are found, which is tested by planting each kind in generated figures. Deciding which tallies add up is only tested too, and so are the guess at a "Possible" batch, the checklist's line on ballots and which sheet a sentence blames.
- If two findings would each take part of the other's rows, the first stands, and the rows left over are unexplained. The line for unexplained rows names any batch that the call may have left out.
- The call can be blamed for counting a batch twice whether or not the tally adds up. If the tally doesn't, the figures can't tell a batch that it counted twice from one that the call left out. So a finding against it adds "Or the call left those votes out.", and staff have to ask the precinct.
- Wherever the checklist says that or "Possible", the Desk's list, the log and **Add the findings to the reason** say "Possibly a batch counted twice".

### The lead, and the order of work

Falling to a tie alters the lead, and so does breaking one. With several seats, the lead is the line between winning a seat and not. A difference's possible effect is what taking the tally would do.

These rules are proved.

- The verdict is "The lead holds" only if every tally and count of ballots is in, and each winner stays ahead of each loser whichever open precincts go over to their tallies. It's "The lead could change" only if some tallies would change it, or a precinct has no set that its ballots allow.
- The margin is the difference of two county totals, and no mix of tallies takes it outside the range that's given.
- The Desk's list has every precinct once, in order of priority. One whose tally would alter the lead alone is in the first group, and one whose tally would help to is in the first or second.
- The Overview has every contest once, and those that it marks "The lead could change" come first. It never shows a precinct as less urgent than any of its contests does, and links it to each contest that has it in that group.

These are only tested.

- If the ballots allow neither of a precinct's sets, the excess could also come off any candidate.
- The screen judges the closest pair of candidates whose order is in doubt, or else the closest of all. The headline names everyone who is tied for a seat.
- No precinct is ranked too high, and within a group, the largest effect comes first.
- The Overview collects each contest's own verdict and groups, keeps the contests in their order otherwise, and lists each precinct once.

### The correction log

These rules are proved.

- Within a contest, each change is logged with its figures, time, initials and reason. A sheet or a number of ballots that says nothing new isn't logged.
- No change alters an earlier entry, so a reason stays as it was written, whatever it quotes. Each county total is the sum of the changes in the log.
- The default log keeps every amendment, settlement and reopening. It also keeps every sheet that moves a precinct's count, after the one that first put it in. So a late call that displaces a tally is printed as a correction.
- An entry says "Amended the signed tally" or "Amended the phoned figures" only if that sheet was already in, and its votes changed.

These are only tested.

- The default log hides other first entries, but prints a sheet or the ballots cast coming back after a withdrawal. A first sheet that replaces the ballots cast is one entry, such as "Entered the signed tally, and amended the ballots cast".
- An entry has a line for each number that changed. It shows how the count falls back to the tally when a call is withdrawn, and points out a tally that was overruled.
- A changed subtotal is printed in full, and so are those of a withdrawn tally. One that gets both a new name and new figures is printed as withdrawn and added.
- Later work never rewords an entry, which keeps the names that the candidates had when it was made.
- In the log and a precinct's history, each change reads from left to right: the name, the old number, the arrow and the new number. A name in Arabic or Hebrew keeps its own direction, and is saved and exported as it was typed.
- The log and the totals print for the open contest. With **All contests** ticked, each contest starts a new page.

### Candidates' names

These rules are proved, for a contest whose candidates start with different names. That they do is only tested.

- Once votes are in, no candidate's name ever passes to another candidate, even if those votes are withdrawn. Every name that a candidate has had since then stays theirs, ignoring case and outer spaces.
- A candidate can take a name that's unused, or that was last their own. That takes a reason once votes are in, and before then it needs none.

### Several tabs

These rules are only tested.

- A sheet's form is refused if it would undo anything that another tab entered, amended or withdrew while it was open.
- It's refused too if another tab has changed the candidates of a contest that it has votes for, even by a spelling. A contest that's left blank doesn't hold up the rest.
- An import or **Amend the ballots cast** is refused if it would undo what another tab did to the ballots cast while it was open.
- Any election but the untouched sample is replaced only after a yes, and not if another tab has changed it since the question.

### Saving, and earlier saves

Under earlier rules, a withdrawal left the ballots cast behind. Such a number is **held**, since it may be another precinct's. It's proved that once the withdrawal is recognized in the log, an open precinct can't be settled until its ballots cast are entered afresh. The rest is only tested.

- A backup holds the whole election. A save or a backup is refused if a settlement is over its ballots, a precinct's contests disagree on its ballots cast, two contests or two of a contest's precincts have the same name, or the totals don't match the log.
- One from when the page held a single contest opens as an election of that contest. Its entries are shown in today's wording, with the same figures, time, initials and reason.
- The rules on withdrawals, names and subtotals apply to changes, so an earlier save opens as it was, and its settlements stand.
- Held ballots cast are recognized from the log, and stay held in any contest that the precinct joins. To free them, amend them or, if they're right, withdraw a sheet and enter them again.
- If two candidates exchanged names under earlier rules, each name stays with the last who had it. So the exchange can be undone only by giving each a new spelling.
- An earlier change to subtotals alone had no reason, and stays out of the default log. One that was part of an amendment is printed with it.

## Limits

### The lead and the checks

- **Corrected figures can overturn a lead that "holds",** even if they only take one row from the call and another from the tally. They can go outside the range that's given, and so can a precinct that has no tally yet.
- The headline's pair may not be the top two. If Ann has 500, Bo 499 and Cy 320, and an open tally would give Cy 200 more, it says "Ann leads Cy by 180".
- A tally isn't checked against its own subtotals when the call agrees with it. It's listed as "Agrees" even if one subtotal is larger than the whole.
- Reversed digits are looked for only between numbers of the same length, so 10 for 100 is unexplained. Shifts are looked for only one row up or down. A second mistake can hide a batch that was counted twice, so that the checklist says "No sign". Such precincts are still listed and ranked.

### Imports and forms

- An import can log a reason that has left its form. If you type one for an amendment, and then change the source so that the field goes, it's still logged.
- Importing old rows again brings back figures that were withdrawn. There's no warning and no reason is asked, though the log prints them.
- A number that an import can't read, such as `3.0` or `1 570`, is ignored with no message if it's in a column that the import doesn't know.
- A bare nickname in quotes, as in the heading `Robert "Bob" Doe`, refuses an import. The message says how to quote the cell.
- Escape discards a form without asking.

### Tabs and storage

- An import that's left open can replace votes that another tab has just entered or corrected.
- If another tab adds a contest, an open sheet that amends the ballots cast is refused as out of date, and has to be typed again.
- A yes to settling the precincts that agree outlasts its election. If another tab has replaced the election, it settles those of the same names that agree in the new one.
- All tabs share one set of initials, so a change can be logged under those that another clerk typed last.
- If two tabs save at the same moment, one change can be lost with no message.
- A browser keeps about 5 MB, and the page gives no warning as room runs low. A settled night of 2,500 precincts and 8 candidates takes 2.4 MB. One of 200 precincts and 12 contests of 4 candidates takes 2.0 MB, and 3.0 MB once every precinct's ballots cast have been amended. With 300 precincts and 20 such contests, those amendments don't fit.
- If a save fails, the page says so, but doesn't say to save a backup. Do that at once, since the work lasts only until that tab is reloaded. Tabs can then hold different elections, so that neither's backup has all of the work.
- The log is a working record and not a secure one. Anyone at the computer can edit what the browser has saved, or replace the election.

### Paper and backups

- The printed county table fits about 14 candidates across. A wider one can lose its last columns, and still look complete.
- A backup of the sample opens without the label "An invented election to practice on", so its totals look real.

## The code

The files in site/src have the rules, with no vars or views, apart from store.stet, which holds the election, and app.stet, which is the frame and has the claims about the whole page. The screens are in site/src/views. Throughout, a `night` is an election, a `race` is a contest and a `place` is a precinct.

Start at precinct.stet and contest.stet, and then read election.stet, diagnosis.stet, lead.stet and ranking.stet. The terms that the claims use are in entering.stet for a sheet, and in outlook.stet for the lead.

A module's tests are beside it, and fixtures.tests has what they share. contest_model.tests and submission.tests compare generated nights with plain models. The page's tests are in site/src/page_tests, with a file for each feature and the shared steps in steps.tests and three_contest_steps.tests.

The page uses Stet's look, data table, dialogs, toasts, file button and icons. It leaves these parts that might have fitted:

- **diff_view** compares text, and can't draw a figure moving to another row. The two slips are a drawing for the same reason, and not a data table.
- **The data table's grid** saves a cell at a time, where a sheet has to be entered whole, with one reason.
- **tabs** isn't used, since the screens are links that work with Back, and a dozen contests' titles fit only in a list.
- **combobox** isn't used, since the search narrows the ranked list where it stands.
- **panes** isn't needed for a list of just one width, and **undo** doesn't fit, since a reversal has to go in the log.
