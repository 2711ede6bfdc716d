# Phoned Results Against Tallies

A page for the county desk on election night. It compares the figures that precincts phoned in with their signed tallies, says which copying mistake would explain each mismatch, and puts first the precincts that could alter the lead, in every contest on the ballot. It has no server, and keeps its work in the browser. It's written in Stet, whose pages are experimental, and has been tried only in Chromium.

    stet run        # serves the page, and prints its address
    stet test       # runs the tests, some of which need Chromium
    stet prove      # proves the claims
    stet release    # writes the site to site/dist

## A question for the owner

**Should a recount that's too low for a settlement be refused?** The ticket says that staff needn't reopen anything to amend the ballots cast, and the brief says that a precinct with more votes than its ballots allow can't be marked as settled. Where the two clash, the brief's rule is kept. The amendment is refused whole, and the message names the contests to reopen first.

## Using it

It opens on an invented contest that has one of each mistake. **Start a new election** sets up your first contest, for one seat or several. **Add a contest**, under **Contest**, adds the rest, and the list in the top bar then switches between them.

1. On the **Desk**, choose a precinct and enter its phoned figures, and later its signed tally. **Import figures** takes many at once from a spreadsheet.
2. Work from the top of the list, or of the **Overview**. Each mismatch is tested for reversed digits, swapped candidates, shifted rows and a batch counted twice, and checked against the ballots cast.
3. Settle each precinct on the phoned figures, the tally or figures that you correct, and give a reason. A settled precinct can be reopened. If its poll book is recounted, use **Amend the ballots cast**, which needs no reopening.
4. Print the **Correction log** and the **County totals**, and tick **All contests** to have each start a new page. **Contest** saves a backup, and mends the lists of names.

## Several contests

- **Contests.** Titles differ, ignoring case and outer spaces, and the same name in two lists of precincts is the same precinct. A contest can be removed after a yes, unless it has ever had votes or is the only one. Each tab has its own open contest.
- **One poll book.** A precinct has one number of ballots cast, in all of its contests and in any that it joins later. Amending it takes one reason, which each of their default logs prints. **Where only some of a precinct's voters have a contest, its whole ballots cast are still the limit,** so the check is looser there.
- **Amending the ballots cast** works whether the precinct is settled in none, some or all of its contests, so long as the new number allows the figures that it's settled on. Settlements keep their figures and reasons. It's done by **Amend the ballots cast** on the Desk, on the form for a call or a tally, or by an import, whose rows may repeat a settled contest's votes unchanged. The same number changes nothing and isn't logged, and one that would undo another tab's work is refused.
- **One sheet.** A call or a tally covers every contest that the precinct votes in. A contest that doesn't have that sheet yet may be left wholly blank, and one that's partly filled refuses the sheet. Where the precinct is settled, its votes and subtotals are locked. A reason is logged only in the contests that are amended.
- **Withdrawing** a call or a tally takes it from every contest, along with the ballots cast. That's refused while the precinct is settled in any contest.
- **An import** has headings such as "Sheriff: Ann", and a bare name means a candidate in the open contest. A contest needs all of its columns or none, and is passed over in a row that leaves them blank. A heading that could mean two things refuses the import, and so does a count for a contest that the precinct doesn't vote in.
- **The Overview** puts first the contests whose lead could change. It lists each precinct once, in the most urgent group that it has in any contest.
- **Paper and backups.** The totals and the log print for the open contest or for all. A backup holds the whole election, and an earlier save or backup opens as an election of one contest.
- Diagnosis, ranking, settling, renaming and the totals' CSV stay within one contest.

## The rules that it keeps

**A precinct has the same ballots cast in all of its contests, and is never settled in any with more votes than they allow.** Both are proved of every election that the page can hold. It's also proved that only a sheet or **Amend the ballots cast** changes the number, so a precinct keeps it on joining a contest, and that neither those nor a withdrawal changes a settled precinct's votes, subtotals or choice of figures, in any contest. That a refusal names the contests that are in the way is only tested.

**Amending the ballots cast never changes a vote or a county total.** That's proved of **Amend the ballots cast**, and so is that every one of the precinct's contests gets the new number, or none does. Of a form or an import, it's proved that a precinct's votes stay as they are in each contest where it gives none or repeats them. Each contest is proved to accept any number that allows its settled figures, given a reason. That the whole election then does is only tested, against a plain model.

**Every amendment to the ballots cast is printed, with its reason, in the default log of each of the precinct's contests.** It's proved that each contest that has the precinct at the time logs an amendment with both numbers, the time, the initials and a reason that isn't blank, and that the default log keeps every amendment. The first proof takes an import to list each precinct once. That it's refused otherwise, that there's just one entry in each log, and the line that's printed are only tested.

**A sheet or an import goes into all of its contests, or none.** It's proved that a refusal changes nothing, and that otherwise every contest that has the precinct gets its votes and the ballots cast. Reading the form and the spreadsheet is only tested. So are, against a plain model, which sheets are accepted, the refusal of votes for a contest that the precinct isn't in, and which contests log the reason.

**Settling, reopening or renaming in one contest never changes another.** That's proved, and so it is of adding or removing a precinct. That each screen acts on the open contest is only tested.

**A diagnosis never changes a vote count by itself.** It's proved that a contest's precincts change only by entering, settling, reopening, adding or removing one, that a precinct that joins a contest is given only its ballots cast, and that entering a tally never moves the count away from the phoned figures. Of every handler and task, the compiler checks that nothing is saved but by the store's listed functions, that figures are otherwise entered, settled or reopened only through the form or button for that, that a candidate is renamed only on the Contest screen, and that only the four modules that word or draw a diagnosis can call for one. Settling the precincts that agree is proved to follow a yes, to touch only precincts whose two sets match, and to change no count. That a form saves only when it's submitted, saves what was typed and doesn't undo another tab's work is only tested, and so is the question before the election is replaced.

**County totals always equal the sum of the chosen precinct figures, with unsettled precincts labeled.** The sum is proved, and so is the part of it that's unsettled. The labels, and what the screens and the CSV show, are only tested. The CSV is compared with a plain model over generated nights.

**A precinct showing more votes than its ballots allow can't be marked as settled.** It's proved that a settled precinct's figures come to no more than its ballots times the seats, and give no candidate more votes than ballots. It's also proved that an open precinct can be settled on any full set of figures within those limits, given its tally, a reason, and ballots cast that were entered since any withdrawal.

**A tally that adds up is never blamed for counting anything twice.** That's proved of the diagnosis, which the list and the log take their labels from. For such a tally, the checklist is proved to say "No sign" unless the call has more votes in some row. Deciding which tallies add up, as defined below, is only tested, and so are those labels, the source that a sentence blames and the findings that a reason quotes.

**Once a precinct has votes in the count, every change to them is in the default printed log.** It's proved that the default log keeps every amendment, settlement and reopening, and every sheet that moves a precinct's count after the one that first put it in. The lines that give each change are only tested, against a plain model over generated nights.

**An import enters every count in it, or is refused whole.** A count, even 0, in any column but Precinct, Ballots cast and the candidates' refuses the import, and the message names that column. This is only tested, over generated rows and columns.

**A precinct is never settled against ballots cast that were entered before one of its sheets was withdrawn.** It's proved that withdrawing a call or a tally withdraws the ballots cast too, in every contest and whichever sheet gave them, and leaves the other sheet's votes. It's also proved that no precinct is settled while its log has a withdrawal with no entry of ballots cast after it, which covers contests that were saved earlier. The step that gives a joining precinct such ballots cast is proved to hold it in its new contest too. Entering them again needs no reason. That the default log prints their return, and that a form left open in another tab can't bring them back, is only tested.

**Once votes are in, no candidate's name ever passes to another candidate.** It's proved that from the first votes on, even if they're withdrawn, every name that a candidate has stays theirs, ignoring case and outer spaces, and that a renaming takes a reason. It's also proved that a candidate can take a name that the log shows to be unused or last their own, and that before any votes this needs no reason. The first proof takes the names to differ when the contest is opened. That the log prints the reason is only tested.

These are proved too, each as far as the second column says.

| Proved | Where the proof stops |
|-|-|
| Entering, settling, reopening, adding and removing each succeed just when they're allowed, make just the change that was asked for, and log it with its figures, time, clerk and reason. A refusal changes nothing, and a sheet that says nothing new isn't logged. | This is about one contest's part of a change. |
| Settling and reopening each take a reason, and so does replacing a phoned figure, a tally figure or the ballots cast, or changing the subtotals of a tally that's in. The default log keeps all of those. | Subtotals that come in with their tally need none, and nor do figures that follow withdrawn ones. That the log gives each changed subtotal's name and figures, before and after, is only tested. |
| Each county total is the sum of the changes in the log, and no change to a contest alters an earlier entry. | How entries are worded, that their wording never changes, and that the default log hides first entries are only tested. |
| No two precincts in a contest have the same name, and one can't be removed while it has votes in the count. | That a contest starts with candidates whose names differ is only tested. |
| Adding a contest leaves the others as they were. One is removed only after a yes, and just when it has never had votes and isn't the last. No change adds a title, or a second spelling of a precinct, that differs from another only in case or outer spaces. | That a new contest is accepted, and has the lists that were typed, is only tested. |
| The overview has every contest once, and those whose lead could change come first. Given a precinct's group in each contest, it's put in none that's less urgent, and linked to each contest that has it in that group. | Gathering those groups, that each precinct appears once with no other links, and the rest of the order are only tested. |
| A mistake that "Fits" gives exactly the figures in the rows that it names. Every other differing row belongs to a "Possible" batch or is listed as unexplained, and no two findings each take part of the other's rows. | A shift accounts for the row that it left if that has 0 or the figure that it pushed out. That mistakes are found is only tested, by planting each kind in generated figures. So are the guess at a "Possible" batch, the sentences and the checklist's line on ballots. |
| A batch is taken to be left out of the call just when the tally adds up, and the call is short by that subtotal in every row. | The sentence that names it is only tested. |
| The verdict is "The lead holds" only if every tally and count of ballots is in, and each winner stays ahead of each loser whichever open precincts go over to their tallies. It's "The lead could change" only if some tallies would change it, or a precinct has no set that its ballots allow. The margin is the difference of two county totals, and no mix of tallies takes it outside its range. | Corrected figures aren't covered. The allowance for votes over the ballots is only tested. So are the sentences, who is named in a tie, and that the screen gives the verdict the closest gap to judge. |
| The worklist has every precinct once, in order of priority. One whose tally would alter the lead alone is in the first group, and one whose tally would help to is in the first or second. | That no precinct is ranked too high, and the order within a group, are only tested. |

A saved election or a backup is checked each time that it's read. It's refused if a settlement is over its ballots, a precinct's contests disagree on its ballots cast, two contests or two of a contest's precincts have the same name, or the totals don't match the log. The rules on withdrawals, names and subtotals apply to changes, so one that was saved under earlier rules opens as it was.

The proofs are about calls that return, and don't rule out a panic. The import, the drawings, the print styles and the rest of the page are only tested. The log is a working record and not a secure one: anyone at the computer can edit what the browser has saved, or replace the election.

## Where the brief was silent

- An unsettled precinct counts its phoned figures, even if they're over its ballots. It counts its tally only while it has no phoned figures.
- A late call that changes the count, by displacing a tally, is a correction. The default log prints it with each count's change, and it needs no reason. The log also prints any figures that enter the count after others were withdrawn, and how the count falls back to the tally when a call is withdrawn.
- A precinct has one number of ballots cast, from the poll book. It can't be settled without that number and its signed tally. Once it's in, the number can be amended, and is cleared only by withdrawing a call or a tally.
- A withdrawal that was made under earlier rules left its ballots cast behind. Settlements stand, but an open precinct can't be settled against that number, in any contest, until it's amended or, if it's right, until a sheet is withdrawn and it's entered again.
- If two candidates exchanged names under earlier rules, a name stays with the last who had it. So the exchange can be undone only by giving each a new spelling.
- An imported row may give just the ballots cast. A row with no figures is passed over, and any other that can't be read refuses the whole import.
- A cell reads as a count if a candidate's column would accept it. So an extra column of notes, times or percentages is ignored, and one of precinct numbers has to be taken out.
- A sheet is refused if it would undo what another tab entered while its form was open. An import is refused if it would undo ballots cast that another tab entered, amended or withdrew while its form was open.
- **Amend the ballots cast** asks for a reason even if the number is the same. Only the figures that were settled on limit the new number, and not a call or a tally that was overruled. A contest that the precinct joins later starts from the latest number, and doesn't print the amendments before that.
- A precinct keeps the spelling that it was first listed with. Once it's in no contest, it has left the election, along with its ballots cast and its place in the order.
- The form may give just the ballots cast, if every contest can be left blank. A precinct that's settled in the open contest still has its form, while it's open in any other. Once it's settled in all, it has just **Amend the ballots cast**.
- A reason that's typed for a sheet that amends nothing is logged wherever the sheet changes something. An import's reason goes on all of its entries in each contest that it amends.
- Anything but a blank, for a contest that the precinct doesn't vote in, refuses an import. With one contest, the blank sheet's headings are bare names.
- Any election but the untouched sample is replaced only after a yes, and not if another tab has changed it since the question.
- The log prints a changed subtotal in full, and so it does those of a withdrawn tally. One that gets both a new name and new figures is printed as withdrawn and added. Under the earlier rules, a change to subtotals alone had no reason, and it stays out of the default log. One that was part of an amendment is printed with it.
- Each entry in the log has the names that the candidates had when it was made.
- Only the figures that are chosen have to fit the ballots. So a tally that's over them can be overruled, and the log points that out.
- Falling to a tie alters the lead, and so does breaking one. With several seats, the lead is the line between winning a seat and not. The headline names everyone who is tied at that line.
- A difference's possible effect is what taking the tally would do. If the ballots allow neither set, the excess could also come off any candidate. Corrected figures can go further than that, and so can a precinct that has no tally yet.
- A batch counted twice "fits" when the extra votes equal a subtotal that was entered with the tally, or the whole precinct. Otherwise it's at most "possible". It's ruled out if a figure has more than doubled, since the other source has to hold the batch once.
- A tally **adds up** if, ignoring subtotals with no votes, it has two or more, no two have the same figures, they sum to its figure in every row, and it isn't over any ballots that were entered. Such a tally is never said to have counted anything twice, and the rows that no other mistake explains are unexplained. If the call falls short by exactly one subtotal, the line for those rows names the batch that it may have left out. The call can still be blamed for counting one twice.
- For any other tally, the figures can't tell a batch that it counted twice from one that the call left out. So a finding against it adds "Or the call left those votes out.", and staff have to ask the precinct. The list and the log give just the name of the mistake, which doesn't say whose it is.
- A half-written reason or correction waits while staff look at another precinct, but not through a reload. An amendment clears the corrected figures.
- Findings that were added to a half-written reason are taken out of it if an amendment changes them, unless staff have reworded or trimmed them, which makes them their own words. A reason that's already in the log is never changed, whatever it quotes.
- Reversed digits are looked for only between numbers of the same length, so 10 for 100 is left unexplained. Shifts are looked for only one row up or down, and a doubled batch together with a second mistake gets no finding that fits. Such precincts are still listed and ranked.
- Two findings may be rival readings of the same rows, but they can't each take part of the other's. Then the first stands, and the rows left over are unexplained.
- Counts go up to 9,999,999. The title, the seats and the number of candidates are fixed once a contest is created.
- A browser keeps about 5 MB, and a settled night of 2,500 precincts and 8 candidates takes 2.4 MB. One of 200 precincts and 12 contests of 4 candidates takes 2.0 MB, and 3.0 MB once every precinct's ballots cast have been amended. If a save fails, the page says so, and the work lasts only until that tab is reloaded, so save a backup. The printed county table fits about 14 candidates across.

## The code

The files in site/src have the rules, with no vars or views, apart from store.stet, which holds the election, and app.stet, which is the frame. Start at contest.stet, and then read election.stet, diagnosis.stet, lead.stet and ranking.stet. outlook.stet defines the terms that the claims about the lead use, and the claims about the whole page are at the top of app.stet. The screens are in site/src/views.

The page uses Stet's look, data table, dialogs, toasts, file button and icons. It leaves these parts that might have fitted:

- **diff_view** compares text, and can't draw a figure moving to another row. The two slips are a drawing for the same reason, and not a data table.
- **The data table's grid** saves a cell at a time, where a sheet has to be entered whole, with one reason.
- **tabs**, since the screens are links that work with Back, and a dozen contests' titles fit only in a list.
- **combobox**, since the search narrows the ranked list where it stands.
- **panes**, since the list needs just one width, and **undo**, since a reversal has to go in the log.
