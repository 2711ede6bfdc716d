# Phoned Results Against Tallies

A page for the county desk on election night. It compares the figures that precincts phoned in with their signed tallies, says which copying mistake would explain each mismatch, and puts first the precincts that could alter the lead. It has no server, and keeps its work in the browser. It's written in Stet, whose pages are experimental, and has been tried only in Chromium.

    stet run        # serves the page, and prints its address
    stet test       # runs the tests, some of which need Chromium
    stet prove      # proves the claims
    stet release    # writes the site to site/dist

## Using it

It opens on an invented contest that has one of each mistake. **Start a new contest** sets up your own, for one seat or several.

1. On the **Desk**, choose a precinct and enter its phoned figures, and later its signed tally. **Import figures** takes many at once from a spreadsheet.
2. Work from the top of the list. Each mismatch is tested for reversed digits, swapped candidates, shifted rows and a batch counted twice, and checked against the ballots cast.
3. Settle each precinct on the phoned figures, the tally or figures that you correct, and give a reason. A settled precinct can be reopened.
4. Print the **Correction log** and the **County totals**. **Contest** saves a backup, and mends the lists of names.

## The rules that it keeps

**A diagnosis never changes a vote count by itself.** It's proved that a contest's precincts change only by entering, settling, reopening, adding or removing one, that entering a tally never moves the count away from the phoned figures, and that settling puts in just the choice that it was given. The diagnosis is a function that can only read the figures. That the page makes those changes only when staff ask is tested.

**County totals always equal the sum of the chosen precinct figures, with unsettled precincts labeled.** The sum is proved, and so is the part of it that's unsettled. The labels, and what the screens and the CSV show, are only tested.

**A precinct showing more votes than its ballots allow can't be marked as settled.** It's proved that a settled precinct's figures come to no more than its ballots times the seats, and give no candidate more votes than ballots. It's also proved that the check passes any full set of figures within those limits, once the tally is in. A saved contest or a backup is checked against the rule each time that it's read.

These are proved too:

- Settling and reopening each take a reason, and so does replacing a phoned figure, a tally figure or the ballots cast. Each adds an entry to the log, and no change to a contest alters an earlier entry. How the entries are worded is only tested.
- A precinct can't be removed while it has votes in the count.
- If one candidate's lead over another is reckoned safe, it survives any mix of open precincts going over to their tallies. Picking which candidates to compare is only tested.
- The worklist has every precinct once, in order of priority. Giving each its priority is only tested, by trying every way to settle small contests.

The proofs are about calls that return, and don't rule out a panic. Whether a diagnosis is right, the import, the drawings, the print styles and the rest of the page are only tested. The log is a working record and not a secure one: anyone at the computer can edit what the browser has saved, or replace the contest.

## Where the brief was silent

- An unsettled precinct counts its phoned figures, even if they're over its ballots. It counts its tally only while it has no phoned figures.
- A precinct has one number of ballots cast, from the poll book. It can't be settled without that number and its signed tally.
- Only the figures that are chosen have to fit the ballots. So a tally that's over them can be overruled, and the log points that out.
- Falling to a tie alters the lead, and so does breaking one. With several seats, the lead is the line between winning a seat and not.
- A difference's possible effect is what taking the tally would do. If the ballots allow neither set, the excess could also come off any candidate. Corrected figures can go further than that, and so can a precinct that has no tally yet.
- A batch counted twice "fits" when the extra votes equal a subtotal that was entered with the tally, or the whole precinct. Otherwise it's at most "possible". It's ruled out if a figure has more than doubled, since the other source has to hold the batch once.
- Reversed digits are looked for only between numbers of the same length, so 10 for 100 is left unexplained.
- Two findings may be rival readings of the same rows, but they can't each take part of the other's. Then the first stands, and the rows left over are unexplained.
- Counts go up to 9,999,999. The title, the seats and the number of candidates are fixed once a contest is created.

## The code

The files in site/src have the rules, with no vars or views, apart from store.stet, which holds the open contest, and app.stet, which is the frame. Start at contest.stet, and then read diagnosis.stet, lead.stet and ranking.stet. The screens are in site/src/views.

The page uses Stet's look, data table, dialogs, toasts, file button and icons. It leaves these parts that might have fitted:

- **diff_view** compares text, and can't draw a figure moving to another row. The two slips are a drawing for the same reason, and not a data table.
- **The data table's grid** saves a cell at a time, where a sheet has to be entered whole, with one reason.
- **tabs**, since the screens are links that work with Back.
- **combobox**, since the search narrows the ranked list where it stands.
- **panes**, since the list needs just one width, and **undo**, since a reversal has to go in the log.
