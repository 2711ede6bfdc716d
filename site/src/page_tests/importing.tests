// The dialog that takes many rows at once. spreadsheet.tests has the rules for reading them.
import test_tabs { BrowserTab, css, open_tab }
import ./steps {
  add_contest, needs_reason, open_desk, open_election, open_file, open_with_north_call, paste_rows,
  printed, printed_in_full, problems, sample_totals, switch_to, totals_shown,
}
import ./three_contest_steps { north_statuses, north_tally, open_called, totals }

with test_tabs

const sample_headings = "Precinct,Sam Whitlock,Ruth Delgado,Tom Lindqvist,Maya Okafor"

test "an import that replaces figures takes a reason, and enters nothing without one" {
  tab = open_tab("/?precinct=North+Ridge")
  paste_rows(tab, "")
  open_file(
    tab,
    "tallies.csv",
    "{sample_headings}\nNorth Ridge,4,21,149,131\nLakeview,15,49,298,305".bytes,
  )
  expect tab.is_visible("This replaces what was entered for Lakeview.")
  tab.click("Enter 2 rows")
  expect problems(tab) == [needs_reason]
  expect open_tab("/").texts(css(".priority-waiting strong")) == ["North Ridge"]

  tab.type("Reason for the change", "Retyped from the sheet.")
  tab.click("Enter 2 rows")
  expect tab.texts(css(".paper-tally dd")) == ["131", "149", "21", "4", "305"]
  expect totals_shown(tab) == sample_totals
  tab.click("Correction log")
  expect tab.texts(css(".log .change")).last() == "Sam Whitlock: 50 → 15"
  expect tab.texts(css(".log .reason")).last() == "Retyped from the sheet."
}

test "an import with a missing column can't be entered" {
  tab = open_tab("/")
  paste_rows(tab, "Precinct,Maya Okafor\nLakeview,1", source: "Phoned in")
  expect problems(tab) == ["No column is headed “Tom Lindqvist”."]
    and tab.is_disabled("Enter 0 rows")
}

test "a count for a contest that a precinct doesn't vote in refuses the whole import" {
  tab = open_called()
  paste_rows(tab, "{north_tally}\nSouth,45,20,19,0,0,0,25,15")
  expect problems(tab) == ["South doesn't vote in Council. Leave those cells blank."]
  expect tab.is_disabled("Enter 0 rows")
  expect north_statuses()
    == ["Unsettled: awaiting tally", "Unsettled: awaiting tally", "Unsettled: no figures"]

  tab.type("Rows", "{north_tally}\nSouth,45,20,19,,,,25,15")
  tab.click("Enter 2 rows")
  expect totals() == ["330 / 269", "400 / 380 / 350", "315 / 275"]
}

test "an import is refused if it has counts that would be left out" {
  (rows, column) = each(
    ("Precinct,Ballots cast,Ann,Bo,Cy,Write-in\nP,10,4,3,2,50", "The column “Write-in”"),
    ("Precinct,Ballots,Ann,Bo,Cy\nP,10,4,3,2", "The column “Ballots”"),
    ("Precinct,Ann,Bo,Cy, \nP,4,3,2,0", "Column 5"),
  )
  tab = open_election("Ann\nBo\nCy", "P")
  paste_rows(tab, rows)
  expect problems(tab)
    == ["{column} has counts that wouldn't be entered. Correct its heading or take it out."]
  expect tab.is_disabled("Enter 0 rows")
  tab.click("Cancel")
  expect tab.is_visible("Unsettled: no figures")
}

test "columns that have only words or blanks are ignored" {
  tab = open_election("Ann\nBo\nCy", "P")
  paste_rows(tab, "Precinct,Ballots cast,Ann,Bo,Cy,Notes,Write-in\nP,10,4,3,2,Box 2 was late,")
  tab.click("Enter 1 row")
  expect tab.texts(css(".paper-tally dd")) == ["4", "3", "2", "9"]
  expect tab.is_visible("10 ballots can hold up to 10 votes.")
}

const runs_on = "A cell that starts on line 3 runs past the end of that line. Check its quotes."

fn open_three_calls() -> BrowserTab {
  tab = open_election(precincts: "North\nSouth\nEast")
  paste_rows(tab, "", source: "Phoned in")
  tab.paste(
    "Rows",
    "Precinct,Ballots cast,Ann,Bo\nNorth,570,310,250\nSouth,45,20,19\nEast,300,190,100",
  )
  tab.click("Enter 3 rows")
  tab
}

fn tallies(south_note: Str, east_note: Str, separator: Str = "\t") -> List<Text> {
  rows: List<List<Text>> = [
    ["Precinct", "Ann", "Bo", "Notes"],
    ["North", "310", "250", "Brought by the judge"],
    ["South", "20", "19", south_note],
    ["East", "100", "190", east_note],
  ]
  rows.map(cells => cells.join(separator))
}

fn expect_to_run_on(tab: BrowserTab) {
  expect problems(tab) == [runs_on] and tab.is_disabled("Enter 0 rows")
  tab.click("Cancel")
  expect tab.texts(css(".worklist small")) == List.filled(3, Text("Awaiting tally"))
}

test "ditto marks refuse pasted rows, and the message gives the first one's line" {
  tab = open_three_calls()
  paste_rows(tab, tallies(`"`, `"`, separator: each("\t", ",")).join("\n"))
  expect_to_run_on(tab)
}

test "ditto marks refuse a file too" {
  tab = open_three_calls()
  paste_rows(tab, "")
  open_file(tab, "tallies.csv", tallies(`"`, `"`, separator: ",").join("\r\n").bytes)
  expect_to_run_on(tab)
}

test "a note that's properly quoted refuses an import, if it has a line break" {
  tab = open_three_calls()
  paste_rows(tab, tallies("\"Late\nand wet\"", "").join("\n"))
  expect_to_run_on(tab)
}

test "a quoted note within one line is passed over, and every row is entered" {
  tab = open_three_calls()
  paste_rows(tab, tallies(`"Late, and ""wet"""`, "").join("\n"))
  tab.click("Enter 3 rows")
  expect tab.is_visible("The lead could change") and tab.is_visible("Ann leads Bo by 151")
  expect tab.texts(css(".worklist strong"))[0] == "East"
}

test "an import's reason goes on all of its entries in a contest that it amends, and in no other" {
  tab = open_with_north_call()
  add_contest(tab, "Levy", "Yes\nNo")
  open_desk(tab, "Sheriff")
  rows = "Precinct,Ann,Bo,Levy: Yes,Levy: No\nNorth,301,250,290,260\nSouth,20,19,25,15"
  paste_rows(tab, rows, source: "Phoned in")
  tab.type("Reason for the change", "Misheard")
  tab.click("Enter 2 rows")

  expect printed(tab) == ["Amended the phoned figures", "Ann: 310 → 301"]
  expect printed_in_full(tab)[6..] == ["Entered the phoned figures", "Ann: 20", "Bo: 19"]
  expect tab.texts(css(".log strong")) == ["North", "North", "South"]
  expect tab.texts(css(".log .reason:not(:empty)")) == ["Misheard", "Misheard"]
  expect tab.texts(css(".log tr:last-child .reason")) == ["Misheard"]

  switch_to(tab, "Levy")
  expect printed(tab).is_empty()
  expect printed_in_full(tab).count(line => line == "Entered the phoned figures") == 2
  expect tab.texts(css(".log .reason:not(:empty)")).is_empty()
}

test "an import that has nothing to enter says why" {
  tab = open_with_north_call()
  tab.click("Import figures")
  tab.type("Rows", "Precinct,Ann,Bo\nNorth,310,250")
  expect problems(tab) == ["Choose where these figures came from."]
  expect tab.is_disabled("Enter 0 rows")

  tab.type("Where they came from", "Phoned in")
  expect problems(tab) == ["These rows have no new figures."]
  expect tab.is_disabled("Enter 0 rows")

  open_file(tab, "calls.csv", [80, 255, 254])
  expect problems(tab) == ["That file couldn't be read. Save it as CSV in UTF-8."]
  expect tab.is_disabled("Enter 0 rows")
}
