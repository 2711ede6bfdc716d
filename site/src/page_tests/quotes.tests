// What an import does with quotes in a column of notes.
import test_tabs { BrowserTab, css }
import ./steps { open_election, open_file, paste_rows, problems }

with test_tabs

const runs_on = "A cell that starts on line 3 runs past the end of that line. Check its quotes."

fn open_three_calls() -> BrowserTab {
  tab = open_election(precincts: "North\nSouth\nEast")
  paste_rows(tab, "", source: "Phoned in")
  tab.paste(
    "Rows",
    "Precinct,Ballots cast,Ann,Bo\nNorth,570,310,250\nSouth,45,20,19\nEast,300,190,100",
  )
  tab.click("Enter 3 rows")
  tab
}

fn tallies(south_note: Str, east_note: Str, separator: Str = "\t") -> List<Text> {
  rows: List<List<Text>> = [
    ["Precinct", "Ann", "Bo", "Notes"],
    ["North", "310", "250", "Brought by the judge"],
    ["South", "20", "19", south_note],
    ["East", "100", "190", east_note],
  ]
  rows.map(cells => cells.join(separator))
}

fn expect_refusal(tab: BrowserTab) {
  expect problems(tab) == [runs_on] and tab.is_disabled("Enter 0 rows")
  tab.click("Cancel")
  expect tab.texts(css(".worklist small")) == List.filled(3, Text("Awaiting tally"))
}

test "ditto marks refuse pasted rows, and the message gives the first one's line" {
  tab = open_three_calls()
  paste_rows(tab, tallies(`"`, `"`, separator: each("\t", ",")).join("\n"))
  expect_refusal(tab)
}

test "they refuse a file too" {
  tab = open_three_calls()
  paste_rows(tab, "")
  open_file(tab, "tallies.csv", tallies(`"`, `"`, separator: ",").join("\r\n").bytes)
  expect_refusal(tab)
}

test "so does a note that's properly quoted, if it has a line break" {
  tab = open_three_calls()
  paste_rows(tab, tallies("\"Late\nand wet\"", "").join("\n"))
  expect_refusal(tab)
}

test "a quoted note within one line is passed over, and every row is entered" {
  tab = open_three_calls()
  paste_rows(tab, tallies(`"Late, and ""wet"""`, "").join("\n"))
  tab.click("Enter 3 rows")
  expect tab.is_visible("The lead could change") and tab.is_visible("Ann leads Bo by 151")
  expect tab.texts(css(".worklist strong"))[0] == "East"
}
