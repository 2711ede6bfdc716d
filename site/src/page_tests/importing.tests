// What an import does with a column that isn't the precinct's, the ballots' or a candidate's.
import test_tabs { css }
import ./steps { open_election, paste_rows, problems }

with test_tabs

test "an import is refused if it has counts that would be left out" {
  (rows, column) = each(
    ("Precinct,Ballots cast,Ann,Bo,Cy,Write-in\nP,10,4,3,2,50", "The column “Write-in”"),
    ("Precinct,Ballots,Ann,Bo,Cy\nP,10,4,3,2", "The column “Ballots”"),
    ("Precinct,Ann,Bo,Cy, \nP,4,3,2,0", "Column 5"),
  )
  tab = open_election("Ann\nBo\nCy", "P")
  paste_rows(tab, rows)
  expect problems(tab)
    == ["{column} has counts that wouldn't be entered. Correct its heading or take it out."]
  expect tab.is_disabled("Enter 0 rows")
  tab.click("Cancel")
  expect tab.is_visible("Unsettled: no figures")
}

test "columns that have only words or blanks are ignored" {
  tab = open_election("Ann\nBo\nCy", "P")
  paste_rows(tab, "Precinct,Ballots cast,Ann,Bo,Cy,Notes,Write-in\nP,10,4,3,2,Box 2 was late,")
  tab.click("Enter 1 row")
  expect tab.texts(css(".paper-tally dd")) == ["4", "3", "2", "9"]
  expect tab.is_visible("10 ballots can hold up to 10 votes.")
}
