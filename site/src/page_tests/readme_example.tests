// README.md's example, step for step.
import test_tabs { css }
import ./steps { open_election, paste_rows, settle }

with test_tabs

test "the example goes from a new election to the printed log" {
  tab = open_election()
  calls = "Precinct,Ballots cast,Ann,Bo\nNorth,500,231,226\nSouth,45,20,19"
  paste_rows(tab, calls, source: "Phoned in")
  tab.click("Enter 2 rows")
  paste_rows(tab, "Precinct,Ann,Bo\nNorth,231,262\nSouth,20,19", source: "Signed tally")
  tab.click("Enter 2 rows")
  expect tab.is_visible("Ann leads Bo by 6") and tab.is_visible("The lead could change")
  expect tab.texts(css(".worklist :is(strong, small)"))[..2] == ["North", "Reversed digits"]

  settle(tab, "North", "Tally figures", "The judge read back 262")
  expect tab.is_visible("Bo leads Ann by 30")
  tab.click("Open South")
  tab.click("Tally figures")
  tab.click("Add the findings to the reason")
  tab.click("Settle South")

  tab.click("Correction log")
  expect tab.is_visible("Print")
  tab.set_printing(true)
  expect tab.texts(css(".log .cell > :not(.when)")) == [
    "North",
    "Settled on the signed tally",
    "Reversed digits",
    "Bo: 226 → 262",
    "The judge read back 262",
    "South",
    "Settled on the signed tally",
    "No count changed",
    "The phoned figures match the signed tally.",
  ]
  expect tab.count(css(".log .when")) == 2
  expect tab.texts(css(".closing :is(dt, dd)")) == ["Ann", "251", "Bo", "281"]
}
