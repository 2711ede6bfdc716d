// What becomes of the ballots cast when a call or a tally is withdrawn.
import test_tabs { open_tab }
import ./steps { enter, open_election, paste_rows, printed, totals_shown, withdraw }

with test_tabs

test "a tally isn't settled against the ballots of a call that was withdrawn" {
  tab = open_election("Ann\nBo\nCy", "P")
  enter(tab, "P", "phoned figures", [310, 250, 3], cast: "570")
  withdraw(tab, "phoned figures")
  paste_rows(tab, "Precinct,Ann,Bo,Cy\nP,200,19,5")
  tab.click("Enter 1 row")
  expect not tab.is_visible("Settle P")
  expect tab.is_visible("A precinct can't be settled until its ballots cast are entered.")

  tab.click("Amend the signed tally")
  tab.type("Ballots cast", "45")
  tab.click("Save")
  expect tab.is_visible("Unsettled: over ballots")
  tab.click("Tally figures")
  expect tab.is_disabled("Settle P")
  expect printed(tab).filter(line => line.starts_with("Ballots"))
    == ["Ballots cast: 570 → withdrawn", "Ballots cast: 45"]
}

test "the other sheet's votes stay, and the ballots cast come back with no reason" {
  tab = open_election("Ann\nBo\nCy", "P")
  enter(tab, "P", "phoned figures", [20, 19, 5], cast: "45")
  enter(tab, "P", "signed tally", [20, 19, 5])
  withdraw(tab, "signed tally")
  expect totals_shown(tab) == ["20", "19", "5"]
  tab.click("Enter the signed tally")
  expect tab.value("Ballots cast") == ""
  tab.click("Cancel")

  paste_rows(tab, "Precinct,Ballots cast,Ann,Bo,Cy\nP,45,,,")
  tab.click("Enter 1 row")
  expect printed(tab)[4..]
    == ["Ballots cast: 45 → withdrawn", "Entered the ballots cast", "Ballots cast: 45"]
}

test "the form says beforehand that the ballots cast go too" {
  tab = open_tab("/")
  tab.click(each("Amend the phoned figures", "Amend the signed tally"))
  expect tab.is_visible("This withdraws the ballots cast too, whichever sheet gave them.")
}
