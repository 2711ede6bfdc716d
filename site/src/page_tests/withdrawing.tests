// Withdrawing a call or a tally, which takes the ballots cast with it.
import test_tabs { css, open_tab }
import ./steps {
  add_contest, enter, open_election, open_with_north_call, paste_rows, printed, settle, switch_to,
  totals_shown, withdraw,
}
import ./three_contest_steps { in_each, logs, north_statuses, open_tallied, totals }

with test_tabs

test "a tally isn't settled against the ballots of a call that was withdrawn" {
  tab = open_election("Ann\nBo\nCy", "P")
  enter(tab, "P", "phoned figures", [310, 250, 3], cast: "570")
  withdraw(tab, "phoned figures")
  paste_rows(tab, "Precinct,Ann,Bo,Cy\nP,200,19,5")
  tab.click("Enter 1 row")
  expect not tab.is_visible("Settle P")
  expect tab.is_visible("A precinct can't be settled until its ballots cast are entered.")

  tab.click("Amend the signed tally")
  tab.type("Ballots cast", "45")
  tab.click("Save")
  expect tab.is_visible("Unsettled: over ballots")
  tab.click("Tally figures")
  expect tab.is_disabled("Settle P")
  expect printed(tab).filter(line => line.starts_with("Ballots"))
    == ["Ballots cast: 570 → withdrawn", "Ballots cast: 45"]
}

test "the other sheet's votes stay, and the ballots cast come back with no reason" {
  tab = open_election("Ann\nBo\nCy", "P")
  enter(tab, "P", "phoned figures", [20, 19, 5], cast: "45")
  enter(tab, "P", "signed tally", [20, 19, 5])
  withdraw(tab, "signed tally")
  expect totals_shown(tab) == ["20", "19", "5"]
  tab.click("Enter the signed tally")
  expect tab.value("Ballots cast") == ""
  tab.click("Cancel")

  paste_rows(tab, "Precinct,Ballots cast,Ann,Bo,Cy\nP,45,,,")
  tab.click("Enter 1 row")
  expect printed(tab)[4..]
    == ["Ballots cast: 45 → withdrawn", "Entered the ballots cast", "Ballots cast: 45"]
}

test "the form says beforehand that the ballots cast go too" {
  tab = open_tab("/")
  tab.click(each("Amend the phoned figures", "Amend the signed tally"))
  expect tab.is_visible("This withdraws the ballots cast too, whichever sheet gave them.")
}

test "figures can be withdrawn, and the precinct stays open as its rank changes" {
  tab = open_tab("/")
  withdraw(tab, "signed tally", "This was another precinct's sheet.")
  expect tab.texts(css("#precinct-name")) == ["Millbrook"]
  expect tab.is_visible("Unsettled: awaiting tally")
}

test "a withdrawn call takes the ballots cast from every contest, until they're entered once" {
  set_time_limit(120s)
  tab = open_tallied()
  withdraw(tab, "phoned figures")
  expect totals() == ["330 / 269", "400 / 308 / 350", "315 / 275"]
  expect logs()
    .all(log => log.ends_with("Ballots cast: 570 → withdrawn / This was another precinct's."))
  expect logs()[1].starts_with("Cy: 400 → withdrawn / Di: 380 → withdrawn / Ed: 350 → withdrawn")
  expect in_each(tab, ".panel > p")
    == List.filled(3, Text("A precinct can't be settled until its ballots cast are entered."))

  tab.click(each("Enter the phoned figures", "Amend the signed tally"))
  tab.type("Ballots cast", "570")
  tab.click("Save")
  expect logs().all(log => log.ends_with("Ballots cast: 570"))
  for title in ["Sheriff", "Council", "Levy"] {
    switch_to(tab, title)
    settle(tab, "North", "Tally figures")
  }

  expect north_statuses() == ["Settled", "Settled", "Settled"]
}

test "a call can be withdrawn from a contest that has only its ballots cast" {
  tab = open_with_north_call()
  add_contest(tab, "Levy", "Yes\nNo")
  tab.click("Desk")
  tab.click("Open North")
  tab.click("Enter the phoned figures")
  tab.type("Reason for the change", "Another precinct's")
  tab.click("Wrong precinct? Withdraw these figures")
  expect printed(tab) == ["Amended the ballots cast", "Ballots cast: 570 → withdrawn"]
  expect tab.texts(css(".log .reason")) == ["Another precinct's"]

  switch_to(tab, "Sheriff")
  expect printed(tab) == [
    "Amended the phoned figures",
    "Ann: 310 → withdrawn",
    "Bo: 250 → withdrawn",
    "Ballots cast: 570 → withdrawn",
  ]
  expect tab.texts(css(".log .reason")) == ["Another precinct's"]
}
