// A precinct's one number of ballots cast, and amending it whether or not the precinct is settled.
import test_tabs { BrowserTab, css, open_tab }
import ./steps {
  add_contest, add_precinct, amend, needs_reason, open_election, paste_rows, printed,
  printed_in_full, problems, reopen, restore_from_backup, save_with_reason, settle, switch_to,
  withdraw,
}
import ./three_contest_steps {
  ballots_in_row, expect_still_settled, first_recount, in_each, logs, north_statuses,
  open_recounted, open_tallied, open_three_contests, settle_in, totals,
}

with test_tabs

test "a settled precinct takes the new number everywhere, and keeps it in a reload or a backup" {
  set_time_limit(120s)
  tab = open_recounted()
  expect tab.texts(css(".poll-book span")) == ["575 ballots cast"] and not tab.is_visible("Save")
  expect_still_settled("575", first_recount)
  tab.click("Correction log")
  expect in_each(tab, ".log .summary")
    == List.filled(3, Text("Settled on the signed tally / Amended the ballots cast"))
  expect in_each(tab, ".log .when").all(times => times.ends_with(" · JK"))

  tab.reload()
  expect_still_settled("575", first_recount)

  restore_from_backup(tab)
  expect_still_settled("575", first_recount)
}

test "the ballots cast can fall, but not below the votes that were settled on" {
  set_time_limit(120s)
  tab = open_recounted()
  amend(tab, "ballots cast", "Ballots cast", "565", "Ten were spoiled")
  both = "{first_recount} / Ballots cast: 575 → 565 / Ten were spoiled"
  expect_still_settled("565", both)

  // Sheriff needs 560 ballots, Levy 550 and Council 529.
  amend(tab, "ballots cast", "Ballots cast", "549", "More were spoiled")
  expect problems(tab) == [
    "North is settled in Sheriff; Levy, with more votes than 549 ballots can hold. Reopen it there before making this change.",
  ]
  expect_still_settled("565", both)
}

test "a blank number or reason is refused, and the same number isn't logged" {
  set_time_limit(120s)
  tab = open_recounted()
  amend(tab, "ballots cast", "Ballots cast", "", "Recounted")
  expect problems(tab) == ["Enter the number of ballots cast."]
  tab.type("Ballots cast", "580")
  save_with_reason(tab, " ")
  expect problems(tab) == [needs_reason]
  tab.type("Ballots cast", "575")
  save_with_reason(tab, "Recounted")
  expect not tab.is_visible("Save")
  expect_still_settled("575", first_recount)
}

test "a recount is offered once the ballots cast are in, and shows no votes" {
  tab = open_three_contests()
  tab.click("Open South")
  expect not tab.is_visible("Amend the ballots cast")
  paste_rows(tab, "Precinct,Ballots cast,Ann,Bo\nSouth,45,,\nNorth,570,310,250")
  tab.click("Enter 2 rows")
  amend(tab, "ballots cast", "Ballots cast", "54", "Reversed")
  expect logs() == ["Ballots cast: 45 → 54 / Reversed", "", "Ballots cast: 45 → 54 / Reversed"]

  tab.click("Open North")
  tab.click("Amend the ballots cast")
  expect tab.value("Ballots cast") == "570" and tab.count(css("dialog input")) == 3
  expect not tab.texts(css("dialog form"))[0].bytes.any(byte => byte.is_digit())
}

test "reopening keeps the new number, and the other settlements still stop a withdrawal" {
  set_time_limit(120s)
  tab = open_recounted()
  switch_to(tab, "Council")
  reopen(tab, "North", "The judge called.")
  expect totals()[1] == "400 / 380 / 350" and ballots_in_row(1) == ["575", "575", "575"]
  withdraw(tab, "phoned figures")
  expect problems(tab)
    == ["North is settled in Sheriff; Levy. Reopen it there before making this change."]
}

test "a tally's form amends the ballots cast, and the open contests follow the new number" {
  set_time_limit(120s)
  tab = open_tallied()
  settle_in(tab, "North", ["Levy"])
  amend(tab, "signed tally", "Ballots cast", "555", "Recounted")
  expect north_statuses() == ["Unsettled: over ballots", "Unsettled: over ballots", "Settled"]
  expect tab.texts(css(".check-exceeded .detail"))[0].starts_with("555 ballots can hold")
  expect tab.texts(css(".priority-minor strong, .priority-ready strong")) == ["North", "South"]

  amend(tab, "signed tally", "Ballots cast", "570", "Recounted again")
  expect north_statuses() == ["Unsettled: agrees", "Unsettled: differs", "Settled"]
  both = "Ballots cast: 570 → 555 / Recounted / Ballots cast: 555 → 570 / Recounted again"
  expect logs() == [both, both, "Signed. / {both}"]
}

test "an import amends the ballots cast, and may repeat the settled votes but not change them" {
  set_time_limit(120s)
  tab = open_tallied()
  settle_in(tab, "South", ["Sheriff", "Levy"])
  headings = "Precinct,Ballots cast,Sheriff: Ann,Sheriff: Bo"
  paste_rows(tab, "{headings}\nSouth,54,20,19")
  tab.click("Enter 1 row")
  expect problems(tab) == [needs_reason]
  tab.type("Reason for the change", "Reversed")
  tab.click("Enter 1 row")
  amended = "Signed. / Ballots cast: 45 → 54 / Reversed"
  expect logs() == [amended, "", amended]

  paste_rows(tab, "{headings}\nSouth,60,21,19")
  expect problems(tab) == ["South is settled in Sheriff. Reopen it, or leave its row out."]
  expect tab.is_disabled("Enter 0 rows") and ballots_in_row(2) == ["54", "", "54"]
  expect in_each(open_tab("/?screen=totals"), "tbody tr:nth-child(2) .badge")
    == ["Settled", "", "Settled"]
  expect totals() == ["330 / 269", "400 / 380 / 350", "315 / 275"]
}

test "amended ballots cast are printed in every contest, and limit each of them" {
  set_time_limit(120s)
  tab = open_tallied()
  amend(tab, "phoned figures", "Ballots cast", "555", "Poll book recounted")
  expect logs() == List.filled(3, Text("Ballots cast: 570 → 555 / Poll book recounted"))
  expect north_statuses()
    == ["Unsettled: over ballots", "Unsettled: over ballots", "Unsettled: not phoned"]

  tab.click("Tally figures")
  expect tab.is_disabled("Settle North")
  for title in ["Council", "Levy"] {
    switch_to(tab, title)
    settle(tab, "North", "Tally figures")
  }

  expect north_statuses() == ["Unsettled: over ballots", "Settled", "Settled"]
}

test "clearing the ballots cast is refused, and not quietly ignored" {
  tab = open_tab("/")
  amend(tab, "signed tally", "Ballots cast", "", "That was another precinct's poll book.")
  expect problems(tab)
    == ["The ballots cast are already in as 693. They can be amended, but not left blank."]
}

fn open_with_south_ballots() -> BrowserTab {
  tab = open_election()
  paste_rows(tab, "Precinct,Ballots cast\nSouth,45")
  tab.click("Enter 1 row")
  tab
}

test "a precinct brings its ballots cast to a contest that it joins, as a first entry" {
  tab = open_with_south_ballots()
  add_contest(tab, "Levy", "Yes\nNo", precincts: "North")
  add_precinct(tab, "south")
  expect printed(tab) == ["Added to the contest"] and tab.texts(css(".log strong")) == ["South"]
  expect printed_in_full(tab)
    == ["Added to the contest", "Entered the ballots cast", "Ballots cast: 45"]

  tab.click("Desk")
  tab.click("Open South")
  expect tab.texts(css("h1")) == ["Levy"]
  expect tab.is_visible("45 ballots cast") and tab.is_visible("Unsettled: no figures")
}

test "a precinct that leaves its last contest loses its ballots cast and its spelling" {
  tab = open_with_south_ballots()
  tab.click("Open South")
  expect tab.is_visible("Amend the ballots cast")
  tab.click("Contest")
  tab.click("Remove South")
  add_precinct(tab, "SOUTH")

  tab.click("Desk")
  tab.click("Open SOUTH")
  expect tab.texts(css("#precinct-name")) == ["SOUTH"] and tab.count(css(".poll-book")) == 0
  expect not tab.is_visible("Amend the ballots cast")
}
