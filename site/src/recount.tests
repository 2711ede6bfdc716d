// Amending the ballots cast of a precinct that's settled in some or all of its contests.
import test_tabs { BrowserTab, css, open_tab }
import ./steps { in_each, paste_tallies, problems, settle, switch_to }
import ./whole_ballot { logs, north, open_tallied, totals }

with test_tabs

fn settle_in(tab: BrowserTab, name: Str, titles: [Text]) {
  for title in titles {
    switch_to(tab, title)
    settle(tab, name, "Tally figures", "Signed.")
  }

  switch_to(tab, "Sheriff")
  tab.click("Open {name}")
}

// What the county's table shows for the precinct in its first or second row.
fn ballots_in_row(row: Int) -> List<Text> {
  in_each(open_tab("/?screen=totals"), "tbody tr:nth-child({row}):not(.sum) > :last-child")
}

fn save_ballots(tab: BrowserTab, cast: Str, reason: Str) {
  tab.type("Ballots cast", cast)
  tab.type("Reason for the change", reason)
  tab.click("Save")
}

test "a tally's form amends them, and the open contests follow the new number" {
  set_time_limit(120s)
  tab = open_tallied()
  settle_in(tab, "North", ["Levy"])
  tab.click("Amend the signed tally")
  save_ballots(tab, "555", "Recounted")
  expect north() == ["Unsettled: over ballots", "Unsettled: over ballots", "Settled"]
  expect tab.texts(css(".check-exceeded .detail"))[0].starts_with("555 ballots can hold")
  expect tab.texts(css(".priority-minor strong, .priority-ready strong")) == ["North", "South"]

  tab.click("Amend the signed tally")
  save_ballots(tab, "570", "Recounted again")
  expect north() == ["Unsettled: agrees", "Unsettled: differs", "Settled"]
  both = "Ballots cast: 570 → 555 / Recounted / Ballots cast: 555 → 570 / Recounted again"
  expect logs() == [both, both, "Signed. / {both}"]
}

test "an import amends them, and may repeat the settled votes but not change them" {
  set_time_limit(120s)
  tab = open_tallied()
  settle_in(tab, "South", ["Sheriff", "Levy"])
  headings = "Precinct,Ballots cast,Sheriff: Ann,Sheriff: Bo"
  paste_tallies(tab, "{headings}\nSouth,54,20,19")
  tab.click("Enter 1 row")
  expect problems(tab) == ["Give a reason. It goes in the correction log."]
  tab.type("Reason for the change", "Reversed")
  tab.click("Enter 1 row")
  amended = "Signed. / Ballots cast: 45 → 54 / Reversed"
  expect logs() == [amended, "", amended]

  paste_tallies(tab, "{headings}\nSouth,60,21,19")
  expect problems(tab) == ["South is settled in Sheriff. Reopen it, or leave its row out."]
  expect tab.is_disabled("Enter 0 rows") and ballots_in_row(2) == ["54", "", "54"]
  expect in_each(open_tab("/?screen=totals"), "tbody tr:nth-child(2) .badge")
    == ["Settled", "", "Settled"]
  expect totals() == ["330 / 269", "400 / 380 / 350", "315 / 275"]
}
