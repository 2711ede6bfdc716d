// A contest that was saved under earlier rules. In its log, both precincts' calls are withdrawn and
// leave their ballots cast, Dam gains a subtotal with no reason, and Ann and Bo exchange names.
import test_tabs { BrowserTab, css, open_tab }
import ./steps {
  add_contest, add_precinct, amend, enter, open_backup, problems, rename, settle, switch_to,
  totals_shown, type_votes, withdraw,
}

with test_tabs

const saved: Str = embed "../earlier_saves/old_contest.json"

fn open_saved() -> BrowserTab {
  tab = open_tab("/")
  tab.store(:unsent, "contest", `{"race":` + saved + "}")
  tab.reload()
  tab
}

test "an earlier contest opens with the same counts and the same log, from the browser or from a backup" {
  tab = if each(false, true) { open_backup(saved) } else { open_saved() }
  expect problems(tab).is_empty() and totals_shown(tab) == ["220", "38", "10"]
  expect tab.is_visible("Bo leads Ann by 182")
  tab.click("County totals")
  expect tab.texts(css("tbody .badge")) == ["Unsettled: agrees", "Settled"]
  expect tab.texts(css("tbody tr:not(.sum) > :nth-child(7)")) == ["570", "45"]

  tab.click("Correction log")
  expect tab.count(css(".log .change")) == 15
  expect tab.texts(css(".log .summary")) == [
    "Amended the phoned figures",
    "Entered the signed tally",
    "Entered the phoned figures",
    "Amended the phoned figures",
    "Entered the signed tally",
    "Settled on the signed tally",
    "Renamed Ann to X",
    "Renamed Bo to Ann",
    "Renamed X to Bo",
  ]
}

test "a second contest can be added to an earlier one, and holds the same ballots cast" {
  set_time_limit(120s)
  tab = if each(false, true) { open_backup(saved) } else { open_saved() }
  add_contest(tab, "Levy", "Yes\nNo")
  tab.reload()
  tab.click("Desk")
  tab.click("Open Mill")
  tab.click("Enter the signed tally")
  expect tab.value("Ballots cast") == "570"
  type_votes(tab, "Levy", [120, 100], names: ["Yes", "No"])
  tab.click("Save")
  expect not tab.is_visible("Tally figures")
  expect tab.is_visible("Joined with ballots cast that were entered before a sheet was withdrawn")

  amend(tab, "signed tally", "Ballots cast", "230", "From the poll book.")
  settle(tab, "Mill", "Tally figures")
  switch_to(tab, "Council")
  settle(tab, "Mill", "Tally figures")
  expect tab.is_visible("All precincts settled") and totals_shown(tab) == ["220", "38", "10"]
}

test "ballots cast that outlasted a withdrawn sheet hold their precinct until they're entered afresh" {
  are_right = each(false, true)
  tab = open_saved()
  tab.click("Open Mill")
  expect not tab.is_visible("Tally figures")
  expect tab.is_visible(
    "These ballots cast were entered before a sheet was withdrawn, so they may be another precinct's. Amend them or, if they're right, withdraw the tally and enter both again."
  )

  if are_right {
    withdraw(tab, "signed tally")
    enter(tab, "Mill", "signed tally", [200, 19, 5], cast: "570")
  } else {
    amend(tab, "signed tally", "Ballots cast", "230", "From the poll book.")
  }

  settle(tab, "Mill", "Tally figures")
  expect tab.is_visible("All precincts settled")
}

test "a precinct whose ballots cast are held isn't settled along with the others that agree" {
  tab = open_saved()
  tab.click("Contest")
  for name in ["Ford", "Weir"] { add_precinct(tab, name) }

  tab.click("Desk")
  for name in ["Ford", "Weir"] {
    enter(tab, name, "phoned figures", [3, 2, 1], cast: "6")
    enter(tab, name, "signed tally", [3, 2, 1])
  }

  tab.click("Settle the 2 that agree")
  tab.click("Settle")
  tab.click("County totals")
  expect tab.texts(css("tbody .badge")) == ["Unsettled: agrees", "Settled", "Settled", "Settled"]
}

test "a recount frees held ballots cast, but saving the same number doesn't" {
  tab = open_saved()
  tab.click("Open Mill")
  for cast in ["570", "230"] {
    expect not tab.is_visible("Tally figures")
    amend(tab, "ballots cast", "Ballots cast", cast, "From the poll book.")
  }

  settle(tab, "Mill", "Tally figures")
  expect tab.is_visible("All precincts settled")
}

test "the names that were exchanged don't reword its earlier entries" {
  tab = open_saved()
  tab.click("Correction log")
  expect tab.texts(css(".log .change"))[..2] == ["Ann: 310 → withdrawn", "Bo: 250 → withdrawn"]
  expect tab.texts(css(".closing dt")) == ["Bo", "Ann", "Cy"]
}

test "a name that two candidates have had stays with the last of them" {
  set_time_limit(120s)
  tab = open_saved()
  tab.click("Contest")
  rename(tab, 2, "Ann", "ANN", reason: "As on the ballot")
  rename(tab, 2, "ANN", "Ann Lee", reason: "As on the ballot")
  for (number, from, to) in [(1, "Bo", "Ann"), (3, "Cy", "X")] {
    rename(tab, number, from, to, reason: "Spelling")
    expect problems(tab).last()
      == "Another candidate has had that name since the first votes were entered."
    expect tab.is_visible("Rename {from}")
  }

  rename(tab, 2, "Ann Lee", "Ann", reason: "It was right before")
  tab.click("Desk")
  expect tab.is_visible("Bo leads Ann by 182")
}
