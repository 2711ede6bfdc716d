// Renaming a candidate. A row keeps its votes whatever it's called, so its name decides who has
// won them.
import test_tabs { BrowserTab, css, open_tab }
import ./steps { enter, needs_reason, open_election, printed, problems, rename, settle, withdraw }

with test_tabs

const was_anothers = "Another candidate has had that name since the first votes were entered."

fn open_settled() -> BrowserTab {
  tab = open_election("Ann\nBo\nCy", "P")
  enter(tab, "P", "signed tally", [20, 19, 5], cast: "45")
  settle(tab, "P", "Tally figures")
  tab.click("Contest")
  tab
}

test "once votes are in, a renaming takes a reason, which the log prints" {
  tab = open_settled()
  rename(tab, 1, "Ann", "X")
  expect problems(tab) == [needs_reason]
  rename(tab, 1, "Ann", "X", reason: "Spelling")
  expect printed(tab) == ["Settled on the signed tally", "Renamed Ann to X"]
  expect tab.texts(css(".log .reason"))[1] == "Spelling"
}

test "a name can't pass to a rival, but its own candidate may take it back" {
  set_time_limit(120s)
  tab = open_settled()
  rename(tab, 1, "Ann", "X", reason: "Spelling")
  for name in ["Ann", " ann "] {
    rename(tab, 2, "Bo", name, reason: "Spelling")
    expect problems(tab) == [was_anothers]
  }

  rename(tab, 1, "X", "Ann", reason: "It was right before")
  tab.click("Desk")
  expect tab.is_visible("Ann leads Bo by 1")
}

test "before any votes, names can be exchanged with no reason, and aren't held against anyone" {
  tab = open_election("Ann\nBo\nCy", "P")
  tab.click("Contest")
  rename(tab, 1, "Ann", "X")
  rename(tab, 2, "Bo", "Ann")
  rename(tab, 1, "X", "Bo")
  tab.click("Desk")
  enter(tab, "P", "phoned figures", [20, 19, 5])
  tab.click("Contest")
  rename(tab, 3, "Cy", "X", reason: "Spelling")
  expect printed(tab)
    == ["Renamed Ann to X", "Renamed Bo to Ann", "Renamed X to Bo", "Renamed Cy to X"]
}

test "votes count even if they're withdrawn, or arrive in another tab while a name is being typed" {
  tab = open_election("Ann\nBo\nCy", "P")
  tab.click("Contest")
  tab.type("Candidate 1", "X")
  expect not tab.is_visible("Reason for renaming Ann")

  other = open_tab("/")
  enter(other, "P", "phoned figures", [0, 0, 0])
  withdraw(other, "phoned figures")
  tab.click("Rename Ann")
  expect problems(tab) == [needs_reason] and tab.is_visible("Reason for renaming Ann")
}

test "renaming a candidate doesn't reword the entries that were made before it" {
  tab = open_tab("/?screen=contest")
  rename(tab, 3, "Ruth Delgado", "Ruth Ortiz", reason: "As on the ballot")
  rename(tab, 1, "Maya Okafor", "Maya Obi", reason: "As on the ballot")
  tab.click("Desk")
  settle(tab, "Millbrook", "Tally figures")

  tab.click("Open Fire Station")
  expect tab.texts(css(".history li > small"))[0] == "Ruth Delgado: 74 → 47"
  tab.click("Correction log")
  expect tab.texts(css(".log .change"))
    == ["Ruth Delgado: 74 → 47", "Maya Obi: 342 → 289", "Tom Lindqvist: 289 → 342"]
}
