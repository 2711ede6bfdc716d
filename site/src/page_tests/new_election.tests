import test_tabs { BrowserTab, css, open_tab }
import ./steps { enter, problems, settle, start_contest, totals_shown }

with test_tabs

fn verdict_shown(tab: BrowserTab) -> Text { tab.texts(css(".verdict :is(.badge, h2)")).join(": ") }

test "a whole night, from the first call to the last settlement" {
  tab = open_tab("/")
  start_contest(tab, " Ann\n\nBo \n", "Mill\nDam & Weir #2")
  expect verdict_shown(tab) == "No figures yet: Waiting for the first call"
  tab.click("Correction log")
  expect tab.is_visible("Nothing has been settled or amended yet.")
  tab.click("County totals")
  expect tab.texts(css("tbody .badge")) == ["Unsettled: no figures", "Unsettled: no figures"]
  tab.click("Dam & Weir #2")
  expect tab.texts(css("#precinct-name")) == ["Dam & Weir #2"]

  enter(tab, "Mill", "phoned figures", [54, 40], cast: "100")
  enter(tab, "Dam & Weir #2", "phoned figures", [20, 25], cast: "50")
  expect verdict_shown(tab) == "Figures still to come: Ann leads Bo by 9"
  enter(tab, "Mill", "signed tally", [45, 40])
  expect verdict_shown(tab) == "The lead could change: Ann leads Bo by 9"
  enter(tab, "Dam & Weir #2", "signed tally", [20, 25])
  settle(tab, "Mill", "Tally figures")
  expect verdict_shown(tab) == "Tied: Ann and Bo are tied"
  settle(tab, "Dam & Weir #2", "Tally figures")
  expect verdict_shown(tab) == "All precincts settled: Ann and Bo are tied"
  tab.click("Correction log")
  expect tab.is_visible("Every precinct is settled.")
}

test "with two seats, a ballot holds two votes and the lead is for the second seat" {
  tab = open_tab("/")
  start_contest(tab, "Ann\nBo\nCy", "Mill", seats: 2)
  enter(tab, "Mill", "signed tally", [90, 40, 70])
  expect totals_shown(tab) == ["90", "70", "40"]
  expect verdict_shown(tab) == "Figures still to come: Cy leads Bo by 30 for a seat"
  expect tab.is_visible("A precinct can't be settled until its ballots cast are entered.")
  enter(tab, "Mill", "phoned figures", [70, 40, 90], cast: "100")
  expect tab.is_visible("100 ballots can hold up to 200 votes, and 100 for any one candidate.")
  expect verdict_shown(tab) == "The lead holds: Ann leads Bo by 30 for a seat"
  settle(tab, "Mill", "Tally figures")
  expect verdict_shown(tab) == "All precincts settled: Cy leads Bo by 30 for a seat"
}

test "a contest that makes no sense is refused" {
  (candidates, precincts, seats, message) = each(
    ("Ann", "Mill", 1, "List at least two candidates."),
    ("Ann\nBo", " ", 1, "List at least one precinct."),
    ("Ann\nBo", "Mill\nMILL", 1, "“MILL” is listed twice."),
    ("Ann\nBo", "Mill", 2, "There has to be at least one seat, and fewer seats than candidates."),
  )
  tab = open_tab("/")
  start_contest(tab, candidates, precincts, seats)
  expect problems(tab) == [message]
}

test "a form that's open in another tab goes when the contest is replaced" {
  (first, second) = (open_tab("/"), open_tab("/"))
  first.click("Amend the signed tally")
  expect first.is_visible("Save")
  start_contest(second, "Ann\nBo\nCy\nDi\nEd", "Millbrook")
  expect not first.is_visible("Save") and first.is_visible("Unsettled: no figures")
}
