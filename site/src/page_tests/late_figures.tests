// What the default log prints when a first call or tally moves a count that was already in.
import test_tabs { css }
import ./steps { enter, open_election, printed, totals_shown, withdraw }

with test_tabs

test "a late call that displaces a tally is printed, and needs no reason" {
  tab = open_election("Ann\nBo\nCy", "Mill")
  enter(tab, "Mill", "signed tally", [20, 19, 5], cast: "45")
  enter(tab, "Mill", "phoned figures", [2, 19, 5])
  expect totals_shown(tab) == ["19", "5", "2"]
  expect printed(tab) == ["Entered the phoned figures", "Ann: 20 → 2"]
  expect tab.texts(css(".closing dd")) == ["2", "19", "5"]
}

test "a late call that matches the tally is an ordinary first entry" {
  tab = open_election("Ann\nBo\nCy", "Mill")
  enter(tab, "Mill", "signed tally", [20, 19, 5], cast: "45")
  enter(tab, "Mill", "phoned figures", [20, 19, 5])
  expect printed(tab).is_empty() and tab.is_visible("Nothing has been settled or amended yet.")
  tab.click("Include the first entry of each call and tally")
  expect tab.texts(css(".log .change"))[4..] == ["Ann: 20", "Bo: 19", "Cy: 5"]
}

test "a first call or tally is printed if it takes the place of withdrawn figures" {
  (first, second) = each(("phoned figures", "signed tally"), ("signed tally", "phoned figures"))
  tab = open_election("Ann\nBo\nCy", "Mill")
  enter(tab, "Mill", first, [2, 19, 5])
  withdraw(tab, first)
  enter(tab, "Mill", second, [20, 19, 5])
  expect printed(tab)[4..] == ["Entered the {second}", "Ann: 20", "Bo: 19", "Cy: 5"]
}

test "withdrawing a call prints how the count falls back to the tally" {
  tab = open_election("Ann\nBo\nCy", "Mill")
  enter(tab, "Mill", "phoned figures", [2, 19, 5])
  enter(tab, "Mill", "signed tally", [20, 19, 5])
  withdraw(tab, "phoned figures")
  expect printed(tab) == [
    "Amended the phoned figures",
    "Ann: 2 → withdrawn",
    "Bo: 19 → withdrawn",
    "Cy: 5 → withdrawn",
    "The tally now counts",
    "Ann: 2 → 20",
  ]
}

test "a late call that amends the ballots cast gives the count's change too" {
  tab = open_election("Ann\nBo\nCy", "Mill")
  enter(tab, "Mill", "signed tally", [20, 19, 5], cast: "45")
  enter(tab, "Mill", "phoned figures", [2, 19, 6], cast: "46", reason: "The judge read out 46.")
  expect printed(tab) == [
    "Entered the phoned figures, and amended the ballots cast",
    "Ann: 20 → 2",
    "Cy: 5 → 6",
    "Ballots cast: 45 → 46",
  ]
}

test "a withdrawn tally's replacement is printed, even if that tally came in as an amendment" {
  tab = open_election("Ann\nBo\nCy", "Mill")
  enter(tab, "Mill", "phoned figures", [20, 19, 5], cast: "45")
  enter(tab, "Mill", "signed tally", [7, 8, 9], cast: "46", reason: "The sheet says 46.")
  withdraw(tab, "signed tally")
  enter(tab, "Mill", "signed tally", [20, 19, 5])
  expect printed(tab)[9..]
    == ["Ballots cast: 46 → withdrawn", "Entered the signed tally", "Ann: 20", "Bo: 19", "Cy: 5"]
}
