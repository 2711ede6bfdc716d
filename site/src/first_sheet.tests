// What the log calls a first call or tally that comes with a new number of ballots cast.
import test_tabs { BrowserTab, css, open_tab }
import ./steps { enter, open_earlier_backup, paste_tallies, printed, start_contest, type_votes }

with test_tabs

const first_tally: List<Text> = [
  "Entered the signed tally, and amended the ballots cast",
  "Ann: 310",
  "Bo: 250",
  "Ballots cast: 570 → 575",
]

fn open_sheriff() -> BrowserTab {
  tab = open_tab("/")
  start_contest(tab, "Ann\nBo", "North\nSouth", title: "Sheriff")
  tab
}

fn save_sheet(tab: BrowserTab, button: Str, votes: [Int], cast: Str) {
  tab.click(button)
  type_votes(tab, "Votes", votes, names: ["Ann", "Bo"])
  tab.type("Ballots cast", cast)
  tab.type("Reason for the change", "Poll book recounted")
  tab.click("Save")
}

test "a first tally is only entered, by form or by import" {
  tab = open_sheriff()
  enter(tab, "North", "phoned figures", [310, 250], cast: "570")
  if each(false, true) {
    paste_tallies(tab, "Precinct,Ballots cast,Ann,Bo\nNorth,575,310,250")
    tab.type("Reason for the change", "Poll book recounted")
    tab.click("Enter 1 row")
  } else {
    save_sheet(tab, "Enter the signed tally", [310, 250], "575")
  }

  expect tab.texts(css(".history strong"))[0] == first_tally[0]
  expect printed(tab) == first_tally
  expect tab.texts(css(".log .reason")) == ["Poll book recounted"]
}

test "an entry in an earlier backup is worded the same way" {
  tab = open_earlier_backup()
  expect printed(tab)[..4] == first_tally
  expect tab.texts(css(".log .reason"))[0] == "Poll book recounted"
  expect tab.texts(css(".log .when"))[0] == "Mar 1, 2027, 9:00 AM · JM"
}

test "a first call is only entered, and a tally that's already in is amended" {
  tab = open_sheriff()
  enter(tab, "South", "signed tally", [20, 19], cast: "45")
  save_sheet(tab, "Enter the phoned figures", [2, 19], "46")
  save_sheet(tab, "Amend the signed tally", [21, 19], "47")
  expect printed(tab) == [
    "Entered the phoned figures, and amended the ballots cast",
    "Ann: 20 → 2",
    "Ballots cast: 45 → 46",
    "Amended the signed tally",
    "Ann: 20 → 21",
    "Ballots cast: 46 → 47",
  ]
}
