// What the log calls a first call or tally that comes with a new number of ballots cast.
import test_tabs { css }
import ./steps {
  earlier_backup, enter, open_backup, open_election, paste_rows, printed, save_with_reason,
}

with test_tabs

const first_tally: List<Text> = [
  "Entered the signed tally, and amended the ballots cast",
  "Ann: 310",
  "Bo: 250",
  "Ballots cast: 570 → 575",
]

test "a first tally is only entered, by form or by import" {
  tab = open_election()
  enter(tab, "North", "phoned figures", [310, 250], cast: "570")
  if each(false, true) {
    paste_rows(tab, "Precinct,Ballots cast,Ann,Bo\nNorth,575,310,250")
    tab.type("Reason for the change", "Poll book recounted")
    tab.click("Enter 1 row")
  } else {
    enter(tab, "North", "signed tally", [310, 250], cast: "575", reason: "Poll book recounted")
  }

  expect tab.texts(css(".history strong"))[0] == first_tally[0]
  expect printed(tab) == first_tally
  expect tab.texts(css(".log .reason")) == ["Poll book recounted"]
}

test "an entry in an earlier backup is worded the same way" {
  tab = open_backup(earlier_backup)
  expect printed(tab)[..4] == first_tally
  expect tab.texts(css(".log .reason"))[0] == "Poll book recounted"
  expect tab.texts(css(".log .when"))[0] == "Mar 1, 2027, 9:00 AM · JM"
}

test "a first call is only entered, and a tally that's already in is amended" {
  tab = open_election()
  enter(tab, "South", "signed tally", [20, 19], cast: "45")
  enter(tab, "South", "phoned figures", [2, 19], cast: "46", reason: "Poll book recounted")
  tab.click("Amend the signed tally")
  tab.type("Votes: Ann", "21")
  tab.type("Ballots cast", "47")
  save_with_reason(tab, "Poll book recounted")
  expect printed(tab) == [
    "Entered the phoned figures, and amended the ballots cast",
    "Ann: 20 → 2",
    "Ballots cast: 45 → 46",
    "Amended the signed tally",
    "Ann: 20 → 21",
    "Ballots cast: 46 → 47",
  ]
}
