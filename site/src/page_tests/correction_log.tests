// What the correction log and a precinct's history say of each act.
import test_tabs { css, open_tab }
import ./steps {
  amend, earlier_backup, enter, open_backup, open_election, open_with_north_call, paste_rows,
  printed, reopen, save_with_reason, settle, totals_shown, type_votes, withdraw,
}

with test_tabs

test "the log gives each correction's change, findings, reason and clerk" {
  tab = open_tab("/")
  tab.type("Your initials", "KT")
  settle(tab, "Millbrook", "Tally figures", "Read back by the judge.")
  settle(tab, "Orchard Park", "Phoned figures", "The tape was added twice.")
  tab.click("Correction log")

  expect tab.texts(css(".log strong"))
    == ["Courthouse", "Grange Hall", "Fire Station", "Millbrook", "Orchard Park"]
  expect tab.texts(css(".log .summary"))[3..]
    == ["Settled on the signed tally", "Settled on the phoned figures"]
  expect tab.texts(css(".log .change"))
    == ["Ruth Delgado: 74 → 47", "Maya Okafor: 342 → 289", "Tom Lindqvist: 289 → 342"]
  expect tab.texts(css(".log .finding")) == [
    "Reversed digits",
    "Swapped candidates",
    "Possibly a batch counted twice",
    "Overrules the tally's 262 / 252 / 41 / 9",
  ]
  expect tab.texts(css(".log .reason"))[3..]
    == ["Read back by the judge.", "The tape was added twice."]
  expect tab.texts(css(".log .when"))[4].ends_with(" · KT")
  expect tab.texts(css(".closing dd")) == ["2,939", "2,985", "525", "124"]
  expect tab.texts(css(".unsettled")) == [
    "Unsettled: Cedar Flats; Depot Street; Lakeview; North Ridge; Quarry Road; Riverside; Union School",
  ]
}

test "a reopening and an amendment are added to the history, and nothing is taken out" {
  tab = open_tab("/?precinct=Fire+Station")
  reopen(tab, "Fire Station", "Second thoughts.")
  amend(tab, "signed tally", "Ballots cast", "608", "A page of the poll book was missed.")
  expect tab.texts(css(".history strong")) == [
    "Amended the ballots cast",
    "Reopened",
    "Settled on the signed tally",
    "Entered the signed tally",
    "Entered the phoned figures",
  ]

  tab.click("Correction log")
  expect tab.texts(css(".log .change"))
    == ["Ruth Delgado: 74 → 47", "Ruth Delgado: 47 → 74", "Ballots cast: 580 → 608"]
  expect tab.texts(css(".log .reason"))[3..]
    == ["Second thoughts.", "A page of the poll book was missed."]
  tab.click("Include the first entry of each call and tally")
  expect tab.texts(css(".log .change"))[..2] == ["Maya Okafor: 231", "Tom Lindqvist: 226"]
}

test "figures that replace withdrawn ones are in the correction log" {
  tab = open_tab("/?precinct=North+Ridge")
  withdraw(tab, "phoned figures", "This was another precinct's call.")
  for source in ["phoned figures", "signed tally"] {
    tab.click("Enter the {source}")
    type_votes(tab, "Votes", [200, 90, 8, 7])
    tab.click("Save")
  }

  tab.click("Correction log")
  expect tab.texts(css(".log .summary"))[3..]
    == ["Amended the phoned figures", "Entered the phoned figures"]
  expect tab.texts(css(".log .change")).filter(line => line.starts_with("Maya"))
    == ["Maya Okafor: 133 → withdrawn", "Maya Okafor: 200"]
}

test "a late call that displaces a tally is printed, and needs no reason" {
  tab = open_election("Ann\nBo\nCy", "Mill")
  enter(tab, "Mill", "signed tally", [20, 19, 5], cast: "45")
  enter(tab, "Mill", "phoned figures", [2, 19, 5])
  expect totals_shown(tab) == ["19", "5", "2"]
  expect printed(tab) == ["Entered the phoned figures", "Ann: 20 → 2"]
  expect tab.texts(css(".closing dd")) == ["2", "19", "5"]
}

test "a late call that matches the tally is an ordinary first entry" {
  tab = open_election("Ann\nBo\nCy", "Mill")
  enter(tab, "Mill", "signed tally", [20, 19, 5], cast: "45")
  enter(tab, "Mill", "phoned figures", [20, 19, 5])
  expect printed(tab).is_empty() and tab.is_visible("Nothing has been settled or amended yet.")
  tab.click("Include the first entry of each call and tally")
  expect tab.texts(css(".log .change"))[4..] == ["Ann: 20", "Bo: 19", "Cy: 5"]
}

test "a first call or tally is printed if it takes the place of withdrawn figures" {
  (first, second) = each(("phoned figures", "signed tally"), ("signed tally", "phoned figures"))
  tab = open_election("Ann\nBo\nCy", "Mill")
  enter(tab, "Mill", first, [2, 19, 5])
  withdraw(tab, first)
  enter(tab, "Mill", second, [20, 19, 5])
  expect printed(tab)[4..] == ["Entered the {second}", "Ann: 20", "Bo: 19", "Cy: 5"]
}

test "withdrawing a call prints how the count falls back to the tally" {
  tab = open_election("Ann\nBo\nCy", "Mill")
  enter(tab, "Mill", "phoned figures", [2, 19, 5])
  enter(tab, "Mill", "signed tally", [20, 19, 5])
  withdraw(tab, "phoned figures")
  expect printed(tab) == [
    "Amended the phoned figures",
    "Ann: 2 → withdrawn",
    "Bo: 19 → withdrawn",
    "Cy: 5 → withdrawn",
    "The tally now counts",
    "Ann: 2 → 20",
  ]
}

test "a late call that amends the ballots cast gives the count's change too" {
  tab = open_election("Ann\nBo\nCy", "Mill")
  enter(tab, "Mill", "signed tally", [20, 19, 5], cast: "45")
  enter(tab, "Mill", "phoned figures", [2, 19, 6], cast: "46", reason: "The judge read out 46.")
  expect printed(tab) == [
    "Entered the phoned figures, and amended the ballots cast",
    "Ann: 20 → 2",
    "Cy: 5 → 6",
    "Ballots cast: 45 → 46",
  ]
}

test "a withdrawn tally's replacement is printed, even if that tally came in as an amendment" {
  tab = open_election("Ann\nBo\nCy", "Mill")
  enter(tab, "Mill", "phoned figures", [20, 19, 5], cast: "45")
  enter(tab, "Mill", "signed tally", [7, 8, 9], cast: "46", reason: "The sheet says 46.")
  withdraw(tab, "signed tally")
  enter(tab, "Mill", "signed tally", [20, 19, 5])
  expect printed(tab)[9..]
    == ["Ballots cast: 46 → withdrawn", "Entered the signed tally", "Ann: 20", "Bo: 19", "Cy: 5"]
}

const first_tally: List<Text> = [
  "Entered the signed tally, and amended the ballots cast",
  "Ann: 310",
  "Bo: 250",
  "Ballots cast: 570 → 575",
]

test "a first tally is only entered, by form or by import" {
  tab = open_with_north_call()
  if each(false, true) {
    paste_rows(tab, "Precinct,Ballots cast,Ann,Bo\nNorth,575,310,250")
    tab.type("Reason for the change", "Poll book recounted")
    tab.click("Enter 1 row")
  } else {
    enter(tab, "North", "signed tally", [310, 250], cast: "575", reason: "Poll book recounted")
  }

  expect tab.texts(css(".history strong"))[0] == first_tally[0]
  expect printed(tab) == first_tally
  expect tab.texts(css(".log .reason")) == ["Poll book recounted"]
}

test "an entry in an earlier backup is worded the same way" {
  tab = open_backup(earlier_backup)
  expect printed(tab)[..4] == first_tally
  expect tab.texts(css(".log .reason"))[0] == "Poll book recounted"
  expect tab.texts(css(".log .when"))[0] == "Mar 1, 2027, 9:00 AM · JM"
}

test "a first call is only entered, and a tally that's already in is amended" {
  tab = open_election()
  enter(tab, "South", "signed tally", [20, 19], cast: "45")
  enter(tab, "South", "phoned figures", [2, 19], cast: "46", reason: "Poll book recounted")
  tab.click("Amend the signed tally")
  tab.type("Votes: Ann", "21")
  tab.type("Ballots cast", "47")
  save_with_reason(tab, "Poll book recounted")
  expect printed(tab) == [
    "Entered the phoned figures, and amended the ballots cast",
    "Ann: 20 → 2",
    "Ballots cast: 45 → 46",
    "Amended the signed tally",
    "Ann: 20 → 21",
    "Ballots cast: 46 → 47",
  ]
}
