import test_tabs { css, open_tab }
import ./steps { amend, reopen, settle, type_votes, withdraw }

with test_tabs

test "the log gives each correction's change, findings, reason and clerk" {
  tab = open_tab("/")
  tab.type("Your initials", "KT")
  settle(tab, "Millbrook", "Tally figures", "Read back by the judge.")
  settle(tab, "Orchard Park", "Phoned figures", "The tape was added twice.")
  tab.click("Correction log")

  expect tab.texts(css(".log strong"))
    == ["Courthouse", "Grange Hall", "Fire Station", "Millbrook", "Orchard Park"]
  expect tab.texts(css(".log .summary"))[3..]
    == ["Settled on the signed tally", "Settled on the phoned figures"]
  expect tab.texts(css(".log .change"))
    == ["Ruth Delgado: 74 → 47", "Maya Okafor: 342 → 289", "Tom Lindqvist: 289 → 342"]
  expect tab.texts(css(".log .finding")) == [
    "Reversed digits",
    "Swapped candidates",
    "Possibly a batch counted twice",
    "Overrules the tally's 262 / 252 / 41 / 9",
  ]
  expect tab.texts(css(".log .reason"))[3..]
    == ["Read back by the judge.", "The tape was added twice."]
  expect tab.texts(css(".log .when"))[4].ends_with(" · KT")
  expect tab.texts(css(".closing dd")) == ["2,939", "2,985", "525", "124"]
  expect tab.texts(css(".unsettled")) == [
    "Unsettled: Cedar Flats; Depot Street; Lakeview; North Ridge; Quarry Road; Riverside; Union School",
  ]
}

test "a reopening and an amendment are added to the history, and nothing is taken out" {
  tab = open_tab("/?precinct=Fire+Station")
  reopen(tab, "Fire Station", "Second thoughts.")
  amend(tab, "signed tally", "Ballots cast", "608", "A page of the poll book was missed.")
  expect tab.texts(css(".history strong")) == [
    "Amended the ballots cast",
    "Reopened",
    "Settled on the signed tally",
    "Entered the signed tally",
    "Entered the phoned figures",
  ]

  tab.click("Correction log")
  expect tab.texts(css(".log .change"))
    == ["Ruth Delgado: 74 → 47", "Ruth Delgado: 47 → 74", "Ballots cast: 580 → 608"]
  expect tab.texts(css(".log .reason"))[3..]
    == ["Second thoughts.", "A page of the poll book was missed."]
  tab.click("Include the first entry of each call and tally")
  expect tab.texts(css(".log .change"))[..2] == ["Maya Okafor: 231", "Tom Lindqvist: 226"]
}

test "figures that replace withdrawn ones are in the correction log" {
  tab = open_tab("/?precinct=North+Ridge")
  withdraw(tab, "phoned figures", "This was another precinct's call.")
  for source in ["phoned figures", "signed tally"] {
    tab.click("Enter the {source}")
    type_votes(tab, "Votes", [200, 90, 8, 7])
    tab.click("Save")
  }

  tab.click("Correction log")
  expect tab.texts(css(".log .summary"))[3..]
    == ["Amended the phoned figures", "Entered the phoned figures"]
  expect tab.texts(css(".log .change")).filter(line => line.starts_with("Maya"))
    == ["Maya Okafor: 133 → withdrawn", "Maya Okafor: 200"]
}
