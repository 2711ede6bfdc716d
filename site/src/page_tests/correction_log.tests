import test_tabs { css, open_tab }
import ./steps {
  add_precinct, amend, reopen, save_with_reason, settle, start_contest, type_votes, withdraw,
}

with test_tabs

test "the county's table lists the chosen figures, labels the unsettled, and adds up" {
  tab = open_tab("/")
  settle(tab, "Millbrook", "Tally figures")
  tab.click("County totals")

  expect tab.is_visible("These totals are provisional, with 8 of 12 precincts unsettled.")
  expect tab.texts(css("tbody tr:not(.sum) > :nth-child(4)"))
    == ["231", "412", "276", "267", "198", "305", "289", "133", "221", "0", "420", "187"]
  expect tab.texts(css("tbody tr:not(.sum) > :nth-child(2)"))[4..9] == [
    "Settled",
    "Unsettled: differs",
    "Settled",
    "Unsettled: awaiting tally",
    "Unsettled: over ballots",
  ]
  expect tab.texts(css("tbody tr:not(.sum) > :nth-child(3)"))[5..7]
    == ["phoned figures", "signed tally"]
  expect tab.texts(css("tbody tr:not(.sum) > :nth-child(8)"))[..2] == ["544", "881"]
  expect tab.texts(css(".sum > :nth-child(2)")) == ["1,166", "1,773", "2,939"]
  expect tab.texts(css(".sum:last-child td"))[..4] == ["2,939", "2,985", "525", "124"]

  tab.click("Download CSV")
  expect tab.downloads()[0].text().ends_with(",2939,2985,525,124\r\n")

  tab.click("Riverside")
  expect tab.texts(css("#precinct-name")) == ["Riverside"]
}

test "each heading that offers to sort the county's table does, and the sums stay below" {
  (heading, first) = each(
    ("Precinct", "Union School"),
    ("Status", "Courthouse"),
    ("Counted from", "Courthouse"),
    ("Ballots cast", "Courthouse"),
  )
  tab = open_tab("/?screen=totals")
  expect tab.count(css("thead button")) == 4

  // The second click sorts downward.
  for _ in 0..2 { tab.click(css("thead button", text: heading)) }

  expect tab.texts(css("tbody a"))[0] == first and tab.count(css("tbody a")) == 12
  expect tab.texts(css("tbody tr:last-child td"))[..4] == ["2,992", "2,932", "525", "124"]
}

test "every kind of unsettled precinct is labeled as that" {
  tab = open_tab("/?screen=contest")
  for name in ["Airport", "Zoo"] { add_precinct(tab, name) }

  tab.visit("/?precinct=Airport")
  tab.click("Enter the signed tally")
  type_votes(tab, "Votes", [4, 3, 2, 1])
  tab.click("Save")
  tab.click("County totals")
  expect tab.texts(css("tbody .badge"))[4..] == [
    "Settled",
    "Unsettled: differs",
    "Unsettled: differs",
    "Unsettled: awaiting tally",
    "Unsettled: over ballots",
    "Unsettled: differs",
    "Unsettled: over ballots",
    "Unsettled: agrees",
    "Unsettled: not phoned",
    "Unsettled: no figures",
  ]
}

test "the log gives each correction's change, findings, reason and clerk" {
  tab = open_tab("/")
  tab.type("Your initials", "KT")
  settle(tab, "Millbrook", "Tally figures", "Read back by the judge.")
  settle(tab, "Orchard Park", "Phoned figures", "The tape was added twice.")
  tab.click("Correction log")

  expect tab.texts(css(".log strong"))
    == ["Courthouse", "Grange Hall", "Fire Station", "Millbrook", "Orchard Park"]
  expect tab.texts(css(".log .summary"))[3..]
    == ["Settled on the signed tally", "Settled on the phoned figures"]
  expect tab.texts(css(".log .change"))
    == ["Ruth Delgado: 74 → 47", "Maya Okafor: 342 → 289", "Tom Lindqvist: 289 → 342"]
  expect tab.texts(css(".log .finding")) == [
    "Reversed digits",
    "Swapped candidates",
    "Possibly a batch counted twice",
    "Overrules the tally's 262 / 252 / 41 / 9",
  ]
  expect tab.texts(css(".log .reason"))[3..]
    == ["Read back by the judge.", "The tape was added twice."]
  expect tab.texts(css(".log .when"))[4].ends_with(" · KT")
  expect tab.texts(css(".closing dd")) == ["2,939", "2,985", "525", "124"]
  expect tab.texts(css(".unsettled")) == [
    "Unsettled: Cedar Flats; Depot Street; Lakeview; North Ridge; Quarry Road; Riverside; Union School",
  ]
}

test "a reopening and an amendment are added to the history, and nothing is taken out" {
  tab = open_tab("/?precinct=Fire+Station")
  reopen(tab, "Fire Station", "Second thoughts.")
  amend(tab, "signed tally", "Ballots cast", "608", "A page of the poll book was missed.")
  expect tab.texts(css(".history strong")) == [
    "Amended the ballots cast",
    "Reopened",
    "Settled on the signed tally",
    "Entered the signed tally",
    "Entered the phoned figures",
  ]

  tab.click("Correction log")
  expect tab.texts(css(".log .change"))
    == ["Ruth Delgado: 74 → 47", "Ruth Delgado: 47 → 74", "Ballots cast: 580 → 608"]
  expect tab.texts(css(".log .reason"))[3..]
    == ["Second thoughts.", "A page of the poll book was missed."]
  tab.click("Include the first entry of each call and tally")
  expect tab.texts(css(".log .change"))[..2] == ["Maya Okafor: 231", "Tom Lindqvist: 226"]
}

test "figures that replace withdrawn ones are in the correction log" {
  tab = open_tab("/?precinct=North+Ridge")
  withdraw(tab, "phoned figures", "This was another precinct's call.")
  for source in ["phoned figures", "signed tally"] {
    tab.click("Enter the {source}")
    type_votes(tab, "Votes", [200, 90, 8, 7])
    tab.click("Save")
  }

  tab.click("Correction log")
  expect tab.texts(css(".log .summary"))[3..]
    == ["Amended the phoned figures", "Entered the phoned figures"]
  expect tab.texts(css(".log .change")).filter(line => line.starts_with("Maya"))
    == ["Maya Okafor: 133 → withdrawn", "Maya Okafor: 200"]
}

test "the printouts keep their totals and signatures, and lose the controls" {
  tab = open_tab("/?screen=log")

  // This is about the width of a sheet of paper, less its margins.
  tab.resize(700, 950)
  expect tab.is_visible("Print")
  tab.set_printing(true)
  expect tab.is_visible("Ruth Delgado: 74 → 47") and tab.is_visible("Checked by")
  expect not tab.is_visible("Print") and not tab.is_visible("Desk")

  tab.set_printing(false)
  tab.click("County totals")
  tab.set_printing(true)
  expect tab.is_visible("County total") and not tab.overflows_horizontally(css("html"))
}

test "ten candidates fit across a printed sheet" {
  tab = open_tab("/")
  tab.resize(700, 950)
  start_contest(tab, List.filled_by(10, n => "Candidate {n}").join("\n"), "Mill")
  tab.click("County totals")
  tab.set_printing(true)
  expect not tab.overflows_horizontally(css("html"))
}

test "a subtotal's long name doesn't push the printed log off the sheet" {
  tab = open_tab("/?precinct=Riverside")
  tab.resize(700, 950)
  tab.click("Amend the signed tally")
  tab.type(
    "Name of batch 1",
    "Early voting at the courthouse annex, including the curbside ballots",
  )
  save_with_reason(tab, "As on the sheet.")
  tab.click("Correction log")
  tab.set_printing(true)
  expect tab.is_visible("Maya Okafor: 78, unchanged")
    and not tab.overflows_horizontally(css("html"))
}
