// The table of the figures that are counted for each precinct.
import test_tabs { css, open_tab }
import ./steps { add_contest, add_precinct, settle, start_contest, type_votes }

with test_tabs

test "the county's table lists the chosen figures, labels the unsettled, and adds up" {
  tab = open_tab("/")
  settle(tab, "Millbrook", "Tally figures")
  tab.click("County totals")

  expect tab.is_visible("These totals are provisional, with 8 of 12 precincts unsettled.")
  expect tab.texts(css("tbody tr:not(.sum) > :nth-child(4)"))
    == ["231", "412", "276", "267", "198", "305", "289", "133", "221", "0", "420", "187"]
  expect tab.texts(css("tbody tr:not(.sum) > :nth-child(2)"))[4..9] == [
    "Settled",
    "Unsettled: differs",
    "Settled",
    "Unsettled: awaiting tally",
    "Unsettled: over ballots",
  ]
  expect tab.texts(css("tbody tr:not(.sum) > :nth-child(3)"))[5..7]
    == ["phoned figures", "signed tally"]
  expect tab.texts(css("tbody tr:not(.sum) > :nth-child(8)"))[..2] == ["544", "881"]
  expect tab.texts(css(".sum > :nth-child(2)")) == ["1,166", "1,773", "2,939"]
  expect tab.texts(css(".sum:last-child td"))[..4] == ["2,939", "2,985", "525", "124"]

  tab.click("Download CSV")
  expect tab.downloads()[0].text().ends_with(",2939,2985,525,124\r\n")

  tab.click("Riverside")
  expect tab.texts(css("#precinct-name")) == ["Riverside"]
}

test "each heading that offers to sort the county's table does, and the sums stay below" {
  (heading, first) = each(
    ("Precinct", "Union School"),
    ("Status", "Courthouse"),
    ("Counted from", "Courthouse"),
    ("Ballots cast", "Courthouse"),
  )
  tab = open_tab("/?screen=totals")
  expect tab.count(css("thead button")) == 4

  // The second click sorts downward.
  for _ in 0..2 { tab.click(css("thead button", text: heading)) }

  expect tab.texts(css("tbody a"))[0] == first and tab.count(css("tbody a")) == 12
  expect tab.texts(css("tbody tr:last-child td"))[..4] == ["2,992", "2,932", "525", "124"]
}

test "every kind of unsettled precinct is labeled as that" {
  tab = open_tab("/?screen=contest")
  for name in ["Airport", "Zoo"] { add_precinct(tab, name) }

  tab.visit("/?precinct=Airport")
  tab.click("Enter the signed tally")
  type_votes(tab, "Votes", [4, 3, 2, 1])
  tab.click("Save")
  tab.click("County totals")
  expect tab.texts(css("tbody .badge"))[4..] == [
    "Settled",
    "Unsettled: differs",
    "Unsettled: differs",
    "Unsettled: awaiting tally",
    "Unsettled: over ballots",
    "Unsettled: differs",
    "Unsettled: over ballots",
    "Unsettled: agrees",
    "Unsettled: not phoned",
    "Unsettled: no figures",
  ]
}

test "every precinct of a large county is in the table" {
  tab = open_tab("/")
  start_contest(tab, "Ann\nBo", List.filled_by(130, n => "Ward {n}").join("\n"))
  tab.click("County totals")
  expect tab.count(css("tbody a")) == 130
}

test "the county's table leads to the desk of its own contest, whatever that's called" {
  tab = open_tab("/")
  add_contest(tab, "Roads & Parks #2", "Yes\nNo")
  tab.click("County totals")
  tab.click("Lakeview")
  expect tab.texts(css("h1, #precinct-name")) == ["Roads & Parks #2", "Lakeview"]
}
