import test_tabs { css, open_tab }
import ./steps { settle }

with test_tabs

test "the county's table lists the chosen figures, labels the unsettled, and adds up" {
  tab = open_tab("/")
  settle(tab, "Millbrook", "Tally figures")
  tab.click("County totals")

  expect tab.is_visible("These totals are provisional, with 8 of 12 precincts unsettled.")
  expect tab.texts(css("tbody tr:not(.sum) > :nth-child(4)"))
    == ["231", "412", "276", "267", "198", "305", "289", "133", "221", "0", "420", "187"]
  expect tab.texts(css("tbody tr:not(.sum) > :nth-child(2)"))[4..9] == [
    "Settled",
    "Unsettled: differs",
    "Settled",
    "Unsettled: awaiting tally",
    "Unsettled: over ballots",
  ]
  expect tab.texts(css("tbody tr:not(.sum) > :nth-child(3)"))[5..7]
    == ["phoned figures", "signed tally"]
  expect tab.texts(css("tbody tr:not(.sum) > :nth-child(8)"))[..2] == ["544", "881"]
  expect tab.texts(css(".sum > :nth-child(2)")) == ["1,166", "1,773", "2,939"]
  expect tab.texts(css(".sum:last-child td"))[..4] == ["2,939", "2,985", "525", "124"]

  tab.click("Riverside")
  expect tab.texts(css("#precinct-name")) == ["Riverside"]
}
