// The screen that puts the contests and the precincts in order, across the election.
import test_tabs { css }
import ./three_contest_steps { open_tallied }

with test_tabs

test "the overview has the contest in doubt first, and each precinct once" {
  tab = open_tallied()
  tab.click("Overview")
  expect tab.texts(css("tbody tr > *")).chunks(4).map(cells => cells.join(" | ")) == [
    "Council | The lead could change | Di leads Ed by 30 for a seat | 1",
    "Sheriff | The lead holds | Ann leads Bo by 61 | 2",
    "Levy | The lead holds | Yes leads No by 40 | 2",
  ]
  expect tab.texts(css(".group :is(h2, strong, a)")) == [
    "Could alter the lead alone",
    "North",
    "Council",
    "Nothing in dispute",
    "South",
    "Sheriff",
    "Levy",
  ]

  tab.click("South in Levy")
  expect tab.texts(css("h1, #precinct-name")) == ["Levy", "South"]
  tab.back()
  tab.click("North in Council")
  expect tab.texts(css(".check-fits strong")) == ["Reversed digits"]
}
