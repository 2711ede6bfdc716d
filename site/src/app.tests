import test_tabs { css, open_tab }
import ./page_tests/steps { add_contest }

with test_tabs

test "the first screen shows the sample's totals, and how far its lead could move" {
  tab = open_tab("/")
  expect tab.texts(css(".bars .who"))
    == ["Maya Okafor", "Tom Lindqvist", "Ruth Delgado", "Sam Whitlock"]
  expect tab.texts(css(".bars strong")) == ["2,992", "2,932", "525", "124"]
  expect tab.texts(css(".legend span")) == ["3 precincts settled", "9 unsettled"]
  expect tab.is_visible("Maya Okafor leads Tom Lindqvist by 60")
  expect tab.is_visible("The lead could change")

  // Four precincts could cost her 106, 36, 28 and 3, and one could add 45.
  expect tab.texts(css(".reach figcaption span"))
    == ["From Tom Lindqvist by 113", "to Maya Okafor by 105"]
}

test "the drawings are to scale" {
  tab = open_tab("/")

  // The line runs from -113 to 105, which is 218 votes.
  expect tab.attribute(css(".mark.tie"), "style") == "left: 51.8%;"
  expect tab.attribute(css(".mark.now"), "style") == "left: 79.3%;"
  expect tab.attribute(css(".behind"), "style") == "width: 51.8%;"
  expect tab.attribute(css(".ahead"), "style") == "width: 48.1%;"

  // The runner-up has 882 settled votes and 2,050 unsettled, against the leader's 2,992.
  expect tab.attribute(css(".bars li:nth-child(2) .firm"), "style") == "width: 29.4%;"
  expect tab.attribute(css(".bars li:nth-child(2) .loose"), "style") == "width: 68.5%;"
}

test "every screen fits a phone" {
  tab = open_tab("/")
  if each(false, true) {
    add_contest(tab, "Alder County Consolidated School District Bond Issue", "Yes\nNo")
  }

  tab.resize(360, 740)
  for screen in ["Overview", "County totals", "Correction log", "Contest", "Desk"] {
    tab.click(screen)
    expect not tab.overflows_horizontally(css("html"))
  }
}

test "the switch between contests doesn't cover the links beside it" {
  tab = open_tab("/")
  add_contest(tab, "Alder County Consolidated School District Bond Issue", "Yes\nNo")
  for width in [770, 960, 1152] {
    tab.resize(width, 740)
    expect not tab.bounding_box("Open contest").overlaps(tab.bounding_box("Contest"))
  }
}

test "clicking and typing at random never breaks the page" {
  set_time_limit(120s)
  tab = open_tab(each("/", "/?precinct=Riverside", "/?screen=contest"))
  tab.run_random_steps(60)
}
