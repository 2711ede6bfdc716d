import test_tabs { css, open_tab }

with test_tabs

test "the precincts are listed by what they could do to the lead" {
  tab = open_tab("/")
  expect tab.texts(css(".priority-decisive strong")) == ["Millbrook"]
  expect tab.texts(css(".priority-contributing strong"))
    == ["Cedar Flats", "Riverside", "Orchard Park"]
  expect tab.texts(css(".priority-minor strong")) == ["Quarry Road", "Lakeview"]
  expect tab.texts(css(".priority-ready strong")) == ["Depot Street", "Union School"]
  expect tab.texts(css(".priority-waiting strong")) == ["North Ridge"]
  expect tab.texts(css(".priority-done strong")) == ["Courthouse", "Fire Station", "Grange Hall"]
  expect tab.texts(css(".worklist .effect")).filter(text => text != "")
    == ["lead −106", "lead −36", "lead −28", "lead −3", "lead +45"]
  expect tab.texts(css(".worklist small"))[..6] == [
    "Swapped candidates",
    "Reversed digits",
    "Batch counted twice · Over ballots",
    "Batch counted twice · Over ballots",
    "Shifted rows",
    "Unexplained",
  ]
}

test "each precinct says what's at stake, and stays open after a reload" {
  tab = open_tab("/")
  expect tab.texts(css(".stakes"))
    == ["This precinct alone could turn the count from Maya Okafor by 60 to Tom Lindqvist by 46."]
  tab.click("Open Cedar Flats")
  expect tab.is_focused(css("#precinct-name"))
  expect tab.texts(css(".stakes"))
    == ["It could cut the lead to Maya Okafor by 24, and other precincts could take the rest."]
  tab.click("Open Quarry Road")
  tab.reload()
  expect tab.texts(css(".stakes")) == ["It could widen the lead to Maya Okafor by 105."]
}
