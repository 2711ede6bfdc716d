// The Desk's list of precincts, and what it shows of each one's figures.
import test_tabs { css, open_tab }

with test_tabs

test "the precincts are listed by what they could do to the lead" {
  tab = open_tab("/")
  expect tab.texts(css(".priority-decisive strong")) == ["Millbrook"]
  expect tab.texts(css(".priority-contributing strong"))
    == ["Cedar Flats", "Riverside", "Orchard Park"]
  expect tab.texts(css(".priority-minor strong")) == ["Quarry Road", "Lakeview"]
  expect tab.texts(css(".priority-ready strong")) == ["Depot Street", "Union School"]
  expect tab.texts(css(".priority-waiting strong")) == ["North Ridge"]
  expect tab.texts(css(".priority-done strong")) == ["Courthouse", "Fire Station", "Grange Hall"]
  expect tab.texts(css(".worklist .effect")).filter(text => text != "")
    == ["lead −106", "lead −36", "lead −28", "lead −3", "lead +45"]
  expect tab.texts(css(".worklist small"))[..6] == [
    "Swapped candidates",
    "Reversed digits",
    "Batch counted twice · Over ballots",
    "Possibly a batch counted twice · Over ballots",
    "Shifted rows",
    "Unexplained",
  ]
}

test "each precinct says what's at stake, and stays open after a reload" {
  tab = open_tab("/")
  expect tab.texts(css(".stakes"))
    == ["This precinct alone could turn the count from Maya Okafor by 60 to Tom Lindqvist by 46."]
  tab.click("Open Cedar Flats")
  expect tab.is_focused(css("#precinct-name"))
  expect tab.texts(css(".stakes")) == [
    "It could cut Maya Okafor's lead over Tom Lindqvist to 24, and other precincts could take the rest.",
  ]
  tab.click("Open Quarry Road")
  tab.reload()
  expect tab.texts(css(".stakes"))
    == ["It could widen Maya Okafor's lead over Tom Lindqvist to 105."]
}

test "a swap is drawn as two lines that cross" {
  tab = open_tab("/")
  expect tab.texts(css(".paper-phoned dd")) == ["342", "289", "44", "12", "687"]
  expect tab.texts(css(".paper-tally dd")) == ["289", "342", "44", "12", "687"]
  expect tab.attribute(css(".threads :nth-child(1)"), "d") == "M0 5 C50 5 50 15 100 15"
  expect tab.attribute(css(".threads :nth-child(2)"), "d") == "M0 15 C50 15 50 5 100 5"
  expect tab.count(css(".thread-same")) == 2
  expect tab.texts(css(".checks .outcome")) == ["No sign", "Fits", "No sign", "No sign", "Within"]
  expect tab.is_visible("Maya Okafor and Tom Lindqvist have each other's figures.")
}

test "a shift is drawn from each phoned row to the tally's row above it" {
  tab = open_tab("/?precinct=Quarry+Road")
  expect tab.count(css(".thread-moved")) == 3 and tab.count(css(".threads path")) == 3
  expect tab.attribute(css(".threads :nth-child(1)"), "d") == "M0 15 C50 15 50 5 100 5"
  expect tab.texts(css(".check-fits .detail")) == [
    "The tally's figures from Maya Okafor to Ruth Delgado are one row lower in the phoned figures.",
  ]
}

test "each mismatch is explained, and reading about it changes no count" {
  tab = open_tab("/")
  tab.click("Open Cedar Flats")
  expect tab.texts(css(".paper mark")) == ["2", "6", "6", "2"]
  expect tab.texts(css(".check-fits .detail"))
    == ["Tom Lindqvist has 226 by phone and 262 on the tally."]

  tab.click("Open Riverside")
  expect tab.texts(css(".paper .over dd")) == ["864"]
  expect tab.texts(css(".checks .detail")) == [
    "The 110 extra in the phoned figures match the batch “Mail” in every row.",
    "761 ballots can hold up to 761 votes. That leaves 103 too many in the phoned figures.",
  ]

  tab.click("Open Orchard Park")
  expect tab.texts(css(".checks .detail")) == [
    "The 92 extra in the signed tally match the batch “Early voting” in every row. Or the call left those votes out.",
    "478 ballots can hold up to 478 votes. That leaves 86 too many in the signed tally.",
  ]

  tab.click("Open Lakeview")
  expect tab.texts(css(".check-unexplained .detail"))
    == ["Sam Whitlock has 15 by phone and 50 on the tally."]
  expect tab.texts(css(".bars strong")) == ["2,992", "2,932", "525", "124"]
}

test "a caller's precinct can be found by typing part of its name" {
  tab = open_tab("/")
  tab.type("Find a precinct", "ri")
  expect tab.texts(css(".worklist strong")) == ["Riverside", "North Ridge"]
  tab.type("Find a precinct", "zz")
  expect tab.is_visible("No precinct has that in its name.")
}
