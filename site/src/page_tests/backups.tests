import test_tabs { css, open_tab }
import ./steps {
  add_precinct, open_file, problems, rename, sample_totals, settle, start_contest, totals_shown,
}

with test_tabs

test "changes to the lists of candidates and precincts are logged" {
  tab = open_tab("/?screen=contest")
  tab.type("Candidate 2", "maya okafor")
  tab.click("Rename Tom Lindqvist")
  expect problems(tab) == ["That name is already in the list."]
  rename(tab, 2, "Tom Lindqvist", "Tom Lindquist", reason: "Spelling")

  for name in ["Airport", "Zoo", " zoo "] { add_precinct(tab, name) }

  expect problems(tab) == ["That name is already in the list."]
  expect tab.count(css(".precincts button")) == 2
  tab.click("Remove Zoo")

  tab.click("Correction log")
  expect tab.texts(css(".log .summary"))[3..] == [
    "Renamed Tom Lindqvist to Tom Lindquist",
    "Added to the contest",
    "Added to the contest",
    "Removed from the contest",
  ]
  expect tab.is_visible("These totals are provisional, with 10 of 13 precincts unsettled.")
  expect tab.texts(css(".closing dd")) == sample_totals
}

test "one's own contest is replaced only after a yes" {
  tab = open_tab("/")
  start_contest(tab, "Ann\nBo", "Mill")
  tab.click("Contest")
  tab.click("Remove Mill")
  expect problems(tab) == ["A contest needs at least one precinct."]

  tab.click("Start the sample afresh")
  tab.click("Cancel")
  expect tab.texts(css("h1")) == ["Council"]
  start_contest(tab, "Cy\nDi", "Dam")
  tab.click("Replace it")
  expect tab.texts(css("#precinct-name")) == ["Dam"] and tab.count(css("dialog")) == 0

  tab.click("Contest")
  tab.click("Start the sample afresh")
  tab.click("Replace it")
  expect totals_shown(tab) == sample_totals
}

test "a backup carries the work to another browser, unless it breaks the rules" {
  tab = open_tab("/")
  settle(tab, "Millbrook", "Tally figures", "Read back.")
  tab.click("Contest")
  tab.click("Save a backup")
  saved = tab.downloads()[0].text()

  other = open_tab("/?screen=contest", browser: "laptop")
  for at, damaged in ["", saved.replace(":693", ":600"), saved.replace("Lakeview", "Millbrook")] {
    open_file(other, "{at}.json", damaged.bytes)
    expect problems(other) == ["That file isn't a backup from this page, or it has been damaged."]
  }

  open_file(other, "good.json", saved.bytes)
  expect totals_shown(other) == ["2,985", "2,939", "525", "124"]
  other.click("Correction log")
  expect other.texts(css(".log .reason")).last() == "Read back."

  // What was opened is real work, so it isn't replaced without a question.
  other.click("Contest")
  other.click("Start the sample afresh")
  expect other.is_visible("Replace it")
}

test "staff are told if what the browser saved can't be read" {
  tab = open_tab("/")
  tab.store(:unsent, "contest", "nonsense")
  tab.reload()
  expect problems(tab)[0].starts_with("The election saved in this browser can't be read")
}

test "renaming a candidate doesn't reword the entries that were made before it" {
  tab = open_tab("/?screen=contest")
  rename(tab, 3, "Ruth Delgado", "Ruth Ortiz", reason: "As on the ballot")
  rename(tab, 1, "Maya Okafor", "Maya Obi", reason: "As on the ballot")
  tab.click("Desk")
  settle(tab, "Millbrook", "Tally figures")

  tab.click("Open Fire Station")
  expect tab.texts(css(".history li > small"))[0] == "Ruth Delgado: 74 → 47"
  tab.click("Correction log")
  expect tab.texts(css(".log .change"))
    == ["Ruth Delgado: 74 → 47", "Maya Obi: 342 → 289", "Tom Lindqvist: 289 → 342"]
}
