// Adding, removing and switching contests, and adding and removing their precincts.
import test_tabs { BrowserTab, css, open_tab }
import ./steps {
  add_contest, add_precinct, open_with_north_call, problems, rename, sample_totals, start_contest,
  switch_to, totals_shown, type_votes,
}

with test_tabs

// North calls while there's only Sheriff, and then Council and Levy are added.
fn open_three() -> BrowserTab {
  tab = open_with_north_call()
  add_contest(tab, "Council", "Cy\nDi\nEd", precincts: "North", seats: 2)
  add_contest(tab, "Levy", "Yes\nNo")
  tab
}

fn titles(tab: BrowserTab) -> List<Text> { tab.texts(css(".contests li > div")) }

test "adding a contest keeps the others, and shares their ballots cast" {
  tab = open_three()
  tab.click("County totals")
  for (title, cast) in [("Levy", "570 –"), ("Council", "570"), ("Sheriff", "570 –")] {
    switch_to(tab, title)
    expect tab.texts(css("tbody tr:not(.sum) > :last-child")).join(" ") == cast
  }

  tab.click("Desk")
  expect totals_shown(tab) == ["310", "250"]
  add_contest(tab, " sheriff", "Flo\nGus")
  expect problems(tab) == ["Another contest already has that name."]
}

test "a contest is removed after a yes, unless it has had votes" {
  tab = open_three()
  tab.click("Remove the contest Sheriff")
  expect problems(tab) == ["That contest has had votes, so it can't be removed."]
  tab.click("Remove the contest Levy")
  tab.click("Cancel")
  expect titles(tab) == ["Sheriff", "Council", "Levy"]
  tab.click("Remove the contest Levy")
  tab.click("Remove it")
  expect titles(tab) == ["Sheriff", "Council"] and tab.texts(css("h1")) == ["Sheriff"]
}

test "the only contest can't be removed" {
  tab = open_tab("/")
  start_contest(tab, "Ann\nBo", "Mill")
  tab.click("Contest")
  tab.click("Remove the contest Council")
  expect problems(tab) == ["An election needs at least one contest."]
}

test "a yes doesn't remove a contest that another tab has given votes, or has replaced" {
  is_replaced = each(false, true)
  slow = open_tab("/")
  start_contest(slow, "Ann\nBo", "Mill")
  add_contest(slow, "Levy", "Yes\nNo", precincts: "Dam")
  slow.click("Remove the contest Council")

  quick = open_tab("/")
  if is_replaced {
    quick.click("Contest")
    start_contest(quick, "Cy\nDi", "Ford")
    quick.click("Replace it")
    add_contest(quick, "Levy", "Yes\nNo")
  } else {
    quick.click("Enter the phoned figures")
    type_votes(quick, "Council", [3, 2], names: ["Ann", "Bo"])
    quick.click("Save")
  }

  slow.click("Remove it")
  expect titles(slow) == ["Council", "Levy"]
}

test "every screen switches contests, in its own tab alone, and the choice lasts" {
  set_time_limit(120s)
  tab = open_three()
  other = open_tab("/?contest=Levy")
  for screen in ["Overview", "Desk", "County totals", "Correction log", "Contest"] {
    tab.click(screen)
    expect tab.title() == "{screen} · Levy"
    switch_to(tab, "Council")
    tab.reload()
    expect tab.title() == "{screen} · Council" and other.title() == "Desk · Levy"
    switch_to(tab, "Levy")
  }
}

test "a tab whose contest was removed doesn't switch when that title is used again" {
  tab = open_three()
  other = open_tab("/?contest=Levy")
  tab.click("Remove the contest Levy")
  tab.click("Remove it")
  add_contest(tab, "Levy", "For\nAgainst")
  expect other.texts(css("h1")) == ["Sheriff"]
}

test "changes to the lists of candidates and precincts are logged" {
  tab = open_tab("/?screen=contest")
  tab.type("Candidate 2", "maya okafor")
  tab.click("Rename Tom Lindqvist")
  expect problems(tab) == ["That name is already in the list."]
  rename(tab, 2, "Tom Lindqvist", "Tom Lindquist", reason: "Spelling")

  for name in ["Airport", "Zoo", " zoo "] { add_precinct(tab, name) }

  expect problems(tab) == ["That name is already in the list."]
  expect tab.count(css(".precincts button")) == 2
  tab.click("Remove Zoo")

  tab.click("Correction log")
  expect tab.texts(css(".log .summary"))[3..] == [
    "Renamed Tom Lindqvist to Tom Lindquist",
    "Added to the contest",
    "Added to the contest",
    "Removed from the contest",
  ]
  expect tab.is_visible("These totals are provisional, with 10 of 13 precincts unsettled.")
  expect tab.texts(css(".closing dd")) == sample_totals
}
