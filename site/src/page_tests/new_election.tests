// Starting an election of one's own. That erases the one before, so it takes a yes about the work
// that would go.
import test_tabs { BrowserTab, css, open_tab }
import ./steps {
  add_precinct, enter, open_file, problems, sample_totals, settle, start_contest, totals_shown,
}

with test_tabs

fn verdict_shown(tab: BrowserTab) -> Text { tab.texts(css(".verdict :is(.badge, h2)")).join(": ") }

test "a whole night, from the first call to the last settlement" {
  tab = open_tab("/")
  start_contest(tab, " Ann\n\nBo \n", "Mill\nDam & Weir #2")
  expect verdict_shown(tab) == "No figures yet: Waiting for the first call"
  tab.click("Correction log")
  expect tab.is_visible("Nothing has been settled or amended yet.")
  tab.click("County totals")
  expect tab.texts(css("tbody .badge")) == ["Unsettled: no figures", "Unsettled: no figures"]
  tab.click("Dam & Weir #2")
  expect tab.texts(css("#precinct-name")) == ["Dam & Weir #2"]

  enter(tab, "Mill", "phoned figures", [54, 40], cast: "100")
  enter(tab, "Dam & Weir #2", "phoned figures", [20, 25], cast: "50")
  expect verdict_shown(tab) == "Figures still to come: Ann leads Bo by 9"
  enter(tab, "Mill", "signed tally", [45, 40])
  expect verdict_shown(tab) == "The lead could change: Ann leads Bo by 9"
  enter(tab, "Dam & Weir #2", "signed tally", [20, 25])
  settle(tab, "Mill", "Tally figures")
  expect verdict_shown(tab) == "Tied: Ann and Bo are tied"
  settle(tab, "Dam & Weir #2", "Tally figures")
  expect verdict_shown(tab) == "All precincts settled: Ann and Bo are tied"
  tab.click("Correction log")
  expect tab.is_visible("Every precinct is settled.")
}

test "with two seats, a ballot holds two votes and the lead is for the second seat" {
  tab = open_tab("/")
  start_contest(tab, "Ann\nBo\nCy", "Mill", seats: 2)
  enter(tab, "Mill", "signed tally", [90, 40, 70])
  expect totals_shown(tab) == ["90", "70", "40"]
  expect verdict_shown(tab) == "Figures still to come: Cy leads Bo by 30 for a seat"
  expect tab.is_visible("A precinct can't be settled until its ballots cast are entered.")
  enter(tab, "Mill", "phoned figures", [70, 40, 90], cast: "100")
  expect tab.is_visible("100 ballots can hold up to 200 votes, and 100 for any one candidate.")
  expect verdict_shown(tab) == "The lead holds: Ann leads Bo by 30 for a seat"
  settle(tab, "Mill", "Tally figures")
  expect verdict_shown(tab) == "All precincts settled: Cy leads Bo by 30 for a seat"
}

test "a contest that makes no sense is refused" {
  (candidates, precincts, seats, message) = each(
    ("Ann", "Mill", 1, "List at least two candidates."),
    ("Ann\nBo", " ", 1, "List at least one precinct."),
    ("Ann\nBo", "Mill\nMILL", 1, "“MILL” is listed twice."),
    ("Ann\nBo", "Mill", 2, "There has to be at least one seat, and fewer seats than candidates."),
  )
  tab = open_tab("/")
  start_contest(tab, candidates, precincts, seats)
  expect problems(tab) == [message]
}

test "a form that's open in another tab goes when the contest is replaced" {
  (first, second) = (open_tab("/"), open_tab("/"))
  first.click("Amend the signed tally")
  expect first.is_visible("Save")
  start_contest(second, "Ann\nBo\nCy\nDi\nEd", "Millbrook")
  expect not first.is_visible("Save") and first.is_visible("Unsettled: no figures")
}

test "one's own contest is replaced only after a yes" {
  tab = open_tab("/")
  start_contest(tab, "Ann\nBo", "Mill")
  tab.click("Contest")
  tab.click("Remove Mill")
  expect problems(tab) == ["A contest needs at least one precinct."]

  tab.click("Start the sample afresh")
  tab.click("Cancel")
  expect tab.texts(css("h1")) == ["Council"]
  start_contest(tab, "Cy\nDi", "Dam")
  tab.click("Replace it")
  expect tab.texts(css("#precinct-name")) == ["Dam"] and tab.count(css("dialog")) == 0

  tab.click("Contest")
  tab.click("Start the sample afresh")
  tab.click("Replace it")
  expect totals_shown(tab) == sample_totals
}

test "work on the invented contest isn't erased without a question" {
  tab = open_tab("/")
  settle(tab, "Millbrook", "Tally figures")
  start_contest(tab, "Ann\nBo", "Mill")
  expect totals_shown(open_tab("/")) == ["2,985", "2,939", "525", "124"]
  expect tab.is_visible("Replace it")
}

test "a yes about one contest doesn't erase another that has taken its place" {
  slow = open_tab("/")
  start_contest(slow, "Ann\nBo", "Mill")
  slow.click("Contest")
  slow.click("Start the sample afresh")

  quick = open_tab("/?screen=contest")
  start_contest(quick, "Cy\nDi", "Dam")
  quick.click("Replace it")
  slow.click("Replace it")
  expect quick.is_visible("Open Dam")
  expect slow.is_visible("Another tab has changed the election, so it wasn't replaced.")
}

type Way = new_contest | sample | backup

fn ask_to_replace(tab: BrowserTab, way: Way) {
  match way {
    :new_contest => start_contest(tab, "Ann\nBo", "Mill")
    :sample => tab.click("Start the sample afresh")
    :backup => open_file(tab, "old.json", tab.downloads()[0].text().bytes)
  }
}

test "however a contest is replaced, only work that was there at the question is erased" {
  set_time_limit(120s)
  way = Way.all[each(0..Way.all.size)]
  is_changed_meanwhile = each(false, true)
  (tab, other) = (open_tab("/?screen=contest"), open_tab("/?screen=contest"))
  tab.click("Save a backup")
  add_precinct(other, "Airport")
  ask_to_replace(tab, way)
  expect other.is_visible("Remove Airport")

  if is_changed_meanwhile { add_precinct(other, "Zoo") }
  tab.click("Replace it")
  expect other.is_visible("Remove Airport") == is_changed_meanwhile
  expect other.is_visible("Remove Zoo") == is_changed_meanwhile
}
