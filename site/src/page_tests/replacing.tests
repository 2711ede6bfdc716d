// Opening another contest erases this one, so it takes a yes about the work that would go.
import test_tabs { BrowserTab, open_tab }
import ./steps { add_precinct, open_file, settle, start_contest, totals_shown }

with test_tabs

test "work on the invented contest isn't erased without a question" {
  tab = open_tab("/")
  settle(tab, "Millbrook", "Tally figures")
  start_contest(tab, "Ann\nBo", "Mill")
  expect totals_shown(open_tab("/")) == ["2,985", "2,939", "525", "124"]
  expect tab.is_visible("Replace it")
}

test "a yes about one contest doesn't erase another that has taken its place" {
  slow = open_tab("/")
  start_contest(slow, "Ann\nBo", "Mill")
  slow.click("Contest")
  slow.click("Start the sample afresh")

  quick = open_tab("/?screen=contest")
  start_contest(quick, "Cy\nDi", "Dam")
  quick.click("Replace it")
  slow.click("Replace it")
  expect quick.is_visible("Open Dam")
  expect slow.is_visible("Another tab has changed the election, so it wasn't replaced.")
}

type Way = new_contest | sample | backup

fn ask_to_replace(tab: BrowserTab, way: Way) {
  match way {
    :new_contest => start_contest(tab, "Ann\nBo", "Mill")
    :sample => tab.click("Start the sample afresh")
    :backup => open_file(tab, "old.json", tab.downloads()[0].text().bytes)
  }
}

test "however a contest is replaced, only work that was there at the question is erased" {
  set_time_limit(120s)
  way = Way.all[each(0..Way.all.size)]
  is_changed_meanwhile = each(false, true)
  (tab, other) = (open_tab("/?screen=contest"), open_tab("/?screen=contest"))
  tab.click("Save a backup")
  add_precinct(other, "Airport")
  ask_to_replace(tab, way)
  expect other.is_visible("Remove Airport")

  if is_changed_meanwhile { add_precinct(other, "Zoo") }
  tab.click("Replace it")
  expect other.is_visible("Remove Airport") == is_changed_meanwhile
  expect other.is_visible("Remove Zoo") == is_changed_meanwhile
}
