// Opening another contest erases this one, so it takes a yes about the work that would go.
import test_tabs { open_tab }
import ./steps { settle, start_contest, totals_shown }

with test_tabs

test "work on the invented contest isn't erased without a question" {
  tab = open_tab("/")
  settle(tab, "Millbrook", "Tally figures")
  start_contest(tab, "Ann\nBo", "Mill")
  expect totals_shown(open_tab("/")) == ["2,985", "2,939", "525", "124"]
  expect tab.is_visible("Replace it")
}

test "a yes about one contest doesn't erase another that has taken its place" {
  slow = open_tab("/")
  start_contest(slow, "Ann\nBo", "Mill")
  slow.click("Contest")
  slow.click("Start the sample afresh")

  quick = open_tab("/?screen=contest")
  start_contest(quick, "Cy\nDi", "Dam")
  quick.click("Replace it")
  slow.click("Replace it")
  expect quick.is_visible("Open Dam")
  expect slow.is_visible("Another tab has changed the contest, so it wasn't replaced.")
}
