// What becomes of one tab's work when another has a form open on the same precinct.
import test_tabs { BrowserTab, open_tab }
import ./steps { problems, totals_shown }

with test_tabs

fn save(tab: BrowserTab) {
  tab.type("Reason for the change", "Misread.")
  tab.click("Save")
}

test "a form that was left open doesn't put back a figure that another tab has mended" {
  (slow, quick) = (open_tab("/?precinct=Cedar+Flats"), open_tab("/?precinct=Cedar+Flats"))
  slow.click("Amend the phoned figures")
  quick.click("Amend the phoned figures")
  quick.type("Votes: Tom Lindqvist", "262")
  save(quick)

  slow.type("Votes: Sam Whitlock", "8")
  save(slow)
  expect totals_shown(quick) == ["2,992", "2,968", "525", "124"]
  expect problems(slow) == [
    "Another tab has changed these figures since this form was opened. Cancel, and open it again.",
  ]
}
