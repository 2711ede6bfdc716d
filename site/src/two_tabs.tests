// What becomes of one tab's work when another has a form open on the same precinct.
import test_tabs { BrowserTab, open_tab }
import ./steps { problems, totals_shown }

with test_tabs

const out_of_date =
  "Another tab has changed these figures since this form was opened. Cancel, and open it again."

fn save(tab: BrowserTab) {
  tab.type("Reason for the change", "Misread.")
  tab.click("Save")
}

test "a form that was left open doesn't put back a figure that another tab has mended" {
  (slow, quick) = (open_tab("/?precinct=Cedar+Flats"), open_tab("/?precinct=Cedar+Flats"))
  slow.click("Amend the phoned figures")
  quick.click("Amend the phoned figures")
  quick.type("Votes: Tom Lindqvist", "262")
  save(quick)

  slow.type("Votes: Sam Whitlock", "8")
  save(slow)
  expect totals_shown(quick) == ["2,992", "2,968", "525", "124"]
  expect problems(slow) == [out_of_date]
}

test "a form is refused just when it would replace something that it hasn't seen" {
  set_time_limit(120s)
  (source, field, clashes) = each(
    ("signed tally", "Votes: Tom Lindqvist", true),
    ("signed tally", "Batch 2: Tom Lindqvist", true),
    ("phoned figures", "Ballots cast", true),
    ("phoned figures", "Votes: Tom Lindqvist", false),
  )
  withdraws = each(false, true)
  (slow, quick) = (open_tab("/?precinct=Riverside"), open_tab("/?precinct=Riverside"))
  slow.click("Amend the signed tally")
  quick.click("Amend the {source}")
  quick.type(field, "999")
  save(quick)

  slow.type("Votes: Sam Whitlock", "16")
  slow.type("Reason for the change", "Misread.")
  slow.click(if withdraws { "Wrong precinct? Withdraw these figures" } else { "Save" })

  quick.click("Amend the {source}")
  expect quick.value(field) == "999"
  expect problems(slow).has(out_of_date) == clashes
  expect slow.is_visible("Save") == clashes
}
