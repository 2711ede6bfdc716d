// What becomes of one tab's work when another has a form open on the same precinct.
import test_tabs { open_tab }
import ./steps { amend, out_of_date, problems, save_with_reason, totals_shown }

with test_tabs

test "a form that was left open doesn't put back a figure that another tab has mended" {
  (slow, quick) = (open_tab("/?precinct=Cedar+Flats"), open_tab("/?precinct=Cedar+Flats"))
  slow.click("Amend the phoned figures")
  amend(quick, "phoned figures", "Votes: Tom Lindqvist", "262")

  slow.type("Votes: Sam Whitlock", "8")
  save_with_reason(slow, "Misread.")
  expect totals_shown(quick) == ["2,992", "2,968", "525", "124"]
  expect problems(slow) == [out_of_date]
}

test "a form is refused just when it would replace something that it hasn't seen" {
  set_time_limit(120s)
  (source, field, clashes) = each(
    ("signed tally", "Votes: Tom Lindqvist", true),
    ("signed tally", "Batch 2: Tom Lindqvist", true),
    ("phoned figures", "Ballots cast", true),
    ("phoned figures", "Votes: Tom Lindqvist", false),
  )
  withdraws = each(false, true)
  (slow, quick) = (open_tab("/?precinct=Riverside"), open_tab("/?precinct=Riverside"))
  slow.click("Amend the signed tally")
  amend(quick, source, field, "999")

  slow.type("Votes: Sam Whitlock", "16")
  slow.type("Reason for the change", "Misread.")
  slow.click(if withdraws { "Wrong precinct? Withdraw these figures" } else { "Save" })

  quick.click("Amend the {source}")
  expect quick.value(field) == "999"
  expect problems(slow).has(out_of_date) == clashes
  expect slow.is_visible("Save") == clashes
}
