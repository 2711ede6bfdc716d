// The form that takes a call or a tally for all of a precinct's contests.
import test_tabs { BrowserTab, css, open_tab }
import ./steps { fill_every_row, problems, save_with_reason, settle, switch_to, type_votes }
import ./three_contest_steps { in_each, north_statuses, open_called, open_typed_call }

with test_tabs

fn statuses(tab: BrowserTab) -> List<Text> { in_each(tab, ".panel header .badge") }

test "a contest that's partly filled refuses the sheet, and one that's blank is passed over" {
  tab = open_typed_call()
  expect tab.texts(css("dialog :is(.cast small, legend)"))
    == ["From the poll book", "Sheriff", "Council", "Levy"]
  tab.type("Council: Ed", "")
  tab.click("Save")
  expect problems(tab) == ["Council: {fill_every_row}"]
  expect north_statuses().all(status => status == "Unsettled: no figures")

  tab.type("Council: Ed", "350")
  tab.click("Save")
  expect statuses(tab)
    == ["Unsettled: awaiting tally", "Unsettled: awaiting tally", "Unsettled: no figures"]
  tab.click("Open South")
  tab.click("Enter the phoned figures")
  expect tab.texts(css("dialog legend")) == ["Sheriff", "Levy"]
  tab.click("Save")
  expect problems(tab) == [fill_every_row]
}

test "a contest whose figures are all mistyped isn't taken for a blank one" {
  tab = open_typed_call()
  for name in ["Yes", "No"] { tab.type("Levy: {name}", "29o") }

  tab.click("Save")
  expect tab.is_visible("Save")
  expect open_tab("/?precinct=North").is_visible("Unsettled: no figures")
}

test "a contest can't be left blank if it has the sheet already, or has a subtotal" {
  tab = open_called()
  tab.click("Amend the phoned figures")
  for name in ["Ann", "Bo"] { tab.type("Sheriff: {name}", "") }

  tab.click("Save")
  expect problems(tab) == ["Sheriff: {fill_every_row}"]
  tab.click("Cancel")

  tab.click("Enter the signed tally")
  type_votes(tab, "Sheriff", [310, 250], names: ["Ann", "Bo"])
  tab.click("Add a batch subtotal for Levy")
  type_votes(tab, "Batch 1 for Levy", [20, 10], names: ["Yes", "No"])
  tab.click("Save")
  expect problems(tab) == ["Levy: {fill_every_row}"]
  type_votes(tab, "Levy", [290, 260], names: ["Yes", "No"])
  tab.click("Save")
  tab.click("Amend the signed tally")
  expect tab.value("Batch 1 for Levy: No") == "10" and tab.count(css(".batch")) == 1
}

test "a reason is logged in the contest that's amended, and not beside another's first entry" {
  tab = open_called()
  tab.click("Amend the phoned figures")
  tab.type("Council: Di", "308")
  type_votes(tab, "Levy", [290, 260], names: ["Yes", "No"])
  save_with_reason(tab, "Misheard.")
  expect in_each(tab, ".history .reason") == ["", "Misheard.", ""]
  expect tab.is_visible("Unsettled: awaiting tally")
}

test "a contest where the precinct is settled is locked, and the rest can be entered from its desk" {
  tab = open_called()
  tab.click("Enter the signed tally")
  type_votes(tab, "Sheriff", [310, 250], names: ["Ann", "Bo"])
  tab.click("Save")
  settle(tab, "North", "Tally figures")

  tab.click("Open North")
  tab.click("Amend the signed tally")
  expect tab.is_visible("Locked, since North is settled in Sheriff.")
  expect tab.texts(css("dialog legend")) == ["Council", "Levy"]
  type_votes(tab, "Levy", [290, 260], names: ["Yes", "No"])
  tab.click("Save")
  expect statuses(tab) == ["Settled", "Unsettled: awaiting tally", "Unsettled: not phoned"]
}

test "a half-written reason waits in its own contest" {
  tab = open_called()
  tab.click("Enter the signed tally")
  type_votes(tab, "Sheriff", [310, 250], names: ["Ann", "Bo"])
  type_votes(tab, "Levy", [290, 260], names: ["Yes", "No"])
  tab.click("Save")
  tab.type("Reason", "The judge says")
  tab.click("Corrected figures")
  switch_to(tab, "Levy")
  expect tab.value("Reason") == "" and not tab.is_checked("Corrected figures")
  switch_to(tab, "Sheriff")
  expect tab.value("Reason") == "The judge says"
}
