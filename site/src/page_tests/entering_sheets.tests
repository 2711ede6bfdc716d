// The form for a call or a tally, which covers all of a precinct's contests.
import test_tabs { BrowserTab, css, open_tab }
import ./steps {
  amend, fill_every_row, needs_reason, problems, sample_totals, save_with_reason, settle,
  totals_shown, type_votes,
}
import ./three_contest_steps { in_each, north_statuses, open_called, open_typed_call }

with test_tabs

test "a tally that arrives is diagnosed and ranked, and changes no count" {
  tab = open_tab("/?precinct=North+Ridge")
  tab.click("Enter the signed tally")
  expect tab.value("Votes: Maya Okafor") == ""
  type_votes(tab, "Votes", [67, 144, 20, 4])
  tab.click("Add a batch subtotal")
  tab.type("Name of batch 1", "Drop box")
  type_votes(tab, "Batch 1", [66, 5, 1, 0])
  expect tab.texts(css(".running")) == ["235 votes in all"]
  tab.click("Save")

  expect tab.is_visible(
    "The 72 extra in the phoned figures match the batch “Drop box” in every row."
  )
  expect tab.texts(css(".priority-decisive strong")) == ["Millbrook", "North Ridge"]
  expect totals_shown(tab) == sample_totals
}

test "a blank or mistyped figure is never saved" {
  tab = open_tab("/?precinct=North+Ridge")
  tab.click("Enter the signed tally")
  type_votes(tab, "Votes", [133, 149, 21])
  tab.type("Votes: Sam Whitlock", each("", "-4", "4.5", "four", "99999999"))
  tab.click("Save")
  tab.click("Cancel")
  expect tab.is_visible("Unsettled: awaiting tally")
}

test "figures beyond the ballots are saved as reported, with a warning" {
  tab = open_tab("/?precinct=North+Ridge")
  tab.click("Enter the signed tally")
  type_votes(tab, "Votes", [133, 194, 21, 4])
  expect tab.texts(css(".running")) == ["352 votes in all, which is 42 more than the ballots allow"]
  tab.click("Save")
  expect tab.is_visible("Unsettled: over ballots")
}

test "amending takes a reason, and clears a choice that was made before it" {
  tab = open_tab("/")
  tab.click("Phoned figures")
  tab.click("Amend the phoned figures")
  tab.type("Votes: Maya Okafor", "343")
  tab.click("Save")
  expect problems(tab) == [needs_reason]
  save_with_reason(tab, "The slip says 343.")
  expect totals_shown(tab) == ["2,993", "2,932", "525", "124"]
  expect not tab.is_checked("Phoned figures")
}

test "whatever a field held when its form was saved, it holds when the form is opened again" {
  set_time_limit(120s)
  field = each("Votes: Ruth Delgado", "Ballots cast", "Batch 2: Ruth Delgado")
  typed = each("", "0", "7")
  tab = open_tab("/?precinct=Riverside")
  amend(tab, "signed tally", field, typed)
  if problems(tab).is_empty() { tab.click("Amend the signed tally") } else { expect typed == "" }
  expect tab.value(field) == typed
}

fn statuses(tab: BrowserTab) -> List<Text> { in_each(tab, ".panel header .badge") }

test "a contest that's partly filled refuses the sheet, and one that's blank is passed over" {
  tab = open_typed_call()
  expect tab.texts(css("dialog :is(.cast small, legend)"))
    == ["From the poll book", "Sheriff", "Council", "Levy"]
  tab.type("Council: Ed", "")
  tab.click("Save")
  expect problems(tab) == ["Council: {fill_every_row}"]
  expect north_statuses().all(status => status == "Unsettled: no figures")

  tab.type("Council: Ed", "350")
  tab.click("Save")
  expect statuses(tab)
    == ["Unsettled: awaiting tally", "Unsettled: awaiting tally", "Unsettled: no figures"]
  tab.click("Open South")
  tab.click("Enter the phoned figures")
  expect tab.texts(css("dialog legend")) == ["Sheriff", "Levy"]
  tab.click("Save")
  expect problems(tab) == [fill_every_row]
}

test "a contest whose figures are all mistyped isn't taken for a blank one" {
  tab = open_typed_call()
  for name in ["Yes", "No"] { tab.type("Levy: {name}", "29o") }

  tab.click("Save")
  expect tab.is_visible("Save")
  expect open_tab("/?precinct=North").is_visible("Unsettled: no figures")
}

test "a contest can't be left blank if it has the sheet already, or has a subtotal" {
  tab = open_called()
  tab.click("Amend the phoned figures")
  for name in ["Ann", "Bo"] { tab.type("Sheriff: {name}", "") }

  tab.click("Save")
  expect problems(tab) == ["Sheriff: {fill_every_row}"]
  tab.click("Cancel")

  tab.click("Enter the signed tally")
  type_votes(tab, "Sheriff", [310, 250], names: ["Ann", "Bo"])
  tab.click("Add a batch subtotal for Levy")
  type_votes(tab, "Batch 1 for Levy", [20, 10], names: ["Yes", "No"])
  tab.click("Save")
  expect problems(tab) == ["Levy: {fill_every_row}"]
  type_votes(tab, "Levy", [290, 260], names: ["Yes", "No"])
  tab.click("Save")
  tab.click("Amend the signed tally")
  expect tab.value("Batch 1 for Levy: No") == "10" and tab.count(css(".batch")) == 1
}

test "a reason is logged in the contest that's amended, and not beside another's first entry" {
  tab = open_called()
  tab.click("Amend the phoned figures")
  tab.type("Council: Di", "308")
  type_votes(tab, "Levy", [290, 260], names: ["Yes", "No"])
  save_with_reason(tab, "Misheard.")
  expect in_each(tab, ".history .reason") == ["", "Misheard.", ""]
  expect tab.is_visible("Unsettled: awaiting tally")
}

test "a contest where the precinct is settled is locked, and the rest can be entered from its desk" {
  tab = open_called()
  tab.click("Enter the signed tally")
  type_votes(tab, "Sheriff", [310, 250], names: ["Ann", "Bo"])
  tab.click("Save")
  settle(tab, "North", "Tally figures")

  tab.click("Open North")
  tab.click("Amend the signed tally")
  expect tab.is_visible("Locked, since North is settled in Sheriff.")
  expect tab.texts(css("dialog legend")) == ["Council", "Levy"]
  type_votes(tab, "Levy", [290, 260], names: ["Yes", "No"])
  tab.click("Save")
  expect statuses(tab) == ["Settled", "Unsettled: awaiting tally", "Unsettled: not phoned"]
}
