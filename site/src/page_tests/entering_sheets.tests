import test_tabs { css, open_tab }
import ./steps {
  amend, needs_reason, problems, sample_totals, save_with_reason, totals_shown, type_votes,
  withdraw,
}

with test_tabs

test "a tally that arrives is diagnosed and ranked, and changes no count" {
  tab = open_tab("/?precinct=North+Ridge")
  tab.click("Enter the signed tally")
  expect tab.value("Votes: Maya Okafor") == ""
  type_votes(tab, "Votes", [67, 144, 20, 4])
  tab.click("Add a batch subtotal")
  tab.type("Name of batch 1", "Drop box")
  type_votes(tab, "Batch 1", [66, 5, 1, 0])
  expect tab.texts(css(".running")) == ["235 votes in all"]
  tab.click("Save")

  expect tab.is_visible(
    "The 72 extra in the phoned figures match the batch “Drop box” in every row."
  )
  expect tab.texts(css(".priority-decisive strong")) == ["Millbrook", "North Ridge"]
  expect totals_shown(tab) == sample_totals
}

test "a batch that no subtotal confirms is only called possible" {
  tab = open_tab("/?precinct=North+Ridge")
  tab.click("Enter the signed tally")
  type_votes(tab, "Votes", [110, 125, 18, 4])
  tab.click("Save")
  expect tab.texts(css(".check-possible .detail")) == [
    "The 50 extra in the phoned figures split as the precinct does, but no batch subtotal confirms it.",
  ]
}

test "a blank or mistyped figure is never saved" {
  tab = open_tab("/?precinct=North+Ridge")
  tab.click("Enter the signed tally")
  type_votes(tab, "Votes", [133, 149, 21])
  tab.type("Votes: Sam Whitlock", each("", "-4", "4.5", "four", "99999999"))
  tab.click("Save")
  tab.click("Cancel")
  expect tab.is_visible("Unsettled: awaiting tally")
}

test "figures beyond the ballots are saved as reported, with a warning" {
  tab = open_tab("/?precinct=North+Ridge")
  tab.click("Enter the signed tally")
  type_votes(tab, "Votes", [133, 194, 21, 4])
  expect tab.texts(css(".running")) == ["352 votes in all, which is 42 more than the ballots allow"]
  tab.click("Save")
  expect tab.is_visible("Unsettled: over ballots")
}

test "amending takes a reason, and clears a choice that was made before it" {
  tab = open_tab("/")
  tab.click("Phoned figures")
  tab.click("Amend the phoned figures")
  tab.type("Votes: Maya Okafor", "343")
  tab.click("Save")
  expect problems(tab) == [needs_reason]
  save_with_reason(tab, "The slip says 343.")
  expect totals_shown(tab) == ["2,993", "2,932", "525", "124"]
  expect not tab.is_checked("Phoned figures")
}

test "figures can be withdrawn, and the precinct stays open as its rank changes" {
  tab = open_tab("/")
  withdraw(tab, "signed tally", "This was another precinct's sheet.")
  expect tab.texts(css("#precinct-name")) == ["Millbrook"]
  expect tab.is_visible("Unsettled: awaiting tally")
}

test "removing one batch keeps the other's figures" {
  tab = open_tab("/?precinct=Riverside")
  tab.click("Amend the signed tally")
  tab.click("Remove batch 1")
  expect tab.value("Name of batch 1") == "Mail" and tab.value("Batch 1: Maya Okafor") == "64"
}

test "clearing the ballots cast is refused, and not quietly ignored" {
  tab = open_tab("/")
  amend(tab, "signed tally", "Ballots cast", "", "That was another precinct's poll book.")
  expect problems(tab)
    == ["The ballots cast are already in as 693. They can be amended, but not left blank."]
}

test "whatever a field held when its form was saved, it holds when the form is opened again" {
  set_time_limit(120s)
  field = each("Votes: Ruth Delgado", "Ballots cast", "Batch 2: Ruth Delgado")
  typed = each("", "0", "7")
  tab = open_tab("/?precinct=Riverside")
  amend(tab, "signed tally", field, typed)
  if problems(tab).is_empty() { tab.click("Amend the signed tally") } else { expect typed == "" }
  expect tab.value(field) == typed
}
