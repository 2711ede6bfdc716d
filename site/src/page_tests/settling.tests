// Settling and reopening a precinct, and what waits half written meanwhile.
import test_tabs { css, open_tab }
import ./steps {
  amend, fill_every_row, needs_reason, problems, restore_from_backup, sample_totals, settle,
  switch_to, totals_shown, type_votes, withdraw,
}
import ./three_contest_steps { logs, north_statuses, open_called, open_tallied }

with test_tabs

const too_many = "These figures show more votes than the ballots allow, so they can't be settled."

test "the count moves only once staff have chosen, given a reason and settled" {
  tab = open_tab("/")
  tab.click("Settle Millbrook")
  expect problems(tab) == ["Choose the figures that should stand."]
  tab.click("Tally figures")
  expect tab.is_visible("Once this is settled, Tom Lindqvist leads Maya Okafor by 46.")
  tab.click("Settle Millbrook")
  expect problems(tab) == [needs_reason]
  tab.click("Add the findings to the reason")
  expect tab.value("Reason")
    == "Swapped candidates: Maya Okafor and Tom Lindqvist have each other's figures."
  expect totals_shown(tab) == sample_totals

  tab.click("Settle Millbrook")
  expect tab.is_visible("Tom Lindqvist leads Maya Okafor by 46")

  // Quarry Road could give her 45 back, which is one too few, and is now the largest difference.
  expect tab.is_visible("Figures still to come")
  expect tab.texts(css("#precinct-name")) == ["Quarry Road"]
  expect tab.is_visible(
    "It could cut Tom Lindqvist's lead over Maya Okafor to 1, but can't overturn it."
  )
  expect tab.value("Reason") == "" and not tab.is_checked("Tally figures")
  tab.reload()
  expect totals_shown(tab) == ["2,985", "2,939", "525", "124"]
}

test "figures beyond the ballots can't be settled, even if they're signed" {
  tab = open_tab("/?precinct=Orchard+Park")
  expect tab.texts(css(".options small"))
    == ["Counted now", "86 over the ballots", "If neither set is right"]
  tab.type("Reason", "Recounted.")
  tab.click("Tally figures")
  expect problems(tab) == [too_many] and tab.is_disabled("Settle Orchard Park")

  // The other three have 302 of the 478 ballots.
  tab.click("Corrected figures")
  tab.type("Corrected: Maya Okafor", "177")
  tab.press("enter")
  expect problems(tab) == [too_many] and totals_shown(tab) == sample_totals
  tab.type("Corrected: Maya Okafor", "")
  tab.click("Settle Orchard Park")
  expect problems(tab) == [fill_every_row]
  tab.type("Corrected: Maya Okafor", "176")
  tab.click("Settle Orchard Park")
  expect totals_shown(tab) == ["2,976", "2,947", "531", "125"]
  tab.click("Open Orchard Park")
  expect tab.texts(css(".counted dd")) == ["176", "252", "41", "9"]
  expect tab.texts(css(".checks .outcome")).last() == "Within"
}

test "a precinct with no tally can't be settled" {
  tab = open_tab("/?precinct=North+Ridge")
  expect tab.is_visible("A precinct can't be settled until its signed tally is entered.")
  expect tab.count(css(".panel form")) == 0
}

test "reopening takes a reason, and puts the phoned figures back" {
  tab = open_tab("/?precinct=Fire+Station")
  tab.click("Reopen")
  tab.click("Reopen Fire Station")
  expect problems(tab).size == 1 and totals_shown(tab) == sample_totals
  tab.type("Reason for reopening", "The judge called again.")
  tab.click("Reopen Fire Station")
  expect totals_shown(tab) == ["2,992", "2,932", "552", "124"]

  // The phoned figures come to 603, from 580 ballots.
  expect tab.is_visible("Unsettled: over ballots")
}

test "two tabs work on one contest without losing each other's changes" {
  (first, second) = (open_tab("/"), open_tab("/?precinct=Cedar+Flats"))
  second.click("Tally figures")
  second.type("Reason", "Half typed")
  settle(first, "Millbrook", "Tally figures")
  expect second.value("Reason") == "Half typed"
  second.click("Settle Cedar Flats")
  expect totals_shown(first) == ["3,021", "2,939", "525", "124"]
  expect totals_shown(second) == totals_shown(first)
}

test "the precincts that agree can be settled together, unless one changes meanwhile" {
  (tab, other) = (open_tab("/"), open_tab("/?precinct=Union+School"))
  tab.click("Settle the 2 that agree")
  amend(other, "signed tally", "Votes: Maya Okafor", "178")
  tab.click("Settle")

  expect tab.texts(css(".priority-done strong"))
    == ["Courthouse", "Depot Street", "Fire Station", "Grange Hall"]
  expect totals_shown(tab) == sample_totals
  tab.click("Open Depot Street")
  expect tab.texts(css(".history .reason")) == ["The phoned figures match the signed tally."]
}

test "a half-written reason waits while staff look at another precinct" {
  tab = open_tab("/")
  tab.type("Reason", "The judge says")
  tab.click("Open Lakeview")
  expect tab.value("Reason") == ""
  tab.click("Open Millbrook")
  expect tab.value("Reason") == "The judge says"
}

test "corrected figures wait with their reason, and don't turn back into the tally's" {
  tab = open_tab("/")
  tab.click("Corrected figures")
  tab.type("Corrected: Ruth Delgado", "40")
  tab.type("Reason", "The recount gave Delgado 40.")
  tab.click("Open Lakeview")
  tab.click("Open Millbrook")
  tab.click("Corrected figures")
  tab.click("Settle Millbrook")
  expect totals_shown(tab) == ["2,985", "2,939", "521", "124"]
}

test "all that's typed in a precinct's panel waits there, and shows in no other's" {
  set_time_limit(120s)
  (name, neighbor, opener, field) = each(
    ("Millbrook", "Lakeview", "Tally figures", "Reason"),
    ("Millbrook", "Lakeview", "Corrected figures", "Corrected: Sam Whitlock"),
    ("Courthouse", "Grange Hall", "Reopen", "Reason for reopening"),
  )
  tab = open_tab("/?precinct={name}")
  tab.click(opener)
  tab.type(field, "3")
  tab.click("Open {neighbor}")
  tab.click(opener)
  expect tab.value(field) != "3"

  tab.click("County totals")
  tab.click(name)
  tab.click(opener)
  expect tab.value(field) == "3"
}

test "what was typed for a settlement or a reopening isn't offered for the next one" {
  tab = open_tab("/")
  for _ in 0..2 {
    tab.click("Corrected figures")
    expect tab.value("Corrected: Sam Whitlock") == "12"
    tab.type("Corrected: Sam Whitlock", "3")
    tab.type("Reason", "Recounted.")
    tab.click("Settle Millbrook")

    tab.click("Open Millbrook")
    tab.click("Reopen")
    expect tab.value("Reason for reopening") == ""
    tab.type("Reason for reopening", "The judge called again.")
    tab.click("Reopen Millbrook")
  }
}

test "corrected figures don't outlast an amendment to the figures that they correct" {
  tab = open_tab("/")
  tab.click("Corrected figures")
  tab.type("Corrected: Sam Whitlock", "3")
  amend(tab, "signed tally", "Votes: Sam Whitlock", "11")
  tab.click("Corrected figures")
  expect tab.value("Corrected: Sam Whitlock") == "11"
}

test "a double click settles one precinct, once" {
  tab = open_tab("/")
  tab.click("Tally figures")
  tab.type("Reason", "Read back.")
  tab.double_click("Settle Millbrook")
  tab.click("Correction log")
  expect tab.texts(css(".log strong"))[3..] == ["Millbrook"]
}

test "a reason quotes the findings for just as long as the checks give them" {
  set_time_limit(120s)
  name = each("Millbrook", "Cedar Flats", "Orchard Park", "Lakeview", "Depot Street")
  (field, outlasts) = each(("Votes: Tom Lindqvist", false), ("Ballots cast", true))
  tab = open_tab("/")
  tab.click("Open {name}")
  tab.click("Add the findings to the reason")
  written = "{tab.value("Reason")} Called the judge."
  tab.type("Reason", written)
  tab.click("Open Riverside")

  other = open_tab("/")
  other.click("Open {name}")
  amend(other, "signed tally", field, "999")

  tab.click("Open {name}")
  expect tab.value("Reason") == if outlasts { written } else { "Called the judge." }
  expect tab.is_visible("Add the findings to the reason") == not outlasts
}

test "settling in one contest locks its sheets and the ballots that it needs, and leaves the others open" {
  set_time_limit(120s)
  tab = open_tallied()
  settle(tab, "North", "Tally figures", "Agrees.")
  expect north_statuses() == ["Settled", "Unsettled: differs", "Unsettled: not phoned"]

  switch_to(tab, "Council")
  locked = "North is settled in Sheriff. Reopen it there before making this change."
  amend(tab, "phoned figures", "Ballots cast", "555", "Poll book recounted")
  expect problems(tab) == [
    "North is settled in Sheriff, with more votes than 555 ballots can hold. Reopen it there before making this change.",
  ]
  tab.click("Cancel")
  withdraw(tab, "phoned figures")
  expect problems(tab) == [locked]
  tab.click("Cancel")

  amend(tab, "phoned figures", "Council: Di", "308", "Misheard.")
  expect logs() == ["Agrees.", "Di: 380 → 308 / Misheard.", ""]
  expect tab.is_visible("Ed leads Di by 42 for a seat")

  // A backup brings all of that back.
  restore_from_backup(tab)
  expect logs() == ["Agrees.", "Di: 380 → 308 / Misheard.", ""]
  expect north_statuses() == ["Settled", "Unsettled: agrees", "Unsettled: not phoned"]
}

test "a half-written reason waits in its own contest" {
  tab = open_called()
  tab.click("Enter the signed tally")
  type_votes(tab, "Sheriff", [310, 250], names: ["Ann", "Bo"])
  type_votes(tab, "Levy", [290, 260], names: ["Yes", "No"])
  tab.click("Save")
  tab.type("Reason", "The judge says")
  tab.click("Corrected figures")
  switch_to(tab, "Levy")
  expect tab.value("Reason") == "" and not tab.is_checked("Corrected figures")
  switch_to(tab, "Sheriff")
  expect tab.value("Reason") == "The judge says"
}
