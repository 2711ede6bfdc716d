// A night of three contests. North has called for Sheriff and Council, and the tallies are
// imported.
import test_tabs { css }
import ./steps { amend, problems, restore_from_backup, settle, switch_to, withdraw }
import ./three_contest_steps { in_each, logs, north_statuses, open_tallied, totals }

with test_tabs

test "the overview has the contest in doubt first, and each precinct once" {
  tab = open_tallied()
  tab.click("Overview")
  expect tab.texts(css("tbody tr > *")).chunks(4).map(cells => cells.join(" | ")) == [
    "Council | The lead could change | Di leads Ed by 30 for a seat | 1",
    "Sheriff | The lead holds | Ann leads Bo by 61 | 2",
    "Levy | The lead holds | Yes leads No by 40 | 2",
  ]
  expect tab.texts(css(".group :is(h2, strong, a)")) == [
    "Could alter the lead alone",
    "North",
    "Council",
    "Nothing in dispute",
    "South",
    "Sheriff",
    "Levy",
  ]

  tab.click("South in Levy")
  expect tab.texts(css("h1, #precinct-name")) == ["Levy", "South"]
  tab.back()
  tab.click("North in Council")
  expect tab.texts(css(".check-fits strong")) == ["Reversed digits"]
}

test "the totals and the log print for the open contest, or for all under their titles" {
  set_time_limit(120s)
  tab = open_tallied()
  amend(tab, "phoned figures", "Council: Di", "308", "Misheard.")
  for screen in ["County totals", "Correction log"] {
    tab.click(screen)
    tab.set_printing(true)
    expect tab.texts(css("h1")) == ["Sheriff: {screen.lower_ascii()}"]
    tab.set_printing(false)

    tab.click("All contests")
    tab.set_printing(true)
    expect tab.texts(css("h1"))
      == ["Sheriff", "Council", "Levy"].map(title => "{title}: {screen.lower_ascii()}")
    expect tab.texts(css(".printout p")).filter(line => line.contains("provisional")) == [
      "These totals are provisional, with 2 of 2 precincts unsettled.",
      "These totals are provisional, with 1 of 1 precinct unsettled.",
      "These totals are provisional, with 2 of 2 precincts unsettled.",
    ]
    expect tab.texts(css(".closing dd, .sum:last-child td:not(:last-child)"))
      == ["330", "269", "400", "308", "350", "315", "275"]
    expect not tab.is_visible("Open contest") and not tab.is_visible("All contests")
    tab.set_printing(false)
    tab.click("All contests")
  }
}

test "settling in one contest locks its sheets and the ballots that it needs, and leaves the others open" {
  set_time_limit(120s)
  tab = open_tallied()
  settle(tab, "North", "Tally figures", "Agrees.")
  expect north_statuses() == ["Settled", "Unsettled: differs", "Unsettled: not phoned"]

  switch_to(tab, "Council")
  locked = "North is settled in Sheriff. Reopen it there before making this change."
  amend(tab, "phoned figures", "Ballots cast", "555", "Poll book recounted")
  expect problems(tab) == [
    "North is settled in Sheriff, with more votes than 555 ballots can hold. Reopen it there before making this change.",
  ]
  tab.click("Cancel")
  withdraw(tab, "phoned figures")
  expect problems(tab) == [locked]
  tab.click("Cancel")

  amend(tab, "phoned figures", "Council: Di", "308", "Misheard.")
  expect logs() == ["Agrees.", "Di: 380 → 308 / Misheard.", ""]
  expect tab.is_visible("Ed leads Di by 42 for a seat")

  // A backup brings all of that back.
  restore_from_backup(tab)
  expect logs() == ["Agrees.", "Di: 380 → 308 / Misheard.", ""]
  expect north_statuses() == ["Settled", "Unsettled: agrees", "Unsettled: not phoned"]
}

test "amended ballots cast are printed in every contest, and limit each of them" {
  set_time_limit(120s)
  tab = open_tallied()
  amend(tab, "phoned figures", "Ballots cast", "555", "Poll book recounted")
  expect logs() == List.filled(3, Text("Ballots cast: 570 → 555 / Poll book recounted"))
  expect north_statuses()
    == ["Unsettled: over ballots", "Unsettled: over ballots", "Unsettled: not phoned"]

  tab.click("Tally figures")
  expect tab.is_disabled("Settle North")
  for title in ["Council", "Levy"] {
    switch_to(tab, title)
    settle(tab, "North", "Tally figures")
  }

  expect north_statuses() == ["Unsettled: over ballots", "Settled", "Settled"]
}

test "a withdrawn call takes the ballots cast from every contest, until they're entered once" {
  set_time_limit(120s)
  tab = open_tallied()
  withdraw(tab, "phoned figures")
  expect totals() == ["330 / 269", "400 / 308 / 350", "315 / 275"]
  expect logs()
    .all(log => log.ends_with("Ballots cast: 570 → withdrawn / This was another precinct's."))
  expect logs()[1].starts_with("Cy: 400 → withdrawn / Di: 380 → withdrawn / Ed: 350 → withdrawn")
  expect in_each(tab, ".panel > p")
    == List.filled(3, Text("A precinct can't be settled until its ballots cast are entered."))

  tab.click(each("Enter the phoned figures", "Amend the signed tally"))
  tab.type("Ballots cast", "570")
  tab.click("Save")
  expect logs().all(log => log.ends_with("Ballots cast: 570"))
  for title in ["Sheriff", "Council", "Levy"] {
    switch_to(tab, title)
    settle(tab, "North", "Tally figures")
  }

  expect north_statuses() == ["Settled", "Settled", "Settled"]
}
