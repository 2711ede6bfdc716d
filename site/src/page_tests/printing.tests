// The county totals and the correction log on paper.
import test_tabs { css, open_tab }
import ./steps { amend, save_with_reason, start_contest }
import ./three_contest_steps { open_tallied }

with test_tabs

test "the printouts keep their totals and signatures, and lose the controls" {
  tab = open_tab("/?screen=log")

  // This is about the width of a sheet of paper, less its margins.
  tab.resize(700, 950)
  expect tab.is_visible("Print")
  tab.set_printing(true)
  expect tab.is_visible("Ruth Delgado: 74 → 47") and tab.is_visible("Checked by")
  expect not tab.is_visible("Print") and not tab.is_visible("Desk")

  tab.set_printing(false)
  tab.click("County totals")
  tab.set_printing(true)
  expect tab.is_visible("County total") and not tab.overflows_horizontally(css("html"))
}

test "ten candidates fit across a printed sheet" {
  tab = open_tab("/")
  tab.resize(700, 950)
  start_contest(tab, List.filled_by(10, n => "Candidate {n}").join("\n"), "Mill")
  tab.click("County totals")
  tab.set_printing(true)
  expect not tab.overflows_horizontally(css("html"))
}

test "a subtotal's long name doesn't push the printed log off the sheet" {
  tab = open_tab("/?precinct=Riverside")
  tab.resize(700, 950)
  tab.click("Amend the signed tally")
  tab.type(
    "Name of batch 1",
    "Early voting at the courthouse annex, including the curbside ballots",
  )
  save_with_reason(tab, "As on the sheet.")
  tab.click("Correction log")
  tab.set_printing(true)
  expect tab.is_visible("Maya Okafor: 78, unchanged")
    and not tab.overflows_horizontally(css("html"))
}

test "the totals and the log print for the open contest, or for all under their titles" {
  set_time_limit(120s)
  tab = open_tallied()
  amend(tab, "phoned figures", "Council: Di", "308", "Misheard.")
  for screen in ["County totals", "Correction log"] {
    tab.click(screen)
    tab.set_printing(true)
    expect tab.texts(css("h1")) == ["Sheriff: {screen.lower_ascii()}"]
    tab.set_printing(false)

    tab.click("All contests")
    tab.set_printing(true)
    expect tab.texts(css("h1"))
      == ["Sheriff", "Council", "Levy"].map(title => "{title}: {screen.lower_ascii()}")
    expect tab.texts(css(".printout p")).filter(line => line.contains("provisional")) == [
      "These totals are provisional, with 2 of 2 precincts unsettled.",
      "These totals are provisional, with 1 of 1 precinct unsettled.",
      "These totals are provisional, with 2 of 2 precincts unsettled.",
    ]
    expect tab.texts(css(".closing dd, .sum:last-child td:not(:last-child)"))
      == ["330", "269", "400", "308", "350", "315", "275"]
    expect not tab.is_visible("Open contest") and not tab.is_visible("All contests")
    tab.set_printing(false)
    tab.click("All contests")
  }
}
