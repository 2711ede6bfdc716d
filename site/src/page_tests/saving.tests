// What's saved and when, and backups. No claim can say that a form's own function runs only when
// staff submit it, so these tests do.
import test_tabs { BrowserTab, css, open_tab, wait }
import ./steps { open_file, paste_rows, problems, settle, totals_shown, type_votes }

with test_tabs

fn saved(tab: BrowserTab) -> Text {
  tab.stored(:unsent, "contest") else panic("a change was saved")
}

type Form = entry | recount | spreadsheet | settlement | agreeing | reopening | new_contest

// Fills in a form, and returns the label of the button that would submit it.
fn fill_in(tab: BrowserTab, form: Form) -> Text {
  match form {
    :entry => {
      tab.click("Open North Ridge")
      tab.click("Enter the signed tally")
      type_votes(tab, "Votes", [133, 149, 12, 4])
      "Save"
    }
    :recount => {
      tab.click("Open Fire Station")
      tab.click("Amend the ballots cast")
      tab.type("Ballots cast", "999")
      tab.type("Reason for the change", "Poll book recounted.")
      "Save"
    }
    :spreadsheet => {
      paste_rows(
        tab,
        "Precinct,Maya Okafor,Tom Lindqvist,Ruth Delgado,Sam Whitlock\nNorth Ridge,1,2,3,4",
      )
      "Enter 1 row"
    }
    :settlement => {
      tab.click("Open Millbrook")
      tab.click("Tally figures")
      tab.click("Add the findings to the reason")
      "Settle Millbrook"
    }
    :agreeing => {
      tab.click("Settle the 2 that agree")
      tab.click("Cancel")
      tab.click("Settle the 2 that agree")
      "Settle"
    }
    :reopening => {
      tab.click("Open Fire Station")
      tab.click("Reopen")
      tab.type("Reason for reopening", "The judge called again.")
      "Reopen Fire Station"
    }
    :new_contest => {
      tab.click("Start a new election")
      tab.type("Name of the contest", "Council")
      tab.type("Candidates", "Ann\nBo")
      tab.type("Precincts", "Mill")
      "Create the contest"
    }
  }
}

test "a form that's filled in saves nothing until it's submitted" {
  tab = open_tab("/")
  settle(tab, "Lakeview", "Tally figures")
  before = saved(tab)
  form = Form.all[each(0..Form.all.size)]
  button = fill_in(tab, form)
  wait(1h)
  expect saved(tab) == before
  tab.click(button)
  if form == :new_contest { tab.click("Replace it") }
  expect saved(tab) != before
}

test "reading every diagnosis and every screen saves nothing" {
  tab = open_tab("/")
  settle(tab, "Lakeview", "Tally figures")
  before = saved(tab)
  tab.reload()
  precincts = tab.texts(css(".worklist strong")).map(name => "Open {name}")
  expect precincts.size == 12
  for target in precincts + ["Overview", "County totals", "Correction log", "Contest"] {
    tab.click(target)
    wait(1h)
    expect saved(tab) == before
  }
}

test "a backup carries the work to another browser, unless it breaks the rules" {
  tab = open_tab("/")
  settle(tab, "Millbrook", "Tally figures", "Read back.")
  tab.click("Contest")
  tab.click("Save a backup")
  saved = tab.downloads()[0].text()

  other = open_tab("/?screen=contest", browser: "laptop")
  for at, damaged in ["", saved.replace(":693", ":600"), saved.replace("Lakeview", "Millbrook")] {
    open_file(other, "{at}.json", damaged.bytes)
    expect problems(other) == ["That file isn't a backup from this page, or it has been damaged."]
  }

  open_file(other, "good.json", saved.bytes)
  expect totals_shown(other) == ["2,985", "2,939", "525", "124"]
  other.click("Correction log")
  expect other.texts(css(".log .reason")).last() == "Read back."

  // What was opened is real work, so it isn't replaced without a question.
  other.click("Contest")
  other.click("Start the sample afresh")
  expect other.is_visible("Replace it")
}

test "staff are told if what the browser saved can't be read" {
  tab = open_tab("/")
  tab.store(:unsent, "contest", "nonsense")
  tab.reload()
  expect problems(tab)[0].starts_with("The election saved in this browser can't be read")
}
