// A contest that was saved under earlier rules. In its log, both precincts' calls are withdrawn and
// leave their ballots cast, Dam gains a subtotal with no reason, and Ann and Bo exchange names.
import test_tabs { BrowserTab, css, open_tab }
import ./steps { problems, totals_shown }

with test_tabs

const saved: Str = embed "old_contest.json"

fn open_saved() -> BrowserTab {
  tab = open_tab("/")
  tab.store(:unsent, "contest", `{"race":` + saved + "}")
  tab.reload()
  tab
}

fn open_backup() -> BrowserTab {
  tab = open_tab("/?screen=contest")
  tab.add_file("old.json", "application/json", saved.bytes)
  tab.type(css("input[type=file]"), "old.json")
  tab
}

test "it opens with the same counts and the same log, from the browser or from a backup" {
  tab = if each(false, true) { open_backup() } else { open_saved() }
  expect problems(tab).is_empty() and totals_shown(tab) == ["220", "38", "10"]
  expect tab.is_visible("Bo leads Ann by 182")
  tab.click("County totals")
  expect tab.texts(css("tbody .badge")) == ["Unsettled: agrees", "Settled"]
  expect tab.texts(css("tbody tr:not(.sum) > :nth-child(7)")) == ["570", "45"]

  tab.click("Correction log")
  expect tab.count(css(".log .change")) == 15
  expect tab.texts(css(".log .summary")) == [
    "Amended the phoned figures",
    "Entered the signed tally",
    "Entered the phoned figures",
    "Amended the phoned figures",
    "Entered the signed tally",
    "Settled on the signed tally",
    "Renamed Ann to X",
    "Renamed Bo to Ann",
    "Renamed X to Bo",
  ]
}
