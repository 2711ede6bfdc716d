// What the list and the log call a batch that may not have been counted twice.
import test_tabs { BrowserTab, css, open_tab }
import ./precinct { Batch }
import ./steps { enter, open_earlier_backup, printed, settle, start_contest }

with test_tabs

const possibly = "Possibly a batch counted twice"

fn open_north(call: [Int], tally: [Int], cast: Str, batches: [Batch] = []) -> BrowserTab {
  tab = open_tab("/")
  start_contest(tab, "Ann\nBo", "North", title: "Sheriff")
  enter(tab, "North", "phoned figures", call, cast)
  enter(tab, "North", "signed tally", tally, batches: batches)
  tab
}

test "a batch that's only possible is called that in the list and the log" {
  tab = open_north([300, 250], [306, 254], "570")
  expect tab.texts(css(".check-possible :is(strong, .outcome)"))
    == ["Batch counted twice", "Possible"]
  expect tab.texts(css(".worklist small")) == [possibly]

  settle(tab, "North", "Tally figures", "Ten provisional ballots were counted after the call")
  expect printed(tab) == ["Settled on the signed tally", "Ann: 300 → 306", "Bo: 250 → 254"]
  expect tab.texts(css(".log .finding")) == [possibly]
}

test "so is one that fits, unless it's the call that has the extra votes" {
  (call, tally, said) =
    each(([300, 250], [330, 290], possibly), ([330, 290], [300, 250], "Batch counted twice"))
  tab = open_north(call, tally, "650", batches: [Batch { name: "Mail", votes: [30, 40] }])
  expect tab.texts(css(".check-fits :is(strong, .outcome)")) == ["Batch counted twice", "Fits"]
  expect tab.has_text(css(".checks"), "Or the call left those votes out.") == (said == possibly)
  expect tab.texts(css(".worklist small")) == [said]

  tab.click("Tally figures")
  tab.click("Add the findings to the reason")
  tab.click("Settle North")
  tab.click("Correction log")
  expect tab.texts(css(".log .finding")) == [said]
  expect tab.texts(css(".log .reason"))[0].starts_with("{said}: The 70 extra in the ")
}

test "a settlement in an earlier backup is worded the same way" {
  tab = open_earlier_backup()
  expect printed(tab)[4..] == ["Settled on the signed tally", "Ann: 300 → 306", "Bo: 250 → 254"]
  expect tab.texts(css(".log .finding")) == [possibly]
  expect tab.texts(css(".log .reason"))[1] == "Ten provisional ballots were counted after the call"
}
