// What the Desk and the log call a batch that may not have been counted twice.
import test_tabs { css, open_tab }
import ../precinct { Batch }
import ./steps { earlier_backup, enter, open_backup, open_election, printed, settle, type_votes }

with test_tabs

const possibly = "Possibly a batch counted twice"

test "a batch that's only possible is called that in the list and the log" {
  tab = open_election(precincts: "North")
  enter(tab, "North", "phoned figures", [300, 250], cast: "570")
  enter(tab, "North", "signed tally", [306, 254])
  expect tab.texts(css(".check-possible :is(strong, .outcome)"))
    == ["Batch counted twice", "Possible"]
  expect tab.texts(css(".worklist small")) == [possibly]

  settle(tab, "North", "Tally figures", "Ten provisional ballots were counted after the call")
  expect printed(tab) == ["Settled on the signed tally", "Ann: 300 → 306", "Bo: 250 → 254"]
  expect tab.texts(css(".log .finding")) == [possibly]
}

test "a batch that fits is only called possible too, unless it's the call that has the extra votes" {
  (call, tally, said) =
    each(([300, 250], [330, 290], possibly), ([330, 290], [300, 250], "Batch counted twice"))
  tab = open_election(precincts: "North")
  enter(tab, "North", "phoned figures", call, cast: "650")
  enter(tab, "North", "signed tally", tally, batches: [Batch { name: "Mail", votes: [30, 40] }])
  expect tab.texts(css(".check-fits :is(strong, .outcome)")) == ["Batch counted twice", "Fits"]
  expect tab.has_text(css(".checks"), "Or the call left those votes out.") == (said == possibly)
  expect tab.texts(css(".worklist small")) == [said]

  tab.click("Tally figures")
  tab.click("Add the findings to the reason")
  tab.click("Settle North")
  tab.click("Correction log")
  expect tab.texts(css(".log .finding")) == [said]
  expect tab.texts(css(".log .reason"))[0].starts_with("{said}: The 70 extra in the ")
}

test "a settlement in an earlier backup is worded the same way" {
  tab = open_backup(earlier_backup)
  expect printed(tab)[4..] == ["Settled on the signed tally", "Ann: 300 → 306", "Bo: 250 → 254"]
  expect tab.texts(css(".log .finding")) == [possibly]
  expect tab.texts(css(".log .reason"))[1] == "Ten provisional ballots were counted after the call"
}

test "a batch that no subtotal confirms is only called possible" {
  tab = open_tab("/?precinct=North+Ridge")
  tab.click("Enter the signed tally")
  type_votes(tab, "Votes", [110, 125, 18, 4])
  tab.click("Save")
  expect tab.texts(css(".check-possible .detail")) == [
    "The 50 extra in the phoned figures split as the precinct does, but no batch subtotal confirms it.",
  ]
}
