// A tally's subtotals: what they say of a batch counted twice, and how a change to them is logged.
import test_tabs { BrowserTab, css, open_tab }
import ../precinct { Batch }
import ./steps {
  enter, needs_reason, open_election, open_with_north_call, printed, problems, reopen,
  save_with_reason, settle, totals_shown, type_votes,
}

with test_tabs

const in_person = Batch { name: "In person", votes: [200, 180, 10] }
const mail = Batch { name: "Mail", votes: [30, 40, 2] }

const all_rows = "Ann has 200 by phone and 230 on the tally. Bo has 180 by phone and 220 on the tally. Cy has 10 by phone and 12 on the tally."

const undecided = "The 72 extra in the signed tally match the batch “Mail” in every row. Or the call left those votes out."

fn open_with_subtotals(
  call: [Int] = [200, 180, 10],
  tally: [Int] = [230, 220, 12],
  cast: Str = "465",
  batches: [Batch] = [in_person, mail],
) -> BrowserTab {
  tab = open_election("Ann\nBo\nCy", "Mill")
  enter(tab, "Mill", "phoned figures", call)
  enter(tab, "Mill", "signed tally", tally, cast, batches)
  tab
}

// The outcome of the check for a batch counted twice, and then any sentence under it.
fn counted_twice(tab: BrowserTab) -> List<Text> {
  expect tab.texts(css(".checks li:nth-child(4) strong")) == ["Batch counted twice"]
  tab.texts(css(".checks li:nth-child(4) :is(.outcome, .detail)"))
}

fn unexplained(tab: BrowserTab) -> List<Text> { tab.texts(css(".check-unexplained .detail")) }

test "a tally that adds up isn't blamed on the desk or in the log" {
  tab = open_with_subtotals()
  expect counted_twice(tab) == ["No sign"]
  line = "{all_rows} The call may have left out the batch “Mail”."
  expect unexplained(tab) == [line]
  expect tab.texts(css(".worklist small")) == ["Unexplained"]
  expect totals_shown(tab) == ["200", "180", "10"]

  tab.click("Tally figures")
  tab.click("Add the findings to the reason")
  tab.click("Settle Mill")
  tab.click("Correction log")
  expect tab.texts(css(".log .finding")) == ["Unexplained"]
  expect tab.texts(css(".log .reason")) == ["Other differences: {line}"]
  expect not tab.screen().lower_ascii().contains("batch counted twice")
}

test "a tally that adds up isn't suspected when the call left out two batches" {
  tab = open_with_subtotals(batches: [
    in_person,
    Batch { name: "Mail", votes: [20, 25, 1] },
    Batch { name: "Drop box", votes: [10, 15, 1] },
  ])
  expect counted_twice(tab) == ["No sign"]
  expect unexplained(tab) == [all_rows]
}

test "a call can still have counted a batch twice" {
  tab = open_with_subtotals(call: [260, 260, 14])
  expect counted_twice(tab)
    == ["Fits", "The 72 extra in the phoned figures match the batch “Mail” in every row."]
  expect unexplained(tab).is_empty()
}

test "the figures can't decide if the tally is over its ballots" {
  tab = open_with_subtotals(cast: "395")
  expect counted_twice(tab) == ["Fits", undecided]
  expect tab.texts(css(".check-exceeded .detail"))
    == ["395 ballots can hold up to 395 votes. That leaves 67 too many in the signed tally."]
}

test "the figures can't decide if there's only one subtotal" {
  expect counted_twice(open_with_subtotals(batches: [mail])) == ["Fits", undecided]
}

test "the figures can't decide if two subtotals are the same" {
  batches = [in_person, mail, Batch { ..mail, name: "Mail again" }]
  tab = open_with_subtotals(
    call: [230, 220, 12],
    tally: [260, 260, 14],
    cast: "540",
    batches: batches,
  )
  expect counted_twice(tab) == ["Fits", undecided]
}

test "a charge that was quoted in a reason isn't logged once the tally adds up" {
  tab = open_with_subtotals(batches: [mail])
  tab.type("Reason", "Called the judge.")
  tab.click("Add the findings to the reason")
  tab.click("Amend the signed tally")
  tab.click("Add a batch subtotal")
  type_votes(tab, "Batch 2", [200, 180, 10], names: ["Ann", "Bo", "Cy"])
  save_with_reason(tab, "Second page of the sheet")

  tab.click("Tally figures")
  tab.click("Settle Mill")
  tab.click("Correction log")
  expect tab.texts(css(".log .reason")) == ["Second page of the sheet", "Called the judge."]
}

fn add_in_person(tab: BrowserTab) {
  tab.click("Amend the signed tally")
  tab.click("Add a batch subtotal")
  tab.type("Name of batch 2", "In person")
  type_votes(tab, "Batch 2", [200, 180, 10], names: ["Ann", "Bo", "Cy"])
}

fn expect_to_need_a_reason(tab: BrowserTab) {
  tab.click("Save")
  expect problems(tab) == [needs_reason]
}

test "a subtotal that's added to a tally takes a reason, and is printed as a correction" {
  tab = open_with_subtotals(batches: [mail])
  expect printed(tab).is_empty()
  tab.click("Desk")
  add_in_person(tab)
  expect_to_need_a_reason(tab)
  save_with_reason(tab, "Second page of the sheet")
  expect counted_twice(tab) == ["No sign"] and totals_shown(tab) == ["200", "180", "10"]
  expect printed(tab) == [
    "Amended the batch subtotals",
    "Subtotal “In person” added",
    "Ann: 200",
    "Bo: 180",
    "Cy: 10",
  ]
  expect tab.texts(css(".log .reason")) == ["Second page of the sheet"]
}

test "a subtotal that's changed, renamed or removed takes a reason, and is printed before and after" {
  set_time_limit(120s)
  tab = open_with_subtotals(batches: [mail, in_person])
  for (field, typed) in [("Batch 1: Ann", "31"), ("Name of batch 2", "At the polls")] {
    tab.click("Amend the signed tally")
    tab.type(field, typed)
    expect_to_need_a_reason(tab)
    save_with_reason(tab, "Misread")
  }

  tab.click("Amend the signed tally")
  tab.click("Remove batch 1")
  expect_to_need_a_reason(tab)
  save_with_reason(tab, "Another precinct's")
  expect printed(tab).chunks(5).map(lines => lines[1..].join(" · ")) == [
    "Subtotal “Mail” changed · Ann: 30 → 31 · Bo: 40, unchanged · Cy: 2, unchanged",
    "Subtotal “In person” renamed “At the polls” · Ann: 200, unchanged · Bo: 180, unchanged · Cy: 10, unchanged",
    "Subtotal “Mail” withdrawn · Ann: 31 → withdrawn · Bo: 40 → withdrawn · Cy: 2 → withdrawn",
  ]
}

test "a subtotal that gets both a new name and new figures is withdrawn and added" {
  tab = open_with_north_call()
  enter(tab, "North", "signed tally", [310, 250], batches: [Batch { name: "", votes: [30, 40] }])
  tab.click("Amend the signed tally")
  tab.type("Name of batch 1", "Mail")
  tab.type("Batch 1: Ann", "31")
  save_with_reason(tab, "Misread")
  expect printed(tab) == [
    "Amended the batch subtotals",
    "Subtotal “Batch 1” withdrawn",
    "Ann: 30 → withdrawn",
    "Bo: 40 → withdrawn",
    "Subtotal “Mail” added",
    "Ann: 31",
    "Bo: 40",
  ]
}

test "an earlier settlement's entry stays as it was when the subtotals change" {
  tab = open_with_subtotals(batches: [mail])
  settle(tab, "Mill", "Phoned figures")
  reopen(tab, "Mill", "There's a second page.")
  add_in_person(tab)
  expect_to_need_a_reason(tab)
  save_with_reason(tab, "Second page of the sheet")
  expect printed(tab)[..3]
    == ["Settled on the phoned figures", "Reopened", "Amended the batch subtotals"]
  expect tab.texts(css(".log .finding"))[0] == "Possibly a batch counted twice"
}

test "removing one batch keeps the other's figures" {
  tab = open_tab("/?precinct=Riverside")
  tab.click("Amend the signed tally")
  tab.click("Remove batch 1")
  expect tab.value("Name of batch 1") == "Mail" and tab.value("Batch 1: Maya Okafor") == "64"
}
