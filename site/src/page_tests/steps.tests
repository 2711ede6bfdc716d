// Steps that several page tests take.
import test_tabs { BrowserTab, css, open_tab }
import ../precinct { Batch }

pub const sample_totals: List<Text> = ["2,992", "2,932", "525", "124"]

pub const needs_reason = "Give a reason. It goes in the correction log."
pub const fill_every_row = "Enter a figure for every candidate, with 0 for no votes."

pub const out_of_date =
  "Another tab has changed these figures since this form was opened. Cancel, and open it again."

pub fn totals_shown(tab: BrowserTab) -> List<Text> { tab.texts(css(".bars strong")) }

pub fn problems(tab: BrowserTab) -> List<Text> { tab.texts(css(".alert.danger")) }

pub fn settle(tab: BrowserTab, name: Str, basis: Str, reason: Str = "Checked with the judge.") {
  tab.click("Open {name}")
  tab.click(basis)
  tab.type("Reason", reason)
  tab.click("Settle {name}")
}

pub fn reopen(tab: BrowserTab, name: Str, reason: Str) {
  tab.click("Reopen")
  tab.type("Reason for reopening", reason)
  tab.click("Reopen {name}")
}

const sample_names: List<Text> = ["Maya Okafor", "Tom Lindqvist", "Ruth Delgado", "Sam Whitlock"]

pub fn type_votes(tab: BrowserTab, legend: Str, votes: [Int], names: [Text] = sample_names) {
  for row, count in votes { tab.type("{legend}: {names[row]}", "{count}") }
}

// Opens a tab on a new election that has just Sheriff, for one seat, and no figures.
pub fn open_election(candidates: Str = "Ann\nBo", precincts: Str = "North\nSouth") -> BrowserTab {
  tab = open_tab("/")
  start_contest(tab, candidates, precincts, title: "Sheriff")
  tab
}

// The same, once North has phoned in 310 for Ann and 250 for Bo, on 570 ballots.
pub fn open_with_north_call() -> BrowserTab {
  tab = open_election()
  enter(tab, "North", "phoned figures", [310, 250], cast: "570")
  tab
}

pub fn start_contest(
  tab: BrowserTab,
  candidates: Str,
  precincts: Str,
  seats: Int = 1,
  title: Str = "Council",
) {
  tab.click("Start a new election")
  create_contest(tab, title, candidates, precincts, seats)
}

// The new contest has all of the election's precincts, unless some are given.
pub fn add_contest(
  tab: BrowserTab,
  title: Str,
  candidates: Str,
  precincts: Str? = none,
  seats: Int = 1,
) {
  tab.click("Contest")
  tab.click("Add a contest")
  create_contest(tab, title, candidates, precincts, seats)
}

fn create_contest(tab: BrowserTab, title: Str, candidates: Str, precincts: Str?, seats: Int) {
  tab.type("Name of the contest", title)
  tab.type("Candidates", candidates)
  tab.type("Seats", "{seats}")
  if precincts is some(lines) { tab.type("Precincts", lines) }
  tab.click("Create the contest")
}

pub fn add_precinct(tab: BrowserTab, name: Str) {
  tab.type("New precinct", name)
  tab.click("Add")
}

pub fn open_desk(tab: BrowserTab, title: Str) {
  switch_to(tab, title)
  tab.click("Desk")
}

pub fn switch_to(tab: BrowserTab, title: Str) { tab.type("Open contest", title) }

// Enters a sheet in a contest whose candidates are Ann, Bo and perhaps Cy.
pub fn enter(
  tab: BrowserTab,
  name: Str,
  source: Str,
  votes: [Int],
  cast: Str? = none,
  batches: [Batch] = [],
  reason: Str? = none,
) {
  names: List<Text> = ["Ann", "Bo", "Cy"]
  tab.click("Open {name}")
  tab.click("Enter the {source}")
  type_votes(tab, "Votes", votes, names)
  if cast is some(typed) { tab.type("Ballots cast", typed) }
  for at, batch in batches {
    tab.click("Add a batch subtotal")
    tab.type("Name of batch {at + 1}", batch.name)
    type_votes(tab, "Batch {at + 1}", batch.votes.map(count => Int(count)), names)
  }

  if reason is some(typed) { save_with_reason(tab, typed) } else { tab.click("Save") }
}

pub fn save_with_reason(tab: BrowserTab, reason: Str) {
  tab.type("Reason for the change", reason)
  tab.click("Save")
}

// Changes one field of the open precinct's "phoned figures", "signed tally" or "ballots cast".
pub fn amend(tab: BrowserTab, form: Str, field: Str, typed: Str, reason: Str = "Misread.") {
  tab.click("Amend the {form}")
  tab.type(field, typed)
  save_with_reason(tab, reason)
}

// Opens the import's dialog and fills it in, but doesn't submit it.
pub fn paste_rows(tab: BrowserTab, rows: Str, source: Str = "Signed tally") {
  tab.click("Import figures")
  tab.type("Where they came from", source)
  tab.type("Rows", rows)
}

pub fn withdraw(tab: BrowserTab, source: Str, reason: Str = "This was another precinct's.") {
  tab.click("Amend the {source}")
  tab.type("Reason for the change", reason)
  tab.click("Wrong precinct? Withdraw these figures")
}

// Turns to the default log, and returns each entry's action, followed by its changes.
pub fn printed(tab: BrowserTab) -> List<Text> {
  tab.click("Correction log")
  tab.texts(css(".log :is(.summary, .change)"))
}

// The same for the full log, which has the first entries too.
pub fn printed_in_full(tab: BrowserTab) -> List<Text> {
  tab.click("Correction log")
  tab.click("Include the first entry of each call and tally")
  tab.texts(css(".log :is(.summary, .change)"))
}

// `number` is the candidate's place in the list, from 1.
pub fn rename(tab: BrowserTab, number: Int, from: Str, to: Str, reason: Str? = none) {
  tab.type("Candidate {number}", to)
  if reason is some(typed) { tab.type("Reason for renaming {from}", typed) }
  tab.click("Rename {from}")
}

// Gives a file to the import's dialog or to the Contest screen, whichever is open.
pub fn open_file(tab: BrowserTab, name: Str, content: [u8]) {
  tab.add_file(name, if name.ends_with(".csv") { "text/csv" } else { "application/json" }, content)
  tab.type(css("input[type=file]"), name)
}

pub fn open_backup(text: Str) -> BrowserTab {
  tab = open_tab("/?screen=contest")
  open_file(tab, "backup.json", text.bytes)
  tab
}

// Saves a backup, replaces the election with the sample, and then opens the backup.
pub fn restore_from_backup(tab: BrowserTab) {
  tab.click("Contest")
  tab.click("Save a backup")
  tab.click("Start the sample afresh")
  tab.click("Replace it")
  tab.click("Contest")
  expect tab.texts(css(".contests li > div")) == ["Alder County Sheriff"]
  open_file(tab, "backup.json", tab.downloads()[0].text().bytes)
}

// An earlier version of the page saved this. North's first tally amends its ballots cast, and South
// is settled on a tally that has ten votes more than its call.
pub const earlier_backup: Str = embed "../earlier_saves/earlier_backup.json"
