// Steps that several page tests take.
import test_tabs { BrowserTab, css, open_tab }
import ./precinct { Batch }

pub const sample_totals: List<Text> = ["2,992", "2,932", "525", "124"]

pub fn totals_shown(tab: BrowserTab) -> List<Text> { tab.texts(css(".bars strong")) }

pub fn problems(tab: BrowserTab) -> List<Text> { tab.texts(css(".alert.danger")) }

pub fn settle(tab: BrowserTab, name: Str, basis: Str, reason: Str = "Checked with the judge.") {
  tab.click("Open {name}")
  tab.click(basis)
  tab.type("Reason", reason)
  tab.click("Settle {name}")
}

const sample_names: List<Text> = ["Maya Okafor", "Tom Lindqvist", "Ruth Delgado", "Sam Whitlock"]

pub fn type_votes(tab: BrowserTab, legend: Str, votes: [Int], names: [Text] = sample_names) {
  for row, count in votes { tab.type("{legend}: {names[row]}", "{count}") }
}

pub fn start_contest(
  tab: BrowserTab,
  candidates: Str,
  precincts: Str,
  seats: Int = 1,
  title: Str = "Council",
) {
  tab.click("Start a new election")
  create_contest(tab, title, candidates, precincts, seats)
}

// The new contest has all of the election's precincts, unless some are given.
pub fn add_contest(
  tab: BrowserTab,
  title: Str,
  candidates: Str,
  precincts: Str? = none,
  seats: Int = 1,
) {
  tab.click("Contest")
  tab.click("Add a contest")
  create_contest(tab, title, candidates, precincts, seats)
}

fn create_contest(tab: BrowserTab, title: Str, candidates: Str, precincts: Str?, seats: Int) {
  tab.type("Name of the contest", title)
  tab.type("Candidates", candidates)
  tab.type("Seats", "{seats}")
  if precincts is some(lines) { tab.type("Precincts", lines) }
  tab.click("Create the contest")
}

pub fn switch_to(tab: BrowserTab, title: Str) { tab.type("Open contest", title) }

// Enters a sheet in a contest whose candidates are Ann, Bo and perhaps Cy.
pub fn enter(
  tab: BrowserTab,
  name: Str,
  source: Str,
  votes: [Int],
  cast: Str? = none,
  batches: [Batch] = [],
) {
  names: List<Text> = ["Ann", "Bo", "Cy"]
  tab.click("Open {name}")
  tab.click("Enter the {source}")
  type_votes(tab, "Votes", votes, names)
  if cast is some(typed) { tab.type("Ballots cast", typed) }
  for at, batch in batches {
    tab.click("Add a batch subtotal")
    tab.type("Name of batch {at + 1}", batch.name)
    type_votes(tab, "Batch {at + 1}", batch.votes.map(count => Int(count)), names)
  }

  tab.click("Save")
}

// Opens the import's dialog and fills it in, but doesn't submit it.
pub fn paste_tallies(tab: BrowserTab, rows: Str) {
  tab.click("Import figures")
  tab.type("Where they came from", "Signed tally")
  tab.type("Rows", rows)
}

pub fn withdraw(tab: BrowserTab, source: Str) {
  tab.click("Amend the {source}")
  tab.type("Reason for the change", "This was another precinct's.")
  tab.click("Wrong precinct? Withdraw these figures")
}

// Turns to the default log, and returns each entry's action, followed by its changes.
pub fn printed(tab: BrowserTab) -> List<Text> {
  tab.click("Correction log")
  tab.texts(css(".log :is(.summary, .change)"))
}

// `number` is the candidate's place in the list, from 1.
pub fn rename(tab: BrowserTab, number: Int, from: Str, to: Str, reason: Str? = none) {
  tab.type("Candidate {number}", to)
  if reason is some(typed) { tab.type("Reason for renaming {from}", typed) }
  tab.click("Rename {from}")
}

// Starts an election of Sheriff, Council and Levy, with no figures, and opens Sheriff's desk. South
// doesn't vote for the council.
pub fn start_three_contests(tab: BrowserTab) {
  start_contest(tab, "Ann\nBo", "North\nSouth", title: "Sheriff")
  add_contest(tab, "Council", "Cy\nDi\nEd", precincts: "North", seats: 2)
  add_contest(tab, "Levy", "Yes\nNo")
  switch_to(tab, "Sheriff")
  tab.click("Desk")
}

// Fills in North's call for Sheriff and Council, and leaves the form open.
pub fn type_north_call(tab: BrowserTab) {
  tab.click("Open North")
  tab.click("Enter the phoned figures")
  tab.type("Ballots cast", "570")
  type_votes(tab, "Sheriff", [310, 250], names: ["Ann", "Bo"])
  type_votes(tab, "Council", [400, 380, 350], names: ["Cy", "Di", "Ed"])
}

// Visits Sheriff, Council and Levy on the screen that's open, and returns what each shows there.
pub fn in_each(tab: BrowserTab, selector: Str) -> List<Text> {
  ["Sheriff", "Council", "Levy"].map(title => {
    switch_to(tab, title)
    tab.texts(css(selector)).join(" / ")
  })
}

// An earlier version of the page saved this. North's first tally amends its ballots cast, and South
// is settled on a tally that has ten votes more than its call.
const earlier_backup: Str = embed "earlier_backup.json"

pub fn open_earlier_backup() -> BrowserTab {
  tab = open_tab("/?screen=contest")
  tab.add_file("earlier.json", "application/json", earlier_backup.bytes)
  tab.type(css("input[type=file]"), "earlier.json")
  tab
}
