// Steps that several page tests take.
import test_tabs { BrowserTab, css }

pub const sample_totals: List<Text> = ["2,992", "2,932", "525", "124"]

pub fn totals_shown(tab: BrowserTab) -> List<Text> { tab.texts(css(".bars strong")) }

pub fn problems(tab: BrowserTab) -> List<Text> { tab.texts(css(".alert.danger")) }

pub fn settle(tab: BrowserTab, name: Str, basis: Str, reason: Str = "Checked with the judge.") {
  tab.click("Open {name}")
  tab.click(basis)
  tab.type("Reason", reason)
  tab.click("Settle {name}")
}

const sample_names: List<Text> = ["Maya Okafor", "Tom Lindqvist", "Ruth Delgado", "Sam Whitlock"]

pub fn type_votes(tab: BrowserTab, legend: Str, votes: [Int], names: [Text] = sample_names) {
  for row, count in votes { tab.type("{legend}: {names[row]}", "{count}") }
}

pub fn start_contest(tab: BrowserTab, candidates: Str, precincts: Str, seats: Int = 1) {
  tab.click("Start a new contest")
  tab.type("Name of the contest", "Council")
  tab.type("Candidates", candidates)
  tab.type("Seats", "{seats}")
  tab.type("Precincts", precincts)
  tab.click("Create the contest")
}
