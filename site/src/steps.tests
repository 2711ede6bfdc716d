// Steps that several page tests take.
import test_tabs { BrowserTab, css }

pub const sample_totals: List<Text> = ["2,992", "2,932", "525", "124"]

pub fn totals_shown(tab: BrowserTab) -> List<Text> { tab.texts(css(".bars strong")) }

pub fn problems(tab: BrowserTab) -> List<Text> { tab.texts(css(".alert.danger")) }

pub fn settle(tab: BrowserTab, name: Str, basis: Str, reason: Str = "Checked with the judge.") {
  tab.click("Open {name}")
  tab.click(basis)
  tab.type("Reason", reason)
  tab.click("Settle {name}")
}

const sample_names: List<Text> = ["Maya Okafor", "Tom Lindqvist", "Ruth Delgado", "Sam Whitlock"]

pub fn type_votes(tab: BrowserTab, legend: Str, votes: [Int], names: [Text] = sample_names) {
  for row, count in votes { tab.type("{legend}: {names[row]}", "{count}") }
}
