// Steps for a night of Sheriff, Council and Levy, in North and South. South doesn't vote for the
// council. Each `open_` step goes on from the one above it, and ends on Sheriff's desk.
import test_tabs { BrowserTab, css, open_tab }
import ./steps {
  add_contest, open_desk, open_election, paste_rows, save_with_reason, settle, switch_to,
  type_votes,
}

pub fn open_three_contests() -> BrowserTab {
  tab = open_election()
  add_contest(tab, "Council", "Cy\nDi\nEd", precincts: "North", seats: 2)
  add_contest(tab, "Levy", "Yes\nNo")
  open_desk(tab, "Sheriff")
  tab
}

// North's call is filled in for Sheriff and Council, and its form is left open.
pub fn open_typed_call() -> BrowserTab {
  tab = open_three_contests()
  tab.click("Open North")
  tab.click("Enter the phoned figures")
  tab.type("Ballots cast", "570")
  type_votes(tab, "Sheriff", [310, 250], names: ["Ann", "Bo"])
  type_votes(tab, "Council", [400, 380, 350], names: ["Cy", "Di", "Ed"])
  tab
}

pub fn open_called() -> BrowserTab {
  tab = open_typed_call()
  tab.click("Save")
  tab
}

pub const north_tally = "Precinct,Ballots cast,Sheriff: Ann,Sheriff: Bo,Council: Cy,Council: Di,Council: Ed,Levy: Yes,Levy: No\nNorth,570,310,250,400,308,350,290,260"

pub fn open_tallied() -> BrowserTab {
  tab = open_called()
  paste_rows(tab, "{north_tally}\nSouth,45,20,19,,,,25,15")
  tab.click("Enter 2 rows")
  tab
}

// North is settled in all three contests, and then its 570 ballots are amended to 575.
pub fn open_recounted() -> BrowserTab {
  tab = open_tallied()
  settle_in(tab, "North", ["Sheriff", "Council", "Levy"])
  tab.click("Amend the ballots cast")
  tab.type("Your initials", "JK")
  tab.type("Ballots cast", "575")
  save_with_reason(tab, "Poll book recounted")
  tab
}

// What that adds to each of `logs()`.
pub const first_recount = "Signed. / Ballots cast: 570 → 575 / Poll book recounted"

// Nothing has changed since `open_recounted`, unless it's North's ballots cast and their log.
pub fn expect_still_settled(cast: Text, log: Text) {
  expect north_statuses() == ["Settled", "Settled", "Settled"]
  expect ballots_in_row(1) == [cast, cast, cast]
  expect totals() == ["330 / 269", "400 / 308 / 350", "315 / 275"]
  expect logs() == [log, "Di: 380 → 308 / {log}", log]
}

pub fn settle_in(tab: BrowserTab, name: Str, titles: [Text]) {
  for title in titles {
    switch_to(tab, title)
    settle(tab, name, "Tally figures", "Signed.")
  }

  switch_to(tab, "Sheriff")
  tab.click("Open {name}")
}

// Visits Sheriff, Council and Levy on the screen that's open, and returns what each shows there.
pub fn in_each(tab: BrowserTab, selector: Str) -> List<Text> {
  ["Sheriff", "Council", "Levy"].map(title => {
    switch_to(tab, title)
    tab.texts(css(selector)).join(" / ")
  })
}

// The rest of these do that in another tab.
pub fn totals() -> List<Text> { in_each(open_tab("/?screen=log"), ".closing dd") }

pub fn logs() -> List<Text> {
  in_each(open_tab("/?screen=log"), ".log :is(.change, .reason:not(:empty))")
}

pub fn north_statuses() -> List<Text> {
  in_each(open_tab("/?precinct=North"), ".panel header .badge")
}

// What the county's table shows for the precinct in its first or second row.
pub fn ballots_in_row(row: Int) -> List<Text> {
  in_each(open_tab("/?screen=totals"), "tbody tr:nth-child({row}):not(.sum) > :last-child")
}
