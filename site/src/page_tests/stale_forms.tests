// What becomes of a form that's left open while another tab works. The forms differ in what they
// refuse, as staleness.stet says, so these are a sheet's tests, then a recount's, then an import's.
import test_tabs { BrowserTab, css, open_tab }
import ./steps {
  add_contest, amend, enter, open_desk, open_election, open_with_north_call, out_of_date,
  paste_rows, printed, problems, rename, save_with_reason, settle, totals_shown, type_votes,
  withdraw,
}
import ./three_contest_steps {
  ballots_in_row, expect_still_settled, first_recount, in_each, logs, north_statuses,
  open_recounted, open_tallied, open_typed_call, settle_in,
}

with test_tabs

test "a form that was left open doesn't put back a figure that another tab has mended" {
  (slow, quick) = (open_tab("/?precinct=Cedar+Flats"), open_tab("/?precinct=Cedar+Flats"))
  slow.click("Amend the phoned figures")
  amend(quick, "phoned figures", "Votes: Tom Lindqvist", "262")

  slow.type("Votes: Sam Whitlock", "8")
  save_with_reason(slow, "Misread.")
  expect totals_shown(quick) == ["2,992", "2,968", "525", "124"]
  expect problems(slow) == [out_of_date]
}

test "a form is refused just when it would replace something that it hasn't seen" {
  set_time_limit(120s)
  (source, field, clashes) = each(
    ("signed tally", "Votes: Tom Lindqvist", true),
    ("signed tally", "Batch 2: Tom Lindqvist", true),
    ("phoned figures", "Ballots cast", true),
    ("phoned figures", "Votes: Tom Lindqvist", false),
  )
  withdraws = each(false, true)
  (slow, quick) = (open_tab("/?precinct=Riverside"), open_tab("/?precinct=Riverside"))
  slow.click("Amend the signed tally")
  amend(quick, source, field, "999")

  slow.type("Votes: Sam Whitlock", "16")
  slow.type("Reason for the change", "Misread.")
  slow.click(if withdraws { "Wrong precinct? Withdraw these figures" } else { "Save" })

  quick.click("Amend the {source}")
  expect quick.value(field) == "999"
  expect problems(slow).has(out_of_date) == clashes
  expect slow.is_visible("Save") == clashes
}

test "a form that was left open doesn't bring back ballots cast that another tab has withdrawn" {
  slow = open_election("Ann\nBo\nCy", "P")
  enter(slow, "P", "phoned figures", [310, 250, 3], cast: "570")
  slow.click("Enter the signed tally")
  type_votes(slow, "Votes", [200, 19, 5], names: ["Ann", "Bo", "Cy"])
  withdraw(open_tab("/"), "phoned figures")
  slow.click("Save")
  expect problems(slow) == [out_of_date]
}

test "an amendment is refused if another tab has settled the precinct meanwhile" {
  (first, second) = (open_tab("/"), open_tab("/"))
  first.click("Amend the signed tally")
  (field, why) = each(
    ("Ballots cast", ", with more votes than 100 ballots can hold"),
    ("Votes: Sam Whitlock", ""),
  )
  first.type(field, "100")
  first.type("Reason for the change", "Poll book")
  settle(second, "Millbrook", "Tally figures")
  first.click("Save")
  expect problems(first) == [
    "Millbrook is settled in Alder County Sheriff{why}. Reopen it there before making this change.",
  ]
}

test "two tabs can each enter their own contests, but neither withdraws what it hasn't seen" {
  slow = open_typed_call()
  quick = open_tab("/?precinct=North")
  quick.click("Enter the phoned figures")
  type_votes(quick, "Levy", [290, 260], names: ["Yes", "No"])
  quick.click("Save")

  withdraws = each(false, true)
  slow.type("Reason for the change", "Wrong precinct.")
  slow.click(if withdraws { "Wrong precinct? Withdraw these figures" } else { "Save" })
  expect problems(slow).any(said => said.starts_with("Another tab has changed")) == withdraws
  expect in_each(quick, ".bars strong")
    == if withdraws {
      ["0 / 0", "0 / 0 / 0", "290 / 260"]
    } else {
      ["310 / 250", "400 / 380 / 350", "290 / 260"]
    }
}

test "a sheet is refused whole if another tab has removed one of its contests" {
  slow = open_typed_call()
  quick = open_tab("/?screen=contest")
  quick.click("Remove the contest Council")
  quick.click("Remove it")
  expect slow.is_visible("Council has been removed in another tab.")
  slow.click("Save")
  expect problems(slow).size == 1 and slow.texts(css(".bars strong")) == ["0", "0"]
}

test "a sheet is refused whole if another tab has taken its precinct out of one of its contests" {
  slow = open_election()
  add_contest(slow, "Levy", "Yes\nNo")
  open_desk(slow, "Sheriff")
  slow.click("Open South")
  slow.click("Enter the phoned figures")
  slow.type("Ballots cast", "45")
  type_votes(slow, "Sheriff", [20, 19], names: ["Ann", "Bo"])
  type_votes(slow, "Levy", [25, 15], names: ["Yes", "No"])

  open_tab("/?screen=contest&contest=Levy").click("Remove South")
  slow.click("Save")
  expect problems(slow) == ["That precinct is no longer in the contest."]
  expect open_tab("/?contest=Sheriff&precinct=South").is_visible("Unsettled: no figures")
}

// Adds Mayor, opens North's form from Sheriff's desk, and fills in all but Mayor's votes.
fn open_with_mayor(source: Str, candidates: Str) -> BrowserTab {
  tab = open_election(precincts: "North")
  add_contest(tab, "Mayor", candidates)
  open_desk(tab, "Sheriff")
  tab.click("Enter the {source}")
  tab.type("Ballots cast", "45")
  type_votes(tab, "Sheriff", [20, 19], names: ["Ann", "Bo"])
  tab
}

fn open_mayors_lists() -> BrowserTab { open_tab("/?screen=contest&contest=Mayor") }

fn replace_mayor(tab: BrowserTab, candidates: Str) {
  tab.click("Remove the contest Mayor")
  tab.click("Remove it")
  add_contest(tab, "Mayor", candidates)
}

fn status_in(title: Str) -> List<Text> {
  open_tab("/?contest={title}").texts(css(".panel header .badge"))
}

test "a call is refused whole if another tab has put its candidates in another order" {
  set_time_limit(120s)
  tab = open_with_mayor("phoned figures", "Fay\nGus")
  type_votes(tab, "Mayor", [30, 10], names: ["Fay", "Gus"])

  other = open_mayors_lists()
  if each(false, true) {
    rename(other, 1, "Fay", "Z")
    rename(other, 2, "Gus", "Fay")
    rename(other, 1, "Z", "Gus")
  } else {
    replace_mayor(other, "Gus\nFay")
  }

  expect tab.value("Mayor: Fay") == "30" and tab.value("Mayor: Gus") == "10"
  tab.click("Save")
  expect problems(tab) == [out_of_date]
  for title in ["Sheriff", "Mayor"] { expect status_in(title) == ["Unsettled: no figures"] }
}

test "a contest that's left blank doesn't hold up the others, whatever became of its list" {
  tab = open_with_mayor("phoned figures", "Fay\nGus")
  replace_mayor(open_mayors_lists(), "Gus\nFay")
  tab.click("Save")
  expect status_in("Sheriff") == ["Unsettled: awaiting tally"]
  expect status_in("Mayor") == ["Unsettled: no figures"]
}

table Lineup | names: Text {
  same       | "Fay\nGus"
  reversed   | "Gus\nFay"
  replaced   | "Hal\nGus"
  longer     | "Hal\nFay\nGus"
}

table figure_for(name: Str) -> Int {
  "Fay" => 30
  "Gus" => 10
  else  => 4
}

// The open form's fields under this legend, each with the number that belongs beside its name.
fn fields_of(tab: BrowserTab, legend: Str) -> List<(Text, Text)> {
  share = if legend == "Mayor" { 1 } else { 2 }
  names = tab.texts(css("dialog label:has([aria-label^='{legend}:']) span"))
  names.map(name => ("{legend}: {name}", "{figure_for(name) / share}"))
}

test "each number is saved for the name that it was typed beside, or nothing is saved" {
  set_time_limit(120s)
  (while_typing, when_saved) = (each(Lineup.all), each(Lineup.all))
  tab = open_with_mayor("signed tally", Lineup.same.names)
  tab.click("Add a batch subtotal for Mayor")
  other = open_mayors_lists()
  legends: List<Text> = ["Mayor", "Batch 1 for Mayor"]

  replace_mayor(other, while_typing.names)
  for (field, number) in legends.flat_map(it => fields_of(tab, it)) { tab.type(field, number) }

  replace_mayor(other, when_saved.names)
  tab.click("Save")
  if tab.is_visible("Save") {
    expect problems(tab) == [out_of_date] and when_saved != :same
    for title in ["Sheriff", "Mayor"] { expect status_in(title) == ["Unsettled: no figures"] }

    return
  }

  tab.click("Amend the signed tally")
  saved = legends.flat_map(it => fields_of(tab, it))
  expect saved.size == 2 * when_saved.names.lines().size
  for (field, number) in saved { expect tab.value(field) == number }
}

test "a recount that was left open doesn't undo another tab's" {
  set_time_limit(120s)
  slow = open_recounted()
  slow.click("Amend the ballots cast")
  amend(open_tab("/?precinct=North"), "ballots cast", "Ballots cast", "580", "Five were found")
  for cast in ["590", "575"] {
    slow.type("Ballots cast", cast)
    save_with_reason(slow, "Recounted")
    expect problems(slow) == [out_of_date]
  }

  slow.type("Ballots cast", "580")
  save_with_reason(slow, "Recounted")
  expect not slow.is_visible("Save")
  expect_still_settled("580", "{first_recount} / Ballots cast: 575 → 580 / Five were found")
}

test "a recount that was left open doesn't bring back ballots cast that another tab has withdrawn" {
  slow = open_tallied()
  slow.click("Amend the ballots cast")
  withdraw(open_tab("/?precinct=North"), "phoned figures")
  slow.type("Ballots cast", "575")
  save_with_reason(slow, "Recounted")
  expect problems(slow) == [out_of_date] and ballots_in_row(1) == ["–", "–", "–"]
}

test "another tab's settlement or new contest doesn't stop a recount" {
  set_time_limit(120s)
  slow = open_tallied()
  slow.click("Amend the ballots cast")
  quick = open_tab("/")
  settle_in(quick, "North", ["Sheriff"])
  add_contest(quick, "Bond", "Yes\nNo")
  slow.type("Ballots cast", "575")
  save_with_reason(slow, "Poll book recounted")
  expect logs()[0] == first_recount and north_statuses()[0] == "Settled"
  expect printed(quick) == ["Amended the ballots cast", "Ballots cast: 570 → 575"]
}

test "an import that was left open doesn't undo another tab's recount" {
  set_time_limit(120s)
  slow = open_tallied()
  settle_in(slow, "North", ["Sheriff"])
  paste_rows(slow, "Precinct,Ballots cast\nSouth,54\nNorth,570")
  slow.type("Reason for the change", "Reversed")
  amend(open_tab("/?precinct=North"), "ballots cast", "Ballots cast", "575", "Poll book recounted")
  slow.click("Enter 2 rows")
  expect problems(slow) == [out_of_date] and logs()[0] == first_recount

  slow.type("Rows", "Precinct,Ballots cast\nSouth,54\nNorth,575")
  slow.click("Enter 1 row")
  expect logs()[0] == "{first_recount} / Ballots cast: 45 → 54 / Reversed"
}

test "an import that was left open doesn't undo a withdrawal, or a first entry of ballots cast" {
  slow = open_with_north_call()
  paste_rows(slow, "Precinct,Ballots cast,Ann,Bo\nNorth,570,310,250\nSouth,45,20,19")
  quick = open_tab("/?precinct=North")
  if each(true, false) {
    withdraw(quick, "phoned figures")
  } else {
    paste_rows(quick, "Precinct,Ballots cast\nSouth,54")
    quick.click("Enter 1 row")
    slow.type("Reason for the change", "From the poll book")
  }

  slow.click("Enter 2 rows")
  expect problems(slow) == [out_of_date]
  for name in ["North", "South"] {
    quick.click("Open {name}")
    expect quick.is_visible("Enter the signed tally")
  }
}
