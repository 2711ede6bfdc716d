// What becomes of a half-typed sheet when another tab changes a contest's list of candidates.
import test_tabs { BrowserTab, css, open_tab }
import ./steps { add_contest, open_election, out_of_date, problems, rename, switch_to, type_votes }

with test_tabs

// Opens North's form from Sheriff's desk, and fills in all but Mayor's votes.
fn open_form(source: Str, candidates: Str) -> BrowserTab {
  tab = open_election(precincts: "North")
  add_contest(tab, "Mayor", candidates)
  switch_to(tab, "Sheriff")
  tab.click("Desk")
  tab.click("Enter the {source}")
  tab.type("Ballots cast", "45")
  type_votes(tab, "Sheriff", [20, 19], names: ["Ann", "Bo"])
  tab
}

fn open_lists() -> BrowserTab { open_tab("/?screen=contest&contest=Mayor") }

fn replace_mayor(tab: BrowserTab, candidates: Str) {
  tab.click("Remove the contest Mayor")
  tab.click("Remove it")
  add_contest(tab, "Mayor", candidates)
}

fn status_in(title: Str) -> List<Text> {
  open_tab("/?contest={title}").texts(css(".panel header .badge"))
}

test "a call is refused whole if another tab has put its candidates in another order" {
  set_time_limit(120s)
  tab = open_form("phoned figures", "Fay\nGus")
  type_votes(tab, "Mayor", [30, 10], names: ["Fay", "Gus"])

  other = open_lists()
  if each(false, true) {
    rename(other, 1, "Fay", "Z")
    rename(other, 2, "Gus", "Fay")
    rename(other, 1, "Z", "Gus")
  } else {
    replace_mayor(other, "Gus\nFay")
  }

  expect tab.value("Mayor: Fay") == "30" and tab.value("Mayor: Gus") == "10"
  tab.click("Save")
  expect problems(tab) == [out_of_date]
  for title in ["Sheriff", "Mayor"] { expect status_in(title) == ["Unsettled: no figures"] }
}

test "a contest that's left blank doesn't hold up the others, whatever became of its list" {
  tab = open_form("phoned figures", "Fay\nGus")
  replace_mayor(open_lists(), "Gus\nFay")
  tab.click("Save")
  expect status_in("Sheriff") == ["Unsettled: awaiting tally"]
  expect status_in("Mayor") == ["Unsettled: no figures"]
}

table Lineup | names: Text {
  same       | "Fay\nGus"
  reversed   | "Gus\nFay"
  replaced   | "Hal\nGus"
  longer     | "Hal\nFay\nGus"
}

table figure_for(name: Str) -> Int {
  "Fay" => 30
  "Gus" => 10
  else  => 4
}

// The open form's fields under this legend, each with the number that belongs beside its name.
fn fields_of(tab: BrowserTab, legend: Str) -> List<(Text, Text)> {
  share = if legend == "Mayor" { 1 } else { 2 }
  names = tab.texts(css("dialog label:has([aria-label^='{legend}:']) span"))
  names.map(name => ("{legend}: {name}", "{figure_for(name) / share}"))
}

test "each number is saved for the name that it was typed beside, or nothing is saved" {
  set_time_limit(120s)
  (while_typing, when_saved) = (each(Lineup.all), each(Lineup.all))
  tab = open_form("signed tally", Lineup.same.names)
  tab.click("Add a batch subtotal for Mayor")
  other = open_lists()
  legends: List<Text> = ["Mayor", "Batch 1 for Mayor"]

  replace_mayor(other, while_typing.names)
  for (field, number) in legends.flat_map(it => fields_of(tab, it)) { tab.type(field, number) }

  replace_mayor(other, when_saved.names)
  tab.click("Save")
  if tab.is_visible("Save") {
    expect problems(tab) == [out_of_date] and when_saved != :same
    for title in ["Sheriff", "Mayor"] { expect status_in(title) == ["Unsettled: no figures"] }

    return
  }

  tab.click("Amend the signed tally")
  saved = legends.flat_map(it => fields_of(tab, it))
  expect saved.size == 2 * when_saved.names.lines().size
  for (field, number) in saved { expect tab.value(field) == number }
}
