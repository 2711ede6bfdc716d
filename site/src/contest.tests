import ./ballots { Count, Votes }
import ./fixtures { because, report, sheet }

fn mill(phoned: Votes?, tally: Votes?, cast: Count?) -> Contest {
  var race = Contest("Mayor", ["Ann", "Bo"], 1, ["Mill"])
  report(edit race, "Mill", phoned, tally, cast)
  race
}

test "a precinct can be settled only on figures that its ballots allow" {
  var race = mill([61, 30], [16, 30], 50)
  expect race.settle("Mill", :phoned, because("Sure")) fails Refusal.over_ballots
  expect race.settle("Mill", :corrected([21, 30]), because("Recount")) fails Refusal.over_ballots
  expect race.settle("Mill", :corrected([20]), because("Recount")) fails Refusal.wrong_rows
  race.settle("Mill", :corrected([20, 30]), because("Recount"))
  expect race.precincts[0].counted() == [20, 30]
}

test "settling takes the tally, the ballots cast and a reason" {
  var no_tally = mill([6, 3], none, 10)
  expect no_tally.settle("Mill", :phoned, because("Sure")) fails Refusal.needs_tally
  var no_ballots = mill([6, 3], [6, 3], none)
  expect no_ballots.settle("Mill", :tally, because("Sure")) fails Refusal.needs_ballots
  var no_call = mill(none, [6, 3], 10)
  expect no_call.settle("Mill", :phoned, because("Sure")) fails Refusal.needs_figures
  expect no_call.settle("Mill", :tally, because(" \n")) fails Refusal.needs_reason
  expect no_call.settle("Dam", :tally, because("Sure")) fails Refusal.unknown_precinct
}

test "a settled precinct's votes, and the ballots that they need, are locked until it's reopened" {
  var race = mill([61, 30], [16, 30], 100)
  fewer_ballots = sheet(:tally, [16, 30], cast: 10)
  expect race.reopen("Mill", because("Again")) fails Refusal.not_settled
  race.settle("Mill", :tally, because("Reversed"))
  expect race.settle("Mill", :phoned, because("Twice")) fails Refusal.already_settled
  expect race.enter("Mill", fewer_ballots, because("Poll book")) fails Refusal.over_ballots
  for update in [
    sheet(:tally, [17, 30], cast: 101),
    sheet(:tally, [16, 30], cast: 10, batches: [precinct.Batch { name: "Mail", votes: [1, 2] }]),
    sheet(:phoned, [16, 30]),
    :withdrawal(:phoned),
  ] {
    expect race.enter("Mill", update, because("Misread")) fails Refusal.already_settled
  }

  expect race.reopen("Mill", because("")) fails Refusal.needs_reason

  race.reopen("Mill", because("Poll book"))
  expect race.precincts[0].counted() == [61, 30]
  expect race.enter("Mill", fewer_ballots, because("")) fails Refusal.needs_reason
  race.enter("Mill", fewer_ballots, because("Poll book"))
  expect race.log.map(entry => entry.stamp.reason) == ["", "", "Reversed", "Poll book", "Poll book"]
}

test "a settled precinct's ballots cast can fall as far as the settled figures allow" {
  // With two seats, the limit may be the sum or one candidate's votes. The call and the tally are
  // over it, but weren't chosen.
  (votes, least) = each(([30, 30, 21], 41), ([45, 10, 5], 45))
  var race = Contest("Council", ["Ann", "Bo", "Cy"], 2, ["Mill"])
  report(edit race, "Mill", [90, 80, 7], [90, 8, 70], 100)
  race.settle("Mill", :corrected(votes.map(count => count)), because("Recount"))
  fewest = sheet(:tally, [90, 8, 70], cast: least)
  too_few = sheet(:tally, [90, 8, 70], cast: least - 1)
  expect race.enter("Mill", too_few, because("Poll book")) fails Refusal.over_ballots
  expect race.enter("Mill", fewest, because(" ")) fails Refusal.needs_reason
  race.enter("Mill", fewest, because("Poll book"))
  expect race.precincts[0].is_settled() and race.precincts[0].figures.ballots_cast == least
}

test "entering the same sheet twice logs it once" {
  var race = mill([6, 3], none, 10)
  race.enter("Mill", sheet(:phoned, [6, 3]), because(""))
  expect race.log.size == 1
}

test "a saved contest that was edited to break the ballots rule can't be read" {
  var race = mill([6, 3], [6, 3], 777)
  race.settle("Mill", :tally, because("Agrees"))
  saved = json.encode(race)
  expect json.try_decode<Contest>(saved) == race
  expect json.try_decode<Contest>(saved.replace("777", "8")) is none
}

test "a saved contest that was edited to repeat a precinct's name can't be read" {
  saved = json.encode(Contest("Mayor", ["Ann", "Bo"], 1, ["Mill", "Dam", "Ford"]))
  expect json.try_decode<Contest>(saved.replace("Ford", "Weir")) is not none
  expect json.try_decode<Contest>(saved.replace("Ford", "Mill")) is none
}

test "a saved contest whose count was edited, and no longer matches its log, can't be read" {
  saved = json.encode(mill([61, 30], [16, 30], 100))
  (figures, some(entries)) = saved.cut_text(`"log"`) else panic("the log is saved")
  expect json.try_decode<Contest>(saved.replace("61", "62")) is not none
  expect json.try_decode<Contest>(figures.replace("61", "62") + `"log"` + entries) is none
}

table Name | text: Text | person: Int {
  ann      | "Ann"      | 0
  shouted  | " ANN"     | 0
  bo       | "Bo"       | 1
  cy       | "Cy"       | 2
  di       | "Di"       | 3
}

type Row = Int where 0 <= it <= 1
type Step = rename(Row, Name, has_reason: Bool) | ballots_alone | call | withdraw
type Steps = List<Step> where it.size <= 20

test "a renaming is refused just when it lacks a reason or takes a rival's name" (steps: Steps) {
  var race = Contest("Mayor", ["Ann", "Bo"], 1, ["Mill"])
  var names = [Name.ann, Name.bo], has_votes = false, have_had = Set<(Int, Int)>()
  for step in steps {
    match step {
      :rename(row, name, has_reason) => {
        rival = 1 - row
        is_rivals = names[rival].person == name.person or have_had.has((rival, name.person))
        if name == names[row] or (not is_rivals and (has_reason or not has_votes)) {
          names[row] = name
        }

        race.rename_candidate(
          row,
          name.text,
          because(if has_reason { "Spelling" } else { " " }),
        ) catch _ {}
      }
      :ballots_alone => race.enter("Mill", :ballots(9), because(""))
      :call => {
        race.enter("Mill", sheet(:phoned, [2, 1]), because(""))
        has_votes = true
      }
      :withdraw => race.enter("Mill", :withdrawal(:phoned), because("Wrong"))
    }

    expect race.candidates == names.map(name => name.text)
    if has_votes {
      for row, name in names { _ = have_had.add((row, name.person)) }
    }
  }
}
