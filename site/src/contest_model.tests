// Plays generated nights, and checks what leaves the page against a plain model. The proofs stop
// short of the CSV, the backup and the wording.
import ./backup
import ./ballots { Count, Votes }
import ./checks
import ./contest { Contest }
import ./election { Election }
import ./fixtures { because, changes_in, sheet }
import ./narration
import ./precinct { Choice, Source }
import ./ranking
import ./spreadsheet
import ./verdict

type Place = mill | dam
type Few = Int where 0 <= it <= 4
type Cast = Int where 3 <= it <= 9

type Act =
  | call([Few; 3])
  | sign([Few; 3], Cast)
  | withdraw(Source)
  | take_call
  | take_tally
  | correct([Few; 3])
  | reopen

type Night = List<(Place, Act)> where it.size <= 30

data Model {
  phoned: Votes? = none,
  tally: Votes? = none,
  cast: Int? = none,
  settled: Votes? = none,
}

fn votes_of(counts: [Few]) -> Votes { counts.map(count => count) }

fn Model.counted(self) -> Votes? { [@settled, @phoned, @tally].filter_map(it => it).first() }

fn fit(votes: Votes, cast: Int, seats: Size) -> Bool {
  votes[0] + votes[1] + votes[2] <= cast * seats and votes.all(count => count <= cast)
}

fn Model.settle(edit self, choice: Votes?, seats: Size) {
  (some(votes), some(cast)) = (choice, @cast) else return
  if @tally is not none and fit(votes, cast, seats) { @settled = votes }
}

fn Model.act(edit self, act: Act, seats: Size) {
  if @settled is some(votes) and act != :reopen {
    // The same tally may bring other ballots cast, if they allow the settled figures.
    :sign(counts, cast) = act else return
    if @tally == votes_of(counts) and fit(votes, cast, seats) { @cast = cast }
    return
  }

  match act {
    :call(counts) => @phoned = votes_of(counts)
    :sign(counts, cast) => (@tally, @cast) = (votes_of(counts), cast)
    :withdraw(:phoned) => (@phoned, @cast) = (none, none)
    :withdraw(:tally) => (@tally, @cast) = (none, none)
    :take_call => @settle(copy @phoned, seats)
    :take_tally => @settle(copy @tally, seats)
    :correct(counts) => @settle(votes_of(counts), seats)
    :reopen => @settled = none
  }
}

fn play(edit race: Contest, name: Str, act: Act) {
  stamp = because("Checked")
  match act {
    :call(counts) => race.enter(name, sheet(:phoned, votes_of(counts)), stamp)
    :sign(counts, cast) => race.enter(name, sheet(:tally, votes_of(counts), cast), stamp)
    :withdraw(source) => race.enter(name, :withdrawal(source), stamp)
    :take_call => race.settle(name, :phoned, stamp)
    :take_tally => race.settle(name, :tally, stamp)
    :correct(counts) => race.settle(name, Choice.corrected(votes_of(counts)), stamp)
    :reopen => race.reopen(name, stamp)
  }
}

fn expect_csv(race: Contest, models: [Model]) {
  lines = spreadsheet.write_totals(race).lines()
  var sums = [0; 3]
  for at, model in models {
    label = if model.settled is none { "Unsettled" } else { "Settled" }
    expect lines[at + 1].starts_with("{Place.all[at].name},{label},")
    if model.counted() is some(votes) {
      expect lines[at + 1].ends_with(",{votes[0]},{votes[1]},{votes[2]}")
      for row, count in votes { sums[row] += count }
    } else {
      expect lines[at + 1].ends_with("nothing yet,,,")
    }
  }

  expect lines[3].ends_with(",{sums[0]},{sums[1]},{sums[2]}")
  expect lines[3].contains("provisional") == models.any(model => model.settled is none)
}

test "the CSV and the backup are right after any night" (night: Night, has_two_seats: Bool) {
  seats = if has_two_seats { 2 } else { 1 }
  var race = Contest("Council", ["Ann", "Bo", "Cy"], seats, ["mill", "dam"])
  var models = [Model {}, Model {}]
  for (place, act) in night {
    // The model ignores the same acts, or else the CSV differs.
    play(edit race, place.name, act) catch _ {}
    models[Int(place)].act(act, seats)
    expect_csv(race, models)
  }

  expect backup.read(backup.write(Election(race))) == Election(race)
  for item in ranking.worklist(race) {
    expect (verdict.stakes(race, item) is not none) == (item.status is :differs | :over_ballots)
    expect checks.run(race, item.place).any(check => check.outcome == :exceeded)
      == (item.status == :over_ballots)
  }

  for entry in race.log {
    if entry.event is :entered(_, _) | :amended(_, _) {
      expect not narration.changes(race.candidates, entry.event).is_empty()
    }
  }
}

fn lines_for_move(was: Votes?, now: Votes?) -> List<Text> {
  var lines = List<Text>()
  for row, name in ["Ann", "Bo", "Cy"] {
    match (was?.get(row), now?.get(row)) {
      (some(from), some(to)) if from != to => lines.push("{name}: {from} → {to}")
      (some(from), none) => lines.push("{name}: {from} → withdrawn")
      (none, some(to)) => lines.push("{name}: {to}")
      else => {}
    }
  }

  lines
}

test "once a precinct is in the count, the default log prints every change to it" (night: Night) {
  var race = Contest("Council", ["Ann", "Bo", "Cy"], 1, ["mill", "dam"])
  var models = [Model {}, Model {}], reported = Set<Place>()
  for (place, act) in night {
    was = models[Int(place)].counted()
    printed_before = narration.corrections(race.log).size
    play(edit race, place.name, act) catch _ {}
    models[Int(place)].act(act, 1)
    now = models[Int(place)].counted()

    printed = narration.corrections(race.log)
    lines = printed[printed_before..].flat_map(entry => changes_in(race, entry))
    if reported.has(place) {
      for line in lines_for_move(was, now) { expect lines.has(line) }
    } else {
      expect printed.size == printed_before
    }

    if now is not none { _ = reported.add(place) }
  }
}

// These are the sheets of one precinct, and none of them changes a figure that's already in.
type Paper = votes(Source, has_ballots: Bool) | ballots_alone(Source) | withdrawal(Source)
type Papers = List<Paper> where it.size <= 12

test "ballots cast go with any sheet, and the default log prints them going and coming back" (
  papers: Papers,
) {
  var race = Contest("Council", ["Ann", "Bo", "Cy"], 1, ["mill"])
  var has_ballots = false, were_withdrawn = false
  for paper in papers {
    had_ballots = has_ballots
    printed_before = narration.corrections(race.log).size
    match paper {
      :votes(source, gives_ballots) => {
        ballots_cast: Count? = if gives_ballots { 9 } else { none }
        race.enter("mill", sheet(source, [3, 2, 1], ballots_cast), because(""))
        has_ballots = has_ballots or gives_ballots
      }
      :ballots_alone(source) => {
        repeated = race.precincts[0].figures.votes(source).map(votes => sheet(source, votes, 9))
        race.enter("mill", repeated else :ballots(9), because(""))
        has_ballots = true
      }
      :withdrawal(source) => {
        race.enter("mill", :withdrawal(source), because("Wrong precinct"))
        has_ballots = false
      }
    }

    expect (race.precincts[0].figures.ballots_cast is not none) == has_ballots
    lines =
      narration.corrections(race.log)[printed_before..].flat_map(entry => changes_in(race, entry))
    if had_ballots and not has_ballots {
      expect lines.has("Ballots cast: 9 → withdrawn")
      were_withdrawn = true
    } else if has_ballots and not had_ballots and were_withdrawn {
      expect lines.has("Ballots cast: 9")
    } else if paper is :ballots_alone(_) {
      expect lines.is_empty()
    }
  }
}
