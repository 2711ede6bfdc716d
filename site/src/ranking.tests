import ./ballots { Votes }
import ./fixtures { because, report }

fn order(race: Contest) -> List<Text> {
  worklist(race).map(item => "{item.name} {item.priority.name}")
}

test "a small difference that could alter the lead comes before a large one that can't" {
  var race = Contest("Mayor", ["Ann", "Bo", "Cy"], 1, ["A", "B", "C", "D", "E", "F", "G"])
  report(edit race, "A", [10, 10, 1], [10, 10, 1])
  race.settle("A", :tally, because("Agrees"))
  report(edit race, "B", [16, 10, 1], none)
  report(edit race, "C", [300, 300, 1], [300, 300, 1])
  report(edit race, "D", [10, 10, 19], [10, 10, 191])
  report(edit race, "E", [19, 19, 1], [91, 19, 1])
  report(edit race, "F", [10, 10, 1], [10, 15, 1])
  report(edit race, "G", [10, 10, 1], [7, 13, 1])

  expect order(race)
    == ["G decisive", "F contributing", "E minor", "D minor", "C ready", "B waiting", "A done"]
}

test "any difference that would break a tie is decisive" {
  var race = Contest("Mayor", ["Ann", "Bo", "Cy"], 1, ["A", "B", "C"])
  report(edit race, "A", [10, 10, 1], [10, 10, 9])
  report(edit race, "B", [10, 10, 1], [11, 10, 1])
  report(edit race, "C", [10, 10, 1], [10, 12, 1])
  expect order(race) == ["C decisive", "B decisive", "A minor"]
}

test "differences that don't touch the lead are ranked by their size" {
  var race = Contest("Mayor", ["Ann", "Bo", "Cy"], 1, ["A", "B"])
  report(edit race, "A", [90, 80, 1], [90, 80, 3])
  report(edit race, "B", [90, 80, 9], [90, 80, 1])
  expect order(race) == ["B minor", "A minor"]
}

// Small counts make for many ties and near ties.
type Few = Int where 0 <= it <= 6
type Pair { phoned: [Few; 4], tally: [Few; 4] }

// For each candidate, says whether they hold a seat outright, and whether they at least tie for
// one, once the precincts whose bits are set in `switched` have gone over to their tallies.
fn outcome(pairs: [Pair], switched: Int, seats: Size) -> List<(Bool, Bool)> {
  var sums = [0; 4]
  for at, pair in pairs {
    for row in 0..4 {
      sums[row] += if ((switched >> at) & 1) == 1 { pair.tally[row] } else { pair.phoned[row] }
    }
  }

  ranked = sums.sorted().reversed()
  sums.map(sum => (sum > ranked[seats], sum >= ranked[seats - 1]))
}

test "the ranking agrees with trying every way to settle" (pairs: [Pair; 3]) {
  seats = each(1, 2)
  var race = Contest("Council", ["Ann", "Bo", "Cy", "Di"], seats, ["0", "1", "2"])
  for at, pair in pairs {
    phoned: Votes = pair.phoned.map(count => count)
    tally: Votes = pair.tally.map(count => count)
    report(edit race, "{at}", phoned, tally)
  }

  alters =
    List.filled_by(8, switched => outcome(pairs, switched, seats) != outcome(pairs, 0, seats))
  expect lead.closest(race).is_in_doubt() == alters.has(true)
  for item in worklist(race) {
    at = item.name.to_int() else panic("the names are numbers")
    expect (item.priority == :decisive) == alters[1 << at]
  }
}
