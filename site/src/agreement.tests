import ./fixtures { because, report }

test "only the confirmed precincts that agree, and fit their ballots, are settled together" {
  names: List<Text> = ["Agrees", "Differs", "Over", "No ballots", "No call", "No tally", "Late"]
  var race = Contest("Mayor", ["Ann", "Bo"], 1, names)
  report(edit race, "Agrees", [6, 3], [6, 3], cast: 9)
  report(edit race, "Differs", [6, 3], [3, 6])
  report(edit race, "Over", [6, 3], [6, 3], cast: 8)
  report(edit race, "No ballots", [6, 3], [6, 3], cast: none)
  report(edit race, "No call", none, [6, 3])
  report(edit race, "No tally", [6, 3], none)
  report(edit race, "Late", [6, 3], [6, 3])
  expect ready(race) == ["Agrees", "Late"]

  settle(edit race, names.filter(name => name != "Late"), because(reason))
  expect race.precincts.filter(p => p.is_settled()).map(p => p.name) == ["Agrees"]
  expect race.precincts[0].choice is some(:tally)
}
