import ./fixtures { because, report }

fn three_way(seats: Size = 1) -> Contest {
  Contest("Council", ["Ann", "Bo", "Cy"], seats, ["Mill", "Dam"])
}

test "losses and gains don't cancel, since each precinct is settled by itself" {
  var race = three_way()
  report(edit race, "Mill", [100, 90, 5], [90, 100, 5])
  report(edit race, "Dam", [50, 45, 5], [80, 45, 5])
  expect closest(race)
    == Gap { leader: 0, challenger: 1, margin: 15, most_lost: 20, most_gained: 30 }

  race.settle("Mill", :phoned, because("The sheet was filled in wrongly"))
  expect not closest(race).is_in_doubt()
}

test "a threat from third place is the gap to watch" {
  var race = three_way()
  report(edit race, "Mill", [100, 90, 19], [100, 90, 190])
  expect closest(race)
    == Gap { leader: 0, challenger: 2, margin: 81, most_lost: 171, most_gained: 0 }
}

test "with two seats, the order of the winners doesn't matter" {
  var race = three_way(seats: 2)
  report(edit race, "Mill", [100, 90, 20], [90, 100, 20])
  expect gaps(race).map(gap => (gap.leader, gap.challenger)) == [(0, 2), (1, 2)]
  expect not closest(race).is_in_doubt()
}

test "votes beyond the ballots are at risk, even when both sets agree" {
  var race = three_way()
  report(edit race, "Mill", [100, 90, 20], [100, 90, 20], cast: 200)
  expect closest(race).most_lost == 10 and closest(race).is_in_doubt()
}

test "when the ballots allow neither set, the excess comes on top of the difference" {
  var race = three_way()
  report(edit race, "Mill", [100, 90, 20], [100, 95, 20], cast: 200)
  expect closest(race).most_lost == 5 + 15
}

test "nobody can lose more votes in a precinct than they have there" {
  var race = three_way()
  report(edit race, "Mill", [100, 90, 20], none, cast: 10)
  expect (closest(race).most_lost, closest(race).most_gained) == (100, 90)
}
