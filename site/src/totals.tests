import ./fixtures { because, report }

test "the totals add the chosen figures, and say how much is unsettled" {
  var race = Contest("Mayor", ["Ann", "Bo"], 1, ["Mill", "Dam", "Ford", "Weir"])
  report(edit race, "Mill", [61, 30], [16, 30])
  report(edit race, "Dam", [100, 200], none)
  report(edit race, "Ford", none, [1, 2])
  expect county(race).map(total => (total.votes, total.unsettled)) == [(162, 162), (232, 232)]

  race.settle("Mill", :tally, because("Reversed"))
  expect county(race).map(total => (total.votes, total.unsettled)) == [(117, 101), (232, 202)]
}
