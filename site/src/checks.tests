import ./ballots { Count, Votes }
import ./fixtures { report }

fn checklist(phoned: Votes?, tally: Votes?, cast: Count? = 1000) -> List<Text> {
  var race = Contest("Mayor", ["Ann", "Bo", "Cy"], 1, ["Mill"])
  report(edit race, "Mill", phoned, tally, cast)
  run(race, race.precincts[0])
    .filter(check => check.outcome is not :no_sign | :within)
    .map(check => "{check.outcome.label}: {check.detail}")
}

test "each unexplained row is named, beside what fits" {
  expect checklist([14, 200, 9], [41, 170, 30]) == [
    "Fits: Ann has 14 by phone and 41 on the tally.",
    "Unexplained: Bo has 200 by phone and 170 on the tally. Cy has 9 by phone and 30 on the tally.",
  ]
}

test "a shift says which way it went" {
  expect checklist([90, 7, 0], [90, 40, 7])
    == ["Fits: The tally's figure for Cy is one row higher in the phoned figures."]
}

test "a batch fits only if a subtotal or the whole precinct confirms it" {
  expect checklist([50, 30, 2], [100, 60, 4])
    == ["Fits: The 82 extra in the signed tally are the whole precinct over again."]
  expect checklist([51, 55, 2], [50, 30, 2], cast: 90)[0]
    == "Possible: The 26 extra in the phoned figures overrun the ballots, but no batch subtotal confirms it."
}

test "one vote too many exceeds the ballots, in either source" {
  expect checklist([5, 4, 1], [5, 4, 1], cast: 10).is_empty()
  expect checklist([5, 4, 1], none, cast: 9)
    == ["Exceeded: 9 ballots can hold up to 9 votes. That leaves 1 too many in the phoned figures."]
  expect checklist(none, [5, 4, 1], cast: 9)
    == ["Exceeded: 9 ballots can hold up to 9 votes. That leaves 1 too many in the signed tally."]
  expect checklist([5, 4, 1], none, cast: none)
    == ["Not entered: Use Amend to add the poll book's count."]
}
