import ./fixtures { sheet }

const both = Figures { phoned: [61, 30], tally: [16, 30], ballots_cast: 100 }

fn status_of(figures: Figures) -> Status { Precinct { name: "Mill", figures }.status(1) }

test "the phoned figures are counted until staff choose" {
  expect both.provisional() == [61, 30]
  expect both.chosen(:tally) == [16, 30]
  expect both.chosen(:corrected([17, 30])) == [17, 30]
  expect Figures { tally: [16, 30] }.provisional() == [16, 30]
  expect Figures {}.provisional() is none
}

test "each status follows from what has been entered" {
  expect status_of(Figures {}) == :unreported
  expect status_of(Figures { ..both, tally: none }) == :awaiting_tally
  expect status_of(Figures { ..both, phoned: none }) == :tally_only
  expect status_of(Figures { ..both, phoned: [16, 30] }) == :agrees
  expect status_of(both) == :differs
  expect status_of(Figures { ..both, ballots_cast: 90 }) == :over_ballots
}

test "figures that agree are still checked against the ballots" {
  expect status_of(Figures { phoned: [6, 5], tally: [6, 5], ballots_cast: 10 }) == :over_ballots
}

test "only a sheet that replaces a count is an amendment" {
  expect not Figures {}.is_amended_by(sheet(:tally, [1, 2], cast: 3))
  expect not both.is_amended_by(sheet(:tally, [16, 30]))
  expect both.is_amended_by(sheet(:tally, [17, 30]))
  expect both.is_amended_by(:withdrawal(:tally))
  expect both.is_amended_by(sheet(:tally, [16, 30], cast: 101))
}

fn adds_up(subtotals: [Votes], cast: Count? = none, seats: Size = 1) -> Bool {
  batches = subtotals.map(votes => Batch { name: "Box", votes })
  Figures { tally: [6, 4, 2], ballots_cast: cast, batches }.tally_adds_up(seats)
}

test "a tally adds up if two or more different subtotals sum to it in every row" {
  expect adds_up([[5, 3, 2], [1, 1, 0]])
  expect adds_up([[4, 0, 0], [0, 4, 0], [2, 0, 2]])
  expect not adds_up([]) and not adds_up([[6, 4, 2]])
  expect not adds_up([[1, 1, 0], [4, 2, 2], [1, 1, 0]])
  expect not adds_up([[5, 3, 1], [1, 1, 0]]) and not adds_up([[5, 3, 3], [1, 1, 0]])
  expect not adds_up([[3, 5, 2], [1, 1, 0]])
  expect not Figures {}.tally_adds_up(1)
}

test "subtotals with no votes neither help a tally to add up, nor stop it" {
  expect not adds_up([[6, 4, 2], [0, 0, 0]])
  expect adds_up([[0, 0, 0], [5, 3, 2], [0, 0, 0], [1, 1, 0]])
}

test "a tally that's over its ballots doesn't add up" {
  subtotals: List<Votes> = [[5, 3, 2], [1, 1, 0]]
  expect adds_up(subtotals, cast: 12) and not adds_up(subtotals, cast: 11)
  expect adds_up(subtotals, cast: 6, seats: 2) and not adds_up(subtotals, cast: 5, seats: 2)
}
