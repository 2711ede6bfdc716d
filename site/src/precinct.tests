const both = Figures { phoned: [61, 30], tally: [16, 30], ballots_cast: 100 }

fn status_of(figures: Figures) -> Status { Precinct { name: "Mill", figures }.status(1) }

test "the phoned figures are counted until staff choose" {
  expect both.provisional() == [61, 30]
  expect both.chosen(:tally) == [16, 30]
  expect both.chosen(:corrected([17, 30])) == [17, 30]
  expect Figures { tally: [16, 30] }.provisional() == [16, 30]
  expect Figures {}.provisional() is none
}

test "each status follows from what has been entered" {
  expect status_of(Figures {}) == :unreported
  expect status_of(Figures { ..both, tally: none }) == :awaiting_tally
  expect status_of(Figures { ..both, phoned: none }) == :tally_only
  expect status_of(Figures { ..both, phoned: [16, 30] }) == :agrees
  expect status_of(both) == :differs
  expect status_of(Figures { ..both, ballots_cast: 90 }) == :over_ballots
}

test "figures that agree are still checked against the ballots" {
  expect status_of(Figures { phoned: [6, 5], tally: [6, 5], ballots_cast: 10 }) == :over_ballots
}

test "only a sheet that replaces a count is an amendment" {
  expect not Figures {}.is_amended_by(Sheet { source: :tally, votes: [1, 2], ballots_cast: 3 })
  expect not both.is_amended_by(Sheet { source: :tally, votes: [16, 30] })
  expect both.is_amended_by(Sheet { source: :tally, votes: [17, 30] })
  expect both.is_amended_by(Sheet { source: :tally, votes: none })
  expect both.is_amended_by(Sheet { source: :tally, votes: [16, 30], ballots_cast: 101 })
}
