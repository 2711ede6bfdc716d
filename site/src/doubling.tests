const batches: List<Batch> = [
  Batch { name: "Early", votes: [50, 20, 1] },
  Batch { name: "Mail", votes: [10, 60, 2] },
]

fn evidence_for(phoned: Votes, cast: Count? = none) -> Evidence? {
  find(Figures { phoned, tally: [200, 100, 10], ballots_cast: cast, batches }, 1)?.evidence
}

test "extra votes that equal a subtotal name that batch" {
  expect evidence_for([210, 160, 12]) == Evidence.listed_batch("Mail")
  expect evidence_for([400, 200, 20]) == Evidence.whole_precinct
}

test "the signed tally can be the one that counted a batch twice" {
  figures = Figures { phoned: [200, 100, 10], tally: [250, 120, 11], batches }
  expect find(figures, 1)
    == Doubling { source: :tally, extra: [50, 20, 1], evidence: :listed_batch("Early") }
}

test "an unlisted batch is suspected from its shares, or from the ballots" {
  expect evidence_for([240, 122, 11]) == Evidence.similar_shares
  expect evidence_for([205, 160, 10], cast: 320) == Evidence.ballots_exceeded
  expect evidence_for([205, 160, 10], cast: 400) is none
}

test "other differences aren't blamed on a batch" {
  expect evidence_for([200, 100, 10]) is none
  expect evidence_for([202, 101, 10]) is none
  expect evidence_for([290, 100, 10], cast: 320) is none
  expect evidence_for([240, 122, 9]) is none
}

test "a batch that's larger than the other source can't have been counted twice" {
  // The caller left out the mail ballots, and the tally is right.
  expect find(Figures { phoned: [30, 25, 2], tally: [40, 85, 4], batches }, 1) is none
  expect evidence_for([401, 200, 20]) is none
  expect evidence_for([2000, 1000, 100], cast: 320) is none
}

test "a guess takes ten votes, whose shares are within 15 points of the precinct's" {
  expect evidence_for([207, 103, 10]) == Evidence.similar_shares
  expect evidence_for([206, 103, 10]) is none

  // The first candidate has 64.5% of the tally.
  expect evidence_for([279, 121, 10]) == Evidence.similar_shares
  expect evidence_for([280, 120, 10]) is none
}

test "the ballots point to a batch only if they allow the other source" {
  expect evidence_for([205, 160, 10], cast: 310) == Evidence.ballots_exceeded
  expect evidence_for([205, 160, 10], cast: 309) is none
}
