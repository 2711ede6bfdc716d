// What a precinct's ballots allow.

// Seven digits are far more than any precinct has, and keep every total well inside an Int.
pub type Count = Int where 0 <= it <= 9_999_999, "Enter a whole number from 0 to 9,999,999."

// There's one count for each candidate, in the order of the tally sheet.
pub type Votes = List<Count>

// One candidate's votes in a set of figures that may not have been entered.
pub spec fn votes_in(votes: Votes?, row: Int) -> Int {
  if votes is some(counts) and 0 <= row < counts.size { counts[row] } else { 0 }
}

// A ballot can mark as many candidates as there are seats, but none of them twice.
pub fn allow(votes: [Count], cast: Count, seats: Size) -> Bool {
  total(votes) <= cast * seats and votes.all(count => count <= cast)
}

pub fn total(votes: [Count]) -> Int {
  claim result == votes.sum()

  votes.sum(count => Int(count))
}

// Returns the fewest votes that would have to go for the ballots to allow the rest.
pub fn excess(votes: [Count], cast: Count, seats: Size) -> Int {
  claim result >= 0
  claim (result == 0) == allow(votes, cast, seats)

  max(total(votes) - cast * seats, votes.sum(count => max(count - cast, 0)))
}
