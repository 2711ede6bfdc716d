// Most precincts have no difference at all, so staff can settle those together.
import ./contest { Contest }
import ./log { Stamp }

pub const reason = "The phoned figures match the signed tally."

// The open precincts whose two sets agree, and are known to be within their ballots.
pub fn ready(race: Contest) -> List<Text> {
  race.precincts
    .filter(p => p.status(race.seats) == :agrees and race.obstacle(p.figures, :tally) is none)
    .map(p => p.name)
}

// A precinct is passed over if it has stopped agreeing since staff were shown its name.
pub fn settle(edit race: Contest, confirmed: [Text], stamp: Stamp) {
  for name in ready(race) {
    if confirmed.has(name) { race.settle(name, :tally, stamp) }
  }
}
