// Most precincts have no difference at all, so staff can settle those together.
import ./contest { Contest }
import ./log { Stamp }

pub const reason = "The phoned figures match the signed tally."

// The open precincts whose two sets agree, and are known to be within their ballots.
pub fn ready(race: Contest) -> List<Text> {
  claim every name in result {
    every p in race.precincts {
      if p.name == name { p.choice is none and p.figures.phoned == p.figures.tally }
    }
  }

  // Few precincts have had a withdrawal, and this saves searching the log for each of the rest.
  withdrawn = Set.of(race.log.filter(entry => entry.event.withdraws_sheet()).map(it => it.subject))
  race.precincts
    .filter(p => p.status(race.seats) == :agrees and race.obstacle_in(p.figures, :tally) is none)
    .filter(p => not (withdrawn.has(p.name) and race.are_ballots_held(p.name)))
    .map(p => p.name)
}

// A precinct is passed over if it has stopped agreeing since staff were shown its name.
pub fn settle(edit race: Contest, confirmed: [Text], stamp: Stamp) {
  // The dialog promises that no count will change, and names the precincts that will be settled.
  claim race.precincts.size == old race.precincts.size
  claim every at, was in old race.precincts {
    now = race.precincts[at]
    now.counted() == was.counted() and (now == was or confirmed.has(was.name))
  }

  // The reason that's logged says that the two sets match.
  claim every at, was in old race.precincts {
    race.precincts[at] == was or was.figures.phoned == was.figures.tally
  }

  for name in ready(race) {
    if confirmed.has(name) { race.settle(name, :tally, stamp) }
  }
}
