// Who leads, and how far the open precincts could move that lead. With several seats, the lead is
// the line between those who would be elected and those who wouldn't.
import ./contest { Contest }
import ./precinct { Choice, Precinct }
import ./totals { counted_for }

// The distance from a candidate who holds or ties for a seat to one who doesn't hold it outright.
// The open precincts could take as much as `most_lost` off the margin, or add `most_gained`.
pub data Gap { leader: Size, challenger: Size, margin: Int, most_lost: Int, most_gained: Int }

// Falling to a tie counts as altering the lead, and so does breaking one.
pub fn Gap.is_in_doubt(self) -> Bool { @most_lost > 0 and @most_lost >= @margin }

pub fn gaps(race: Contest) -> List<Gap> {
  county = totals.county(race)
  leaders = county.filter(it => county.count(other => other.votes > it.votes) < race.seats)
  challengers = county.filter(it => county.count(other => other.votes >= it.votes) > race.seats)

  var found = List<Gap>()
  for leader in leaders {
    for challenger in challengers {
      if leader.row != challenger.row { found.push(gap_between(race, leader.row, challenger.row)) }
    }
  }

  found
}

// Returns the gap to watch, which is the narrowest of those in doubt, or else the narrowest of all.
pub fn closest(race: Contest) -> Gap {
  gaps(race).min_by(gap => (not gap.is_in_doubt(), gap.margin))
    else panic("a contest has more candidates than seats")
}

fn gap_between(race: Contest, leader: Size, challenger: Size) -> Gap {
  // The harm would be to tell staff that a lead is safe, and then have it vanish as they settle.
  claim if result.margin > 0 and not result.is_in_doubt() {
    every switched: List<Text> {
      race.precincts.sum(p => margin_after(p, switched, leader, challenger)) > 0
    }
  }

  var margin = 0, most_lost = 0, most_gained = 0
  for at, place in race.precincts {
    invariant every switched: List<Text> {
      race.precincts[..at].sum(p => margin_after(p, switched, leader, challenger))
        >= margin - most_lost
    }

    margin += margin_in(place, leader, challenger)
    most_lost += possible_loss(place, leader, challenger, race.seats)
    most_gained += possible_loss(place, challenger, leader, race.seats)
  }

  Gap { leader, challenger, margin, most_lost, most_gained }
}

fn margin_in(place: Precinct, leader: Size, challenger: Size) -> Int {
  counted_for(place, leader) - counted_for(place, challenger)
}

// Returns the most that settling a precinct could take off the leader's margin.
pub fn possible_loss(place: Precinct, leader: Size, challenger: Size, seats: Size) -> Int {
  claim result >= 0
  claim if place.choice is none and place.figures.tally is not none {
    margin_in(on_tally(place), leader, challenger) >= margin_in(place, leader, challenger) - result
  }

  if place.is_settled() { return 0 }
  signed = if place.figures.tally is none { place } else { on_tally(place) }
  drop = margin_in(place, leader, challenger) - margin_in(signed, leader, challenger)
  if place.excess(seats) == 0 or signed.excess(seats) == 0 { return max(drop, 0) }

  // The ballots allow neither set, so some votes have to go, and they could all be the leader's.
  max(forfeit(place, leader, seats), drop + forfeit(signed, leader, seats))
}

fn forfeit(place: Precinct, row: Size, seats: Size) -> Int {
  min(place.excess(seats), counted_for(place, row))
}

fn on_tally(place: Precinct) -> Precinct { Precinct { ..place, choice: Choice.tally } }

// A precinct's margin once those that are named in `switched` have gone over to their tallies.
spec fn margin_after(place: Precinct, switched: [Text], leader: Size, challenger: Size) -> Int {
  if switched.has(place.name) and place.choice is none and place.figures.tally is not none {
    margin_in(on_tally(place), leader, challenger)
  } else {
    margin_in(place, leader, challenger)
  }
}
