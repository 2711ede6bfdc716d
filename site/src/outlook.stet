// What the lead is, and what could become of it, in the plainest terms. The claims in lead.stet,
// ranking.stet and verdict.stet are written with these definitions, which never run.
import ./ballots { Votes, votes_in }
import ./contest { Contest }
import ./precinct { Precinct }

pub spec fn votes_now(place: Precinct, row: Int) -> Int { votes_in(place.counted(), row) }

// A precinct that's settled, or has no tally, stays as it is.
pub spec fn votes_on_tally(place: Precinct, row: Int) -> Int {
  if place.choice is none and place.figures.tally is not none {
    votes_in(place.figures.tally, row)
  } else {
    votes_now(place, row)
  }
}

pub spec fn total_now(places: [Precinct], row: Int) -> Int { places.sum(p => votes_now(p, row)) }

pub spec fn county_now(race: Contest) -> List<Int> {
  range_list(0, race.candidates.size).map(row => total_now(race.precincts, row))
}

// The leader holds or ties for a seat, and the challenger doesn't hold one outright.
pub spec fn are_rivals(race: Contest, leader: Size, challenger: Size) -> Bool {
  county = county_now(race)
  leader != challenger
    and leader < county.size
    and challenger < county.size
    and county.count(votes => votes > county[leader]) < race.seats
    and county.count(votes => votes >= county[challenger]) > race.seats
}

pub spec fn margin_now(places: [Precinct], leader: Size, challenger: Size) -> Int {
  total_now(places, leader) - total_now(places, challenger)
}

// What a precinct would take off a margin by going over to its tally. It's negative for a gain.
pub spec fn cut_by(place: Precinct, leader: Size, challenger: Size) -> Int {
  now = votes_now(place, leader) - votes_now(place, challenger)
  now - (votes_on_tally(place, leader) - votes_on_tally(place, challenger))
}

// The margin once the precincts that are named in `switched` have gone over to their tallies.
pub spec fn margin_after(
  places: [Precinct],
  switched: [Text],
  leader: Size,
  challenger: Size,
) -> Int {
  cuts = places.sum(p => if switched.has(p.name) { cut_by(p, leader, challenger) } else { 0 })
  margin_now(places, leader, challenger) - cuts
}

// What a margin loses if every tally that would narrow it is taken, and no other.
pub spec fn worst_cut(places: [Precinct], leader: Size, challenger: Size) -> Int {
  places.sum(p => max(cut_by(p, leader, challenger), 0))
}

// Whichever precincts go over to their tallies, nobody falls from a lead to a tie, or from a tie to
// being behind.
pub spec fn is_safe(race: Contest) -> Bool {
  every one: Size {
    every other: Size {
      if are_rivals(race, one, other) {
        least = min(margin_now(race.precincts, one, other), 1)
        every switched: List<Text> { margin_after(race.precincts, switched, one, other) >= least }
      }
    }
  }
}

// Everyone who would be elected is at least this far ahead of everyone who might not be.
pub spec fn is_led_by(race: Contest, least: Int) -> Bool {
  every one: Size {
    every other: Size {
      if are_rivals(race, one, other) { margin_now(race.precincts, one, other) >= least }
    }
  }
}

// The ballots allow neither the figures that an open precinct counts nor its tally, if that's in.
pub spec fn needs_correcting(place: Precinct, seats: Size) -> Bool {
  tally = place.figures.tally
  place.choice is none
    and place.figures.ballots_cast is some(cast)
    and is_over(place.counted(), cast, seats)
    and (tally is none or is_over(tally, cast, seats))
}

spec fn is_over(votes: Votes?, cast: Int, seats: Size) -> Bool {
  votes is some(counts) and (counts.sum() > cast * seats or any count in counts { count > cast })
}

// If the challenger were ahead, so would everyone be who's level with them, and that's too many.
pub proof fn leader_is_not_behind(race: Contest, leader: Size, challenger: Size) {
  require are_rivals(race, leader, challenger)
  claim margin_now(race.precincts, leader, challenger) >= 0
}
