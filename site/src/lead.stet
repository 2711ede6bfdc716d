// Who leads, and how far the open precincts could move that lead. With several seats, the lead is
// the line between those who would be elected and those who wouldn't.
import ./contest { Contest }
import ./outlook { are_rivals, cut_by, margin_after, margin_now, needs_correcting, worst_cut }
import ./precinct { Choice, Precinct }
import ./totals { counted_for }

// The distance from a candidate who holds or ties for a seat to one who doesn't hold it outright.
// The open precincts could take as much as `most_lost` off the margin, or add `most_gained`.
pub data Gap { leader: Size, challenger: Size, margin: Int, most_lost: Int, most_gained: Int }

// Falling to a tie counts as altering the lead, and so does breaking one.
pub fn Gap.is_in_doubt(self) -> Bool { @most_lost > 0 and @most_lost >= @margin }

// The margin is the county's, and no mix of tallies takes it outside the gap's range. Some mix does
// take off `most_lost`, unless that allows for votes that the ballots rule out.
spec fn Gap.is_true_of(self, places: [Precinct], seats: Size) -> Bool {
  opaque

  worst = worst_cut(places, @leader, @challenger)
  @margin == margin_now(places, @leader, @challenger)
    and @most_lost >= worst
    and (@most_lost == worst or any place in places { needs_correcting(place, seats) })
    and every switched: List<Text> {
      after = margin_after(places, switched, @leader, @challenger)
      @margin - @most_lost <= after <= @margin + @most_gained
    }
}

pub spec fn Gap.describes(self, race: Contest) -> Bool {
  are_rivals(race, @leader, @challenger) and @is_true_of(race.precincts, race.seats)
}

pub spec fn has_gap(found: [Gap], leader: Size, challenger: Size) -> Bool {
  any gap in found { gap.leader == leader and gap.challenger == challenger }
}

pub fn gaps(race: Contest) -> List<Gap> {
  claim every gap in result { gap.describes(race) }
  claim every one: Size {
    every other: Size {
      if are_rivals(race, one, other) { has_gap(result, one, other) }
    }
  }

  county = totals.county(race)
  prove county.map(total => total.votes) == outlook.county_now(race)
  leaders = county.filter(it => county.count(other => other.votes > it.votes) < race.seats)
  challengers = county.filter(it => county.count(other => other.votes >= it.votes) > race.seats)

  prove every one: Size {
    every other: Size {
      if are_rivals(race, one, other) {
        leaders.has(county[one]) and challengers.has(county[other])
      }
    }
  }

  var found = List<Gap>()
  for led, leader in leaders {
    invariant every gap in found { gap.describes(race) }
    invariant every one in leaders[..led] {
      every other in challengers { one.row == other.row or has_gap(found, one.row, other.row) }
    }

    spec earlier = found
    for met, challenger in challengers {
      invariant every gap in found { gap.describes(race) }
      invariant every gap in earlier { found.has(gap) }
      invariant every other in challengers[..met] {
        leader.row == other.row or has_gap(found, leader.row, other.row)
      }

      if leader.row == challenger.row { continue }
      prove are_rivals(race, leader.row, challenger.row)
      found.push(gap_between(race, leader.row, challenger.row))
    }
  }

  found
}

// If this gap isn't in doubt, then no other is, and none is narrower.
pub spec fn Gap.is_closest_in(self, race: Contest) -> Bool {
  @describes(race)
    and @margin >= 0
    and (@is_in_doubt() or (outlook.is_safe(race) and outlook.is_led_by(race, @margin)))
}

// Returns the gap to watch, which is the narrowest of those in doubt, or else the narrowest of all.
pub fn closest(race: Contest) -> Gap {
  claim result.is_closest_in(race)

  watched = gaps(race).min_by(gap => (not gap.is_in_doubt(), gap.margin))
    else panic("a contest has more candidates than seats")
  proof outlook.leader_is_not_behind(race, watched.leader, watched.challenger)
  watched
}

fn gap_between(race: Contest, leader: Size, challenger: Size) -> Gap {
  claim result.leader == leader
    and result.challenger == challenger
    and result.is_true_of(race.precincts, race.seats)

  // The harm would be to tell staff that a lead is safe, and then have it vanish as they settle.
  claim if result.margin > 0 and not result.is_in_doubt() {
    every switched: List<Text> {
      margin_after(race.precincts, switched, leader, challenger) > 0
    }
  }

  var margin = 0, most_lost = 0, most_gained = 0
  for at, place in race.precincts {
    spec so_far = Gap { leader, challenger, margin, most_lost, most_gained }

    invariant so_far.is_true_of(race.precincts[..at], race.seats)

    margin += margin_in(place, leader, challenger)
    most_lost += possible_loss(place, leader, challenger, race.seats)
    most_gained += possible_loss(place, challenger, leader, race.seats)
  }

  Gap { leader, challenger, margin, most_lost, most_gained }
}

fn margin_in(place: Precinct, leader: Size, challenger: Size) -> Int {
  counted_for(place, leader) - counted_for(place, challenger)
}

// Returns the most that settling a precinct could take off the leader's margin.
pub fn possible_loss(place: Precinct, leader: Size, challenger: Size, seats: Size) -> Int {
  claim result >= 0
  claim result >= cut_by(place, leader, challenger)
  claim result == max(cut_by(place, leader, challenger), 0) or needs_correcting(place, seats)

  if place.is_settled() { return 0 }
  signed = if place.figures.tally is none { place } else { on_tally(place) }
  drop = margin_in(place, leader, challenger) - margin_in(signed, leader, challenger)
  if place.excess(seats) == 0 or signed.excess(seats) == 0 { return max(drop, 0) }

  // The ballots allow neither set, so some votes have to go, and they could all be the leader's.
  max(forfeit(place, leader, seats), drop + forfeit(signed, leader, seats))
}

fn forfeit(place: Precinct, row: Size, seats: Size) -> Int {
  min(place.excess(seats), counted_for(place, row))
}

fn on_tally(place: Precinct) -> Precinct { Precinct { ..place, choice: Choice.tally } }
