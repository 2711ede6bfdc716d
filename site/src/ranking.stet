// The order in which staff should work through the precincts.
import ./contest { Contest }
import ./lead { Gap }
import ./outlook { are_rivals, cut_by, margin_now, worst_cut }
import ./precinct { Precinct, Status }

// A precinct's place in the queue, with the most urgent first.
pub table Priority | label: Str {
  decisive         | "Could alter the lead alone"
  contributing     | "Could help to alter the lead"
  minor            | "Other differences"
  ready            | "Nothing in dispute"
  waiting          | "Waiting for figures"
  done             | "Settled"
}

// What settling a precinct could do to one gap: take `loss` off it, or add `gain` to it.
pub data Effect { gap: Gap, loss: Int, gain: Int }

pub data Item {
  key name: Text,
  place: Precinct,
  status: Status,
  priority: Priority,
  effect: Effect,
  votes_in_question: Int,
}

pub fn Effect.is_decisive(self) -> Bool { @loss > 0 and @loss >= @gap.margin }

pub fn Effect.contributes(self) -> Bool { @loss > 0 and @gap.is_in_doubt() }

pub fn Effect.swing(self) -> Int { max(@loss, @gain) }

// A precinct is decisive if its tally would alter this lead alone, and is at least contributing if
// it would help other tallies to.
spec fn Item.is_urgent_enough(self, race: Contest, leader: Size, challenger: Size) -> Bool {
  cut = cut_by(@place, leader, challenger)
  needed = max(margin_now(race.precincts, leader, challenger), 1)
  helps = cut > 0 and worst_cut(race.precincts, leader, challenger) >= needed
  if cut >= needed {
    @priority == :decisive
  } else {
    not helps or @priority is :decisive | :contributing
  }
}

pub fn worklist(race: Contest) -> List<Item> {
  // No precinct drops out of sight, and none comes before one that's more urgent.
  claim is_permutation(result.map(item => item.place), race.precincts)
  claim every at in 1..result.size { Int(result[at - 1].priority) <= Int(result[at].priority) }
  claim every item in result {
    every one: Size {
      every other: Size {
        if are_rivals(race, one, other) { item.is_urgent_enough(race, one, other) }
      }
    }
  }

  closest = lead.closest(race)
  gaps = lead.gaps(race)
  in_doubt = gaps.filter(gap => gap.is_in_doubt())
  items = race.precincts.map(place => assess(place, closest, in_doubt, race.seats))
  prove every item in items {
    every one: Size {
      every other: Size {
        if are_rivals(race, one, other) { item.is_urgent_enough(race, one, other) }
      }
    }
  } by {
    no_threat_is_missed(race, gaps, item, one, other)
  }

  items.sorted_by(item => (Int(item.priority), -item.effect.swing(), -item.votes_in_question))
}

spec fn Item.answers_to(self, gap: Gap) -> Bool {
  cut = cut_by(@place, gap.leader, gap.challenger)
  if not gap.is_in_doubt() or cut <= 0 { return true }
  @priority == :decisive or (@priority == :contributing and cut < gap.margin)
}

proof fn no_threat_is_missed(race: Contest, gaps: [Gap], item: Item, one: Size, other: Size) {
  require race.precincts.has(item.place) and lead.has_gap(gaps, one, other)
  require every gap in gaps { gap.describes(race) and item.answers_to(gap) }
  claim item.is_urgent_enough(race, one, other)

  prove cut_by(item.place, one, other) <= worst_cut(race.precincts, one, other)
}

fn assess(place: Precinct, closest: Gap, in_doubt: [Gap], seats: Size) -> Item {
  claim result.place == place
  claim every gap in in_doubt { result.answers_to(gap) }

  threats = in_doubt.map(gap => effect_on(gap, place, seats)).filter(it => it.contributes())
  effect = threats.min_by(it => (not it.is_decisive(), it.gap.margin - it.loss))
    else effect_on(closest, place, seats)
  status = place.status(seats)

  Item {
    name: place.name,
    place,
    status,
    priority: priority_of(effect.is_decisive(), effect.contributes(), status),
    effect,
    votes_in_question: votes_in_question(place, seats),
  }
}

fn effect_on(gap: Gap, place: Precinct, seats: Size) -> Effect {
  Effect {
    gap,
    loss: lead.possible_loss(place, gap.leader, gap.challenger, seats),
    gain: lead.possible_loss(place, gap.challenger, gap.leader, seats),
  }
}

table priority_of(is_decisive: Bool, contributes: Bool, status: Status) -> Priority {
  true | _    | _                              => :decisive
  _    | true | _                              => :contributing
  _    | _    | :over_ballots or :differs      => :minor
  _    | _    | :agrees or :tally_only         => :ready
  _    | _    | :awaiting_tally or :unreported => :waiting
  _    | _    | :settled                       => :done
}

fn votes_in_question(place: Precinct, seats: Size) -> Int {
  var apart = 0
  if not place.is_settled()
      and (place.figures.phoned, place.figures.tally) is (some(phoned), some(tally)) {
    for row, count in phoned { apart += (count - tally[row]).abs() }
  }

  max(apart, place.excess(seats))
}
