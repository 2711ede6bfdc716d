// The county's totals. They're never stored, so they can't drift from the precincts.
import ./contest { Contest }
import ./precinct { Precinct }

// One candidate's votes, and how many of them come from precincts that aren't settled.
pub data Total { key row: Size, votes: Int, unsettled: Int }

// A precinct with no figures adds nothing.
pub fn counted_for(place: Precinct, row: Size) -> Int {
  claim if place.counted() is some(votes) and row < votes.size { result == votes[row] }
  claim if place.counted() is none { result == 0 }

  place.counted()?.get(row) else 0
}

pub fn county(race: Contest) -> List<Total> {
  claim result.size == race.candidates.size
  claim every row, total in result {
    total.row == row
      and total.votes == race.precincts.sum(p => counted_for(p, row))
      and total.unsettled
        == race.precincts.filter(p => p.choice is none).sum(p => counted_for(p, row))
  }

  claim every row, total in result {
    total.votes == race.log.sum(entry => entry.event.change_in(row))
  }

  List.filled_by(race.candidates.size, row => total_for(race.precincts, row))
}

fn total_for(precincts: [Precinct], row: Size) -> Total {
  claim result.row == row and result.votes == precincts.sum(p => counted_for(p, row))
  claim result.unsettled == precincts.filter(p => p.choice is none).sum(p => counted_for(p, row))

  var votes = 0, unsettled = 0
  for place in precincts {
    votes += counted_for(place, row)
    if not place.is_settled() { unsettled += counted_for(place, row) }
  }

  Total { row, votes, unsettled }
}

// The sentence that goes wherever the totals do, so that nobody takes them as final too soon.
pub fn caveat(race: Contest) -> Text {
  unsettled = race.precincts.count(place => not place.is_settled())
  if unsettled == 0 { return "Every precinct is settled." }
  all = race.precincts.size.with_noun("precinct", "precincts")
  "These totals are provisional, with {unsettled} of {all} unsettled."
}
