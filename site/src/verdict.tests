import ./ballots { Count, Votes }
import ./fixtures { report }

// Dam has agreed figures that give Ann a lead of 10 over Bo, and 50 over Cy.
fn with_mill(phoned: Votes?, tally: Votes?, cast: Count?) -> Contest {
  var race = Contest("Mayor", ["Ann", "Bo", "Cy"], 1, ["Mill", "Dam"])
  report(edit race, "Dam", [60, 50, 10], [60, 50, 10])
  report(edit race, "Mill", phoned, tally, cast)
  race
}

fn verdict_with(phoned: Votes?, tally: Votes?, cast: Count?) -> Verdict {
  race = with_mill(phoned, tally, cast)
  judge(race, lead.closest(race))
}

test verdict_with {
  [20, 20, 5], [20, 29, 5], 100  => :holds
  [20, 20, 5], [20, 30, 5], 100  => :in_doubt
  [20, 20, 5], [20, 20, 69], 200 => :holds
  [20, 20, 5], [20, 20, 70], 200 => :in_doubt
  [20, 30, 5], [20, 30, 9], 100  => :tied
  [20, 30, 5], [21, 30, 5], 100  => :in_doubt
  [20, 20, 5], [20, 20, 5], 36   => :holds
  [20, 20, 5], [20, 20, 5], 35   => :in_doubt
  [20, 20, 5], none, 100         => :incomplete
  [20, 20, 5], [20, 20, 5], none => :incomplete
}

type Few = Int where 0 <= it <= 12

test "a lead that holds survives losing the votes that the ballots rule out" (
  phoned: [Few; 3],
  tally: [Few; 3],
  cast: Few,
) {
  race = with_mill(phoned.map(count => count), tally.map(count => count), cast)
  if min(phoned.sum(n => Int(n)), tally.sum(n => Int(n))) <= cast { return }
  gap = lead.closest(race)
  if gap.leader != 0 or judge(race, gap) != :holds { return }

  // This tries every way to cut either set down to the ballots.
  for votes in [phoned, tally] {
    for ann in 0..=votes[0] {
      for bo in 0..=votes[1] {
        if 0 <= cast - ann - bo <= votes[2] { expect 60 + ann > 50 + bo }
      }
    }
  }
}

test "a lead is never called safe without a word on the precincts that can't be checked" {
  (checked, waiting) = (with_mill([2, 2, 0], [2, 2, 0], 9), with_mill([2, 2, 0], none, 9))
  safe = "No open difference can alter that, alone or with others."
  expect explanation(checked, lead.closest(checked)) == safe
  expect explanation(waiting, lead.closest(waiting))
    == "{safe} 1 precinct can't be checked yet, and could move it by any amount."
}

fn headline_for(phoned: Votes, tally: Votes, seats: Size = 1) -> Text {
  var race = Contest("Council", ["Ann", "Bo", "Cy", "Di"], seats, ["Mill"])
  report(edit race, "Mill", phoned, tally)
  headline(race, lead.closest(race))
}

test "the headline names everyone in a tie" {
  expect headline_for([50, 50, 50, 1], [50, 50, 50, 1]) == "Ann, Bo and Cy are tied"
  expect headline_for([9, 60, 9, 9], [9, 60, 9, 9], seats: 2)
    == "Ann, Cy and Di are tied for a seat"
}

test "a threat from third place doesn't hide a tie for first" {
  expect headline_for([50, 50, 19, 1], [50, 50, 91, 1])
    == "Ann and Bo are tied, and Ann leads Cy by 31"
}

// Counts this small make for many ties.
type Tiny = Int where 0 <= it <= 3

test "the headline calls tied just those whose seat would take a draw" (
  phoned: [Tiny; 4],
  tally: [Tiny; 4],
) {
  seats = each(1, 2, 3)
  said = headline_for(phoned.map(count => count), tally.map(count => count), seats)
  (before, rest) = said.cut_text(" are tied")
  for row, name in ["Ann", "Bo", "Cy", "Di"] {
    could_win = phoned.count(votes => votes > phoned[row]) < seats
    could_lose = phoned.count(votes => votes >= phoned[row]) > seats
    expect (rest is not none and before.contains(name)) == (could_win and could_lose)
  }
}
