// Small contests for the tests of the rules.
import ./ballots { Count, Votes }
import ./contest { Contest }
import ./election { Election }
import ./log { Entry, Stamp }
import ./narration
import ./precinct { Batch, Sheet, Source, Update }
import ./submission { Part, Parts }

pub fn because(reason: Str) -> Stamp { Stamp { at: Moment.from_ms(0), reason } }

pub fn sheet(
  source: Source,
  votes: Votes,
  cast: Count? = none,
  batches: List<Batch> = [],
) -> Update<Sheet> {
  :sheet(source, Sheet { votes, batches }, cast)
}

// A submission's parts, when it has votes for just one contest.
pub fn only_part(race: Contest, votes: Votes) -> Parts {
  Map.of_pairs([(race.title, Part { candidates: race.candidates, sheet: Sheet { votes } })])
}

// Enters whichever of a precinct's figures are given. The ballots cast come with any call.
pub fn report(edit race: Contest, name: Str, phoned: Votes?, tally: Votes?, cast: Count? = 1000) {
  if phoned is some(votes) {
    race.enter(name, sheet(:phoned, votes, cast), because(""))
  } else if cast is some(known) {
    race.enter(name, :ballots(known), because(""))
  }

  if tally is some(votes) { race.enter(name, sheet(:tally, votes), because("")) }
}

// Sheriff, Council and Levy, with no figures. South doesn't vote for the council.
pub fn three_contests() -> Election {
  var night = Election(Contest("Sheriff", ["Ann", "Bo"], 1, ["North", "South"]))
  night.add_contest(Contest("Council", ["Cy", "Di", "Ed"], 2, ["North"]), because(""))
  night.add_contest(Contest("Levy", ["Yes", "No"], 1, ["North", "South"]), because(""))
  night
}

// The lines that the log has for an entry's changes, as they read.
pub fn changes_in(race: Contest, entry: Entry) -> List<Text> {
  narration.changes(race.candidates, entry.event).map(pieces => pieces.join(""))
}
