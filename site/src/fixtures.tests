// Small contests for the tests of the rules.
import ./ballots { Count, Votes }
import ./contest { Contest }
import ./election { Election }
import ./log { Entry, Stamp }
import ./narration
import ./precinct { Sheet }

pub fn because(reason: Str) -> Stamp { Stamp { at: Moment.from_ms(0), reason } }

// Enters both sets of figures for a precinct.
pub fn report(edit race: Contest, name: Str, phoned: Votes?, tally: Votes?, cast: Count? = 1000) {
  race.enter(name, Sheet { source: :phoned, votes: phoned, ballots_cast: cast }, because(""))
  race.enter(name, Sheet { source: :tally, votes: tally }, because(""))
}

// Sheriff, Council and Levy, with no figures. South doesn't vote for the council.
pub fn three_contests() -> Election {
  var night = Election(Contest("Sheriff", ["Ann", "Bo"], 1, ["North", "South"]))
  night.add_contest(Contest("Council", ["Cy", "Di", "Ed"], 2, ["North"]), because(""))
  night.add_contest(Contest("Levy", ["Yes", "No"], 1, ["North", "South"]), because(""))
  night
}

// The lines that the log has for an entry's changes, as they read.
pub fn changes_in(race: Contest, entry: Entry) -> List<Text> {
  narration.changes(race.candidates, entry.event).map(pieces => pieces.join(""))
}
