// A whole election, with its logs, as a file.
import json
import unicode
import ./contest { Contest }
import ./election { Election }
import ./log { Event }
import ./setup

pub fn write(night: Election) -> Text { json.encode(night) }

// Decoding tests the claims of the election and its contests, so a file can't bring in a settlement
// that's over its ballots. The names and the logs are tested here.
pub fn read(text: Str) -> Election? {
  claim if result is some(opened) {
    every race in opened.contests { race.precincts.all_distinct(p => unicode.name_key(p.name)) }
  }

  // An earlier backup has just one contest.
  night = json.try_decode<Election>(text) else Election(try json.try_decode<Contest>(text))
  setup.check_distinct(night.contests.map(race => race.title)) catch _ { return none }
  if night.contests.all(is_sound) and night.lists_each_precinct_once() { night } else { none }
}

fn is_sound(race: Contest) -> Bool {
  setup.check_names(race.candidates, race.precincts.map(place => place.name)) catch _ {
    return false
  }

  race.log.all(entry => has_rows(entry.event, race.candidates.size))
}

fn has_rows(event: Event, rows: Size) -> Bool {
  match event {
    :entered(before, after) | :amended(before, after) =>
      before.has_rows(rows) and after.has_rows(rows)
    :settled(figures, _) | :reopened(figures, _) => figures.has_rows(rows)
    :added | :removed | :renamed(_, _) | :held => true
  }
}
