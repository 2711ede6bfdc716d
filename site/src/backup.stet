// A whole contest, with its log, as a file.
import json
import unicode
import ./contest { Contest }
import ./log { Event }
import ./setup

pub fn write(race: Contest) -> Text { json.encode(race) }

// Decoding tests the contest's own claims, so a file can't bring in a settlement that's over its
// ballots. The names and the log are tested here.
pub fn read(text: Str) -> Contest? {
  claim if result is some(opened) { opened.precincts.all_distinct(p => unicode.name_key(p.name)) }

  race = try json.try_decode<Contest>(text)
  setup.check_names(race.candidates, race.precincts.map(place => place.name)) catch _ {
    return none
  }

  if race.log.all(entry => has_rows(entry.event, race.candidates.size)) { race } else { none }
}

fn has_rows(event: Event, rows: Size) -> Bool {
  match event {
    :entered(before, after) | :amended(before, after) =>
      before.has_rows(rows) and after.has_rows(rows)
    :settled(figures, _) | :reopened(figures, _) => figures.has_rows(rows)
    :added | :removed | :renamed(_, _) | :held => true
  }
}
