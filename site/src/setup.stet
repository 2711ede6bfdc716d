// Builds a contest from what's typed into the form for a new one.
import unicode
import ./contest { Contest }
import ./refusal { Refusal }

// The candidates and the precincts each have one name to a line.
pub fn build(title: Str, candidate_lines: Str, seats: Int, precinct_lines: Str) -> Contest {
  claim if succeeds { result.precincts.all_distinct(p => unicode.name_key(p.name)) }

  (candidates, precincts) = (names_in(candidate_lines), names_in(precinct_lines))
  if title.is_blank() { fail Refusal.needs_title }
  check_names(candidates, precincts)
  if not (1 <= seats < candidates.size) { fail Refusal.wrong_seats }

  Contest(unicode.trim(title), candidates, seats, precincts)
}

pub fn check_names(candidates: [Text], precincts: [Text]) {
  if candidates.size < 2 { fail Refusal.too_few_candidates }
  if precincts.is_empty() { fail Refusal.needs_precinct }
  check_distinct(candidates)
  check_distinct(precincts)
}

pub fn check_distinct(names: [Text]) {
  claim succeeds == names.all_distinct(name => unicode.name_key(name))

  var seen = Set<Text>()
  for name in names {
    if not seen.add(unicode.name_key(name)) { fail Refusal.listed_twice(name) }
  }
}

fn names_in(lines: Str) -> List<Text> {
  lines.lines().filter(line => not line.is_blank()).map(line => "{unicode.trim(line)}")
}
