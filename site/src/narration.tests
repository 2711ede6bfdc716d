import ./fixtures { because, changes_in, sheet }
import ./precinct { Batch }

type Few = Int where 0 <= it <= 1
type Label = mail | early | polls
type Subtotals = List<(Label, [Few; 2])> where it.size <= 4

fn batches_of(subtotals: Subtotals) -> List<Batch> {
  subtotals.map(((label, counts)) => Batch { name: label.name, votes: counts.map(n => n) })
}

fn spelled(batch: Batch) -> Text { "{batch.name} {batch.votes[0]} {batch.votes[1]}" }

// Reads a heading and its two rows as someone with the printout would, and returns the subtotal
// before and after.
fn read_back(lines: [Text]) -> (Text?, Text?) {
  words = lines[0].split(' ').list()
  was_called = words[1].replace("“", "").replace("”", "")
  is_called = (words.get(3) else words[1]).replace("“", "").replace("”", "")
  rows = lines[1..].map(line => line.replace(", unchanged", "").split(' ').list().map(w => "{w}"))
  was = "{was_called} {rows[0][1]} {rows[1][1]}"
  now = "{is_called} {rows[0].last() else ""} {rows[1].last() else ""}"
  (if words[2] == "added" { none } else { was }, if words[2] == "withdrawn" { none } else { now })
}

test "the default log gives just the subtotals that changed, in full, before and after" (
  first: Subtotals,
  second: Subtotals,
  withdraws: Bool,
) {
  (before, after) = (batches_of(first), batches_of(if withdraws { [] } else { second }))
  var race = Contest("Mayor", ["Ann", "Bo"], 1, ["Mill"])
  race.enter("Mill", sheet(:tally, [9, 9], batches: before), because(""))
  expect corrections(race.log).is_empty()
  amended = sheet(:tally, [9, 9], batches: after)
  race.enter("Mill", if withdraws { :withdrawal(:tally) } else { amended }, because("Misread"))
  expect corrections(race.log).size == if before == after and not withdraws { 0 } else { 1 }

  lines = corrections(race.log).flat_map(entry => changes_in(race, entry))
  printed = lines[if withdraws { 2 } else { 0 }..].chunks(3).map(read_back)
  (gone, come) = (printed.filter_map(pair => pair.0), printed.filter_map(pair => pair.1))
  expect (before.map(spelled) + come).sorted() == (after.map(spelled) + gone).sorted()
  expect not gone.any(subtotal => come.has(subtotal))
}
