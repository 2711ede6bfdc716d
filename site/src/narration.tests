import ./fixtures { because, changes_in }
import ./precinct { Batch, Sheet }

type Few = Int where 0 <= it <= 1
type Label = mail | early | polls
type Subtotals = List<(Label, [Few; 2])> where it.size <= 4

fn tally_with(subtotals: Subtotals, votes: Votes?) -> Sheet {
  batches =
    subtotals.map(((label, counts)) => Batch { name: label.name, votes: counts.map(n => n) })
  Sheet { source: :tally, votes, batches }
}

fn spelled(batch: Batch) -> Text { "{batch.name} {batch.votes[0]} {batch.votes[1]}" }

// Reads a heading and its two rows as someone with the printout would, and returns the subtotal
// before and after.
fn read_back(lines: [Text]) -> (Text?, Text?) {
  words = lines[0].split(' ').list()
  was_called = words[1].replace("“", "").replace("”", "")
  is_called = (words.get(3) else words[1]).replace("“", "").replace("”", "")
  rows = lines[1..].map(line => line.replace(", unchanged", "").split(' ').list().map(w => "{w}"))
  was = "{was_called} {rows[0][1]} {rows[1][1]}"
  now = "{is_called} {rows[0].last() else ""} {rows[1].last() else ""}"
  (if words[2] == "added" { none } else { was }, if words[2] == "withdrawn" { none } else { now })
}

test "the default log gives just the subtotals that changed, in full, before and after" (
  first: Subtotals,
  second: Subtotals,
  withdraws: Bool,
) {
  before = tally_with(first, [9, 9])
  after = if withdraws { tally_with([], none) } else { tally_with(second, [9, 9]) }
  var race = Contest("Mayor", ["Ann", "Bo"], 1, ["Mill"])
  race.enter("Mill", before, because(""))
  expect corrections(race.log).is_empty()
  race.enter("Mill", after, because("Misread"))
  expect corrections(race.log).size == if before == after { 0 } else { 1 }

  lines = corrections(race.log).flat_map(entry => changes_in(race, entry))
  printed = lines[if withdraws { 2 } else { 0 }..].chunks(3).map(read_back)
  (gone, come) = (printed.filter_map(pair => pair.0), printed.filter_map(pair => pair.1))
  expect (before.batches.map(spelled) + come).sorted()
    == (after.batches.map(spelled) + gone).sorted()
  expect not gone.any(subtotal => come.has(subtotal))
}
