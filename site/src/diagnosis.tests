import ./ballots { Votes }
import ./precinct { Source }

fn compare(phoned: Votes, tally: Votes) -> Diagnosis { diagnose(Figures { phoned, tally }, 1) }

fn only(finding: Finding) -> Diagnosis { Diagnosis { findings: [finding] } }

test "figures that agree have nothing to diagnose" (votes: Votes) {
  expect compare(votes, votes) == Diagnosis {}
}

test "digits that changed places are found" {
  expect compare([5, 381], [5, 318]) == only(:reversed(1))
  expect compare([813, 5], [318, 5]) == only(:reversed(0))
  expect compare([4321, 5], [1234, 5]) == only(:reversed(0))
}

test "a difference that's only a multiple of nine isn't a reversal" {
  expect compare([327, 5], [318, 5]) == Diagnosis { unexplained: [0] }
  expect compare([231, 5], [123, 5]) == Diagnosis { unexplained: [0] }
  expect compare([100, 5], [10, 5]) == Diagnosis { unexplained: [0] }
}

test "candidates can be swapped with any other row" {
  expect compare([200, 150, 7], [150, 200, 7]) == only(:swapped(0, 1))
  expect compare([7, 200, 150], [150, 200, 7]) == only(:swapped(0, 2))
}

test "rows can be shifted down or up" {
  tally: Votes = [150, 200, 40, 7]
  expect compare([0, 150, 200, 40], tally) == only(:shifted(Shift { first: 0, last: 2, step: 1 }))
  expect compare([7, 150, 200, 40], tally) == only(:shifted(Shift { first: 0, last: 2, step: 1 }))
  expect compare([150, 40, 7, 0], tally) == only(:shifted(Shift { first: 2, last: 3, step: -1 }))
  expect compare([0, 150], [150, 200]) == only(:shifted(Shift { first: 0, last: 0, step: 1 }))
}

test "a stray figure beside a shift is left unexplained" {
  expect compare([99, 150, 200], [150, 200, 40]).unexplained == [0]
}

test "one figure that happens to match its neighbor isn't a shift" {
  expect compare([150, 3, 3], [150, 3, 4]) == Diagnosis { unexplained: [2] }
}

test "one precinct can have several mistakes" {
  expect compare([200, 150, 14, 9], [150, 200, 41, 7])
    == Diagnosis { findings: [:reversed(2), :swapped(0, 1)], unexplained: [3] }
}

test "one figure can't explain two rows" {
  // Two votes are missing, which no swap can do.
  expect compare([300, 5, 5, 7], [300, 7, 7, 5])
    == Diagnosis { findings: [:swapped(1, 3)], unexplained: [2] }
  expect compare([300, 0, 0, 40], [300, 40, 40, 0])
    == Diagnosis { findings: [:swapped(1, 3)], unexplained: [2] }
}

test "two readings of the same rows are both given" {
  expect compare([12, 21], [21, 12])
    == Diagnosis { findings: [:reversed(0), :reversed(1), :swapped(0, 1)] }
}

test "a batch is only guessed at when nothing else explains the rows" {
  expect compare([240, 122], [200, 100]).findings.map(f => f.mistake()) == [Mistake.doubled]
  expect compare([231, 121], [213, 112]) == Diagnosis { findings: [:reversed(0), :reversed(1)] }
}

test "a planted swap is always found" (tally: Votes, a: u8, b: u8) {
  if tally.is_empty() { return }
  (one, other) = (Int(a) % tally.size, Int(b) % tally.size)
  var phoned = copy tally
  phoned.swap(one, other)

  found = compare(phoned, tally)
  expect found.unexplained.is_empty()
  expect found.findings.has(:swapped(min(one, other), max(one, other))) == (phoned != tally)
}

test "a planted shift is always found" (head: Votes, first: Count, rest: Votes, last: Count) {
  tally = head + [first] + rest + [last]
  phoned = head + [0, first] + rest
  if differing_rows(phoned, tally).size < 2 { return }

  found = compare(phoned, tally)
  expect found.findings.any(finding => finding.mistake() == :shifted)
  expect found.unexplained.is_empty()
}

type Digit = Int where 0 <= it <= 9
type Digits = List<Digit> where 2 <= it.size <= 7

fn number(digits: [Digit]) -> Count {
  var value = 0
  for digit in digits { value = value * 10 + digit }

  value
}

test "planted reversed digits are always found" (above: Votes, digits: Digits, a: u8, b: u8) {
  var heard: List<Digit> = copy digits
  if each(true, false) {
    heard.swap(Int(a) % digits.size, Int(b) % digits.size)
  } else {
    heard.reverse()
  }

  // A leading zero would make one number shorter, which README.md leaves unexplained.
  if heard == digits or heard[0] == 0 or digits[0] == 0 { return }
  expect compare(above + [number(heard), 5], above + [number(digits), 5])
    == only(:reversed(above.size))
}

test "no other number is taken for a reversal" {
  var found = List<Int>()
  for heard in 0..=9999 {
    if compare([heard], [1204]).findings.has(:reversed(0)) { found.push(heard) }
  }

  expect found == [1024, 1240, 1402, 2104, 4021, 4201]
}

// A candidate's votes in the batch, and in the rest of the precinct. Twice one and the other fit a
// Count.
type Third = Int where 0 <= it <= 3_333_333

test "a planted batch is always found, in either source" (
  rows: List<(Third, Third)>,
  source: Source,
) {
  extra: Votes = rows.map(((batch, _)) => batch)
  right: Votes = rows.map(((batch, rest)) => batch + rest)
  wrong: Votes = rows.map(((batch, rest)) => batch + batch + rest)
  if wrong == right { return }

  (phoned, tally) = if source == :phoned { (wrong, right) } else { (right, wrong) }
  found = diagnose(Figures { phoned, tally, batches: [Batch { name: "Mail", votes: extra }] }, 1)
  expect found.findings.has(:doubled(Doubling { source, extra, evidence: :listed_batch("Mail") }))
  expect found.unexplained.is_empty()
}
