// Tests a mismatch for the copying mistakes that would explain it. A finding is only advice: this
// file is given a copy of the figures, and can't reach the contest.
import ./ballots { Count }
import ./doubling { Doubling }
import ./precinct { Figures }

// The tally's rows from `first` to `last` were each phoned in `step` rows further down.
pub data Shift { first: Size, last: Size, step: Int }

pub type Finding =
  | reversed(row: Size)
  | swapped(upper: Size, lower: Size)
  | shifted(Shift)
  | doubled(Doubling)

pub table Mistake | label: Str {
  reversed        | "Reversed digits"
  swapped         | "Swapped candidates"
  shifted         | "Shifted rows"
  doubled         | "Batch counted twice"
}

// `unexplained` has the rows that differ, and that no finding accounts for.
pub data Diagnosis { findings: List<Finding> = [], unexplained: List<Size> = [] }

pub fn diagnose(figures: Figures, seats: Size) -> Diagnosis {
  phoned = figures.phoned else return Diagnosis {}
  tally = figures.tally else return Diagnosis {}

  differing = differing_rows(phoned, tally)
  matches = reversals(phoned, tally) + swaps(phoned, tally) + shifts(phoned, tally)
  findings = without_clashes(matches, phoned, tally)
  unexplained = differing.filter(row => not findings.any(f => f.explains(row, phoned, tally)))
  if doubling.find(figures, seats) is some(batch) {
    // A guess at a batch isn't worth making when every row has an exact explanation.
    if batch.is_exact() or not unexplained.is_empty() {
      return Diagnosis { findings: findings + [Finding.doubled(batch)] }
    }
  }

  Diagnosis { findings, unexplained }
}

// Names each kind of mistake that was found. It's empty if there's no mismatch.
pub fn Diagnosis.summary(self) -> Text {
  found = Mistake.all.filter(mistake => @findings.any(finding => finding.mistake() == mistake))
  var labels: List<Text> = found.map(mistake => "{mistake.label}")
  if not @unexplained.is_empty() { labels.push("Unexplained") }
  labels.join(" · ")
}

pub fn Finding.mistake(self) -> Mistake {
  match self {
    :reversed(_) => :reversed
    :swapped(_, _) => :swapped
    :shifted(_) => :shifted
    :doubled(_) => :doubled
  }
}

// Whether the mistake would give exactly these figures, and doesn't just look likely.
pub fn Finding.is_exact(self) -> Bool {
  if self is :doubled(batch) { batch.is_exact() } else { true }
}

fn Finding.explains(self, row: Size, phoned: [Count], tally: [Count]) -> Bool {
  match self {
    :reversed(at) => row == at
    :swapped(upper, lower) => row == upper or row == lower
    :shifted(shift) => {
      shift.first <= row - shift.step <= shift.last
        or (row == shift.vacated() and phoned[row] == 0)
        or (row == shift.vacated() and phoned[row] == tally[shift.overrun()])
    }
    :doubled(batch) => batch.extra[row] > 0
  }
}

// A figure can't have moved to two places, so a finding is dropped if it needs part of an earlier
// one's rows. One that lies wholly inside another is only a second reading of them, and stays.
fn without_clashes(matches: [Finding], phoned: [Count], tally: [Count]) -> List<Finding> {
  var kept = List<Finding>()
  for finding in matches {
    if not kept.any(other => clash(finding, other, phoned, tally)) { kept.push(finding) }
  }

  kept
}

fn clash(one: Finding, other: Finding, phoned: [Count], tally: [Count]) -> Bool {
  explained = differing_rows(phoned, tally)
    .map(row => (one.explains(row, phoned, tally), other.explains(row, phoned, tally)))
  explained.has((true, true)) and explained.has((true, false)) and explained.has((false, true))
}

fn differing_rows(phoned: [Count], tally: [Count]) -> List<Size> {
  List.filled_by(tally.size, row => Size(row)).filter(row => phoned[row] != tally[row])
}

fn reversals(phoned: [Count], tally: [Count]) -> List<Finding> {
  differing_rows(phoned, tally)
    .filter(row => are_digits_reversed("{phoned[row]}".bytes, "{tally[row]}".bytes))
    .map(row => Finding.reversed(row))
}

// Whether two digits have changed places, or the whole number is backward.
fn are_digits_reversed(a: [u8], b: [u8]) -> Bool {
  if a.sorted() != b.sorted() { return false }
  misplaced = List.filled_by(a.size, at => a[at] != b[at]).count(differs => differs)
  misplaced == 2 or a.reversed() == b
}

fn swaps(phoned: [Count], tally: [Count]) -> List<Finding> {
  differing = differing_rows(phoned, tally)
  var found = List<Finding>()
  for at, upper in differing {
    for lower in differing[at + 1..] {
      if phoned[upper] == tally[lower] and phoned[lower] == tally[upper] {
        found.push(:swapped(upper, lower))
      }
    }
  }

  found
}

fn shifts(phoned: [Count], tally: [Count]) -> List<Finding> {
  (matching_runs(phoned, tally, 1) + matching_runs(phoned, tally, -1))
    .filter(shift => shift.is_convincing(phoned, tally))
    .map(shift => Finding.shifted(shift))
}

// Returns each longest run of the tally's rows that shows up `step` rows away in the phoned
// figures.
fn matching_runs(phoned: [Count], tally: [Count], step: Int) -> List<Shift> {
  var runs = List<Shift>()
  for row, count in tally {
    if phoned.get(row + step) != count { continue }
    if runs.last()?.last == row - 1 {
      runs[runs.size - 1].last = row
    } else {
      runs.push(Shift { first: row, last: row, step })
    }
  }

  runs
}

// The row that the run moved out of. A clerk leaves it at zero, or fills it with the skipped
// figure.
fn Shift.vacated(self) -> Size {
  if @step > 0 { @first } else { @last }
}

// The row that the run moved into, whose own figure was pushed out.
fn Shift.overrun(self) -> Size {
  if @step > 0 { @last + 1 } else { @first - 1 }
}

// One figure that matches its neighbor is often chance, unless it left an empty row behind.
fn Shift.is_convincing(self, phoned: [Count], tally: [Count]) -> Bool {
  moved = differing_rows(phoned, tally).count(row => @first <= row - @step <= @last)
  left_a_gap = phoned[@vacated()] == 0 and tally[@vacated()] != 0
  moved >= 2 or (moved == 1 and left_a_gap)
}
