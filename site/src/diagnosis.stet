// Tests a mismatch for the copying mistakes that would explain it. A finding is only advice: this
// file is given a copy of the figures, and can't reach the contest.
import ./ballots { Count, votes_in }
import ./doubling { Doubling }
import ./precinct { Batch, Figures }

// The tally's rows from `first` to `last` were each phoned in `step` rows further down.
pub data Shift { first: Size, last: Size, step: Int }

pub type Finding =
  | reversed(row: Size)
  | swapped(upper: Size, lower: Size)
  | shifted(Shift)
  | doubled(Doubling)

pub table Mistake | label: Str {
  reversed        | "Reversed digits"
  swapped         | "Swapped candidates"
  shifted         | "Shifted rows"
  doubled         | "Batch counted twice"
}

// `unexplained` has the rows that differ, and that no finding accounts for.
pub data Diagnosis { findings: List<Finding> = [], unexplained: List<Size> = [] }

// Making this mistake with one source gives just what the other has, in the rows that it's about.
pub spec fn Finding.gives(self, figures: Figures) -> Bool {
  if self is :doubled(batch) { return batch.gives(figures) }
  figures.phoned is some(phoned) and figures.tally is some(tally) and @miscopies(phoned, tally)
}

spec fn Finding.miscopies(self, phoned: [Count], tally: [Count]) -> Bool {
  phoned.size == tally.size and match self {
    :reversed(row) => row < tally.size
      and phoned[row] != tally[row]
      and is_reversal("{phoned[row]}".bytes, "{tally[row]}".bytes)
    :swapped(upper, lower) => upper < lower < tally.size
      and tally[upper] != tally[lower]
      and (phoned[upper], phoned[lower]) == (tally[lower], tally[upper])
    :shifted(shift) => shift.step.abs() == 1
      and shift.first <= shift.last < tally.size
      and every row in shift.first..=shift.last { phoned.get(row + shift.step) == tally[row] }
    :doubled(_) => false
  }
}

spec fn is_reversal(heard: [u8], signed: [u8]) -> Bool {
  heard == signed.reversed() or any i in 0..signed.size {
    any j in 0..signed.size {
      heard == signed.with_item_at(i, signed[j]).with_item_at(j, signed[i])
    }
  }
}

// The row differs, and this mistake accounts for its phoned figure.
spec fn Finding.covers(self, row: Int, phoned: [Count], tally: [Count]) -> Bool {
  if phoned.get(row) == tally.get(row) { return false }
  match self {
    :reversed(at) => row == at
    :swapped(upper, lower) => row == upper or row == lower
    :shifted(shift) => {
      (emptied, pushed_out) = if shift.step > 0 {
        (shift.first, shift.last + 1)
      } else {
        (shift.last, shift.first - 1)
      }

      shift.first + shift.step <= row <= shift.last + shift.step
        or (row == emptied and (phoned.get(row) == 0 or phoned.get(row) == tally.get(pushed_out)))
    }
    :doubled(batch) => batch.extra.get(row) is some(extra) and extra > 0
  }
}

// Two findings have no differing row in common, or else one has all of the other's.
spec fn are_compatible(one: Finding, other: Finding, phoned: [Count], tally: [Count]) -> Bool {
  shares_a_row = any row: Size {
    one.covers(row, phoned, tally) and other.covers(row, phoned, tally)
  }

  not shares_a_row or one.is_within(other, phoned, tally) or other.is_within(one, phoned, tally)
}

spec fn Finding.is_within(self, wider: Finding, phoned: [Count], tally: [Count]) -> Bool {
  every row: Size {
    wider.covers(row, phoned, tally) or not @covers(row, phoned, tally)
  }
}

pub fn diagnose(figures: Figures, seats: Size) -> Diagnosis {
  claim every finding in result.findings { finding.gives(figures) }
  claim if figures.phoned is none or figures.tally is none { result == Diagnosis {} }

  // A tally that adds up is never blamed for counting anything twice.
  claim every finding in result.findings {
    if finding is :doubled(blamed) and figures.tally_adds_up(seats) { blamed.source == :phoned }
  }

  // No difference goes unmentioned.
  claim if figures.phoned is some(heard) and figures.tally is some(signed) {
    every row: Size {
      result.unexplained.has(row)
        == (heard.get(row) != signed.get(row)
          and not any finding in result.findings { finding.covers(row, heard, signed) })
    }
  }

  // Nor is one explained away by findings that can't both be true.
  claim if figures.phoned is some(heard) and figures.tally is some(signed) {
    every one in result.findings {
      every other in result.findings { are_compatible(one, other, heard, signed) }
    }
  }

  phoned = figures.phoned else return Diagnosis {}
  tally = figures.tally else return Diagnosis {}

  differing = differing_rows(phoned, tally)
  matches = reversals(phoned, tally) + swaps(phoned, tally) + shifts(phoned, tally)
  findings = without_clashes(matches, phoned, tally)
  unexplained = differing.filter(row => not findings.any(f => f.explains(row, phoned, tally)))
  if doubling.find(figures, seats) is some(batch) {
    // A guess at a batch isn't worth making when every row has an exact explanation.
    if batch.is_exact() or not unexplained.is_empty() {
      return Diagnosis { findings: findings + [Finding.doubled(batch)] }
    }
  }

  Diagnosis { findings, unexplained }
}

// The one subtotal that the call falls short by, if the tally adds up.
pub fn left_out_batch(figures: Figures, seats: Size) -> Batch? {
  claim if result is some(batch) { is_left_out(batch, figures, seats) }
  claim if result is none {
    not any batch in figures.batches { is_left_out(batch, figures, seats) }
  }

  (some(phoned), some(tally)) = (figures.phoned, figures.tally) else return none
  if phoned == tally or not figures.tally_adds_up(seats) { return none }
  shortfall = List.filled_by(tally.size, row => tally[row] - phoned[row])
  figures.batches.first_where(batch => batch.votes.map(count => Int(count)) == shortfall)
}

spec fn is_left_out(batch: Batch, figures: Figures, seats: Size) -> Bool {
  figures.tally_adds_up(seats)
    and figures.batches.has(batch)
    and figures.phoned is some(heard)
    and figures.tally is some(signed)
    and heard != signed
    and batch.votes.size == signed.size
    and every row, count in batch.votes { votes_in(figures.phoned, row) + count == signed[row] }
}

// Names each kind of mistake that was found. It's empty if there's no mismatch.
pub fn Diagnosis.summary(self) -> Text {
  found = Mistake.all.filter_map(mistake => @findings.first_where(it => it.mistake() == mistake))
  var labels = found.map(finding => finding.label())
  if not @unexplained.is_empty() { labels.push("Unexplained") }
  labels.join(" · ")
}

// What a finding is called away from the checklist, which has its own words for any doubt.
pub fn Finding.label(self) -> Text {
  is_in_doubt = self is :doubled(batch) and batch.is_in_doubt()
  if is_in_doubt { "Possibly a batch counted twice" } else { @mistake().label }
}

pub fn Finding.mistake(self) -> Mistake {
  match self {
    :reversed(_) => :reversed
    :swapped(_, _) => :swapped
    :shifted(_) => :shifted
    :doubled(_) => :doubled
  }
}

// Whether the mistake would give exactly these figures, and doesn't just look likely.
pub fn Finding.is_exact(self) -> Bool {
  claim if self is :doubled(guess) { result == guess.is_exact() }

  if self is :doubled(batch) { batch.is_exact() } else { true }
}

fn Finding.explains(self, row: Size, phoned: [Count], tally: [Count]) -> Bool {
  claim if phoned.get(row) != tally.get(row) { result == @covers(row, phoned, tally) }

  match self {
    :reversed(at) => row == at
    :swapped(upper, lower) => row == upper or row == lower
    :shifted(shift) => {
      shift.first <= row - shift.step <= shift.last
        or (row == shift.vacated() and phoned[row] == 0)
        or (row == shift.vacated() and phoned[row] == tally[shift.overrun()])
    }
    :doubled(batch) => batch.extra[row] > 0
  }
}

// A figure can't have moved to two places, so a finding is dropped if it needs part of an earlier
// one's rows. One that lies wholly inside another is only a second reading of them, and stays.
fn without_clashes(matches: [Finding], phoned: [Count], tally: [Count]) -> List<Finding> {
  claim every one in result { matches.has(one) }
  claim every one in result {
    every other in result { are_compatible(one, other, phoned, tally) }
  }

  var kept = List<Finding>()
  for finding in matches {
    if not kept.any(other => clash(finding, other, phoned, tally)) { kept.push(finding) }
  }

  kept
}

fn clash(one: Finding, other: Finding, phoned: [Count], tally: [Count]) -> Bool {
  claim result != are_compatible(one, other, phoned, tally)

  explained = differing_rows(phoned, tally)
    .map(row => (one.explains(row, phoned, tally), other.explains(row, phoned, tally)))
  explained.has((true, true)) and explained.has((true, false)) and explained.has((false, true))
}

fn differing_rows(phoned: [Count], tally: [Count]) -> List<Size> {
  require phoned.size == tally.size
  claim every row: Size { result.has(row) == (phoned.get(row) != tally.get(row)) }

  List.filled_by(tally.size, row => Size(row)).filter(row => phoned[row] != tally[row])
}

fn reversals(phoned: [Count], tally: [Count]) -> List<Finding> {
  require phoned.size == tally.size
  claim every finding in result { finding.miscopies(phoned, tally) }

  differing_rows(phoned, tally)
    .filter(row => are_digits_reversed("{phoned[row]}".bytes, "{tally[row]}".bytes))
    .map(row => Finding.reversed(row))
}

// Whether two digits have changed places, or the whole number is backward.
fn are_digits_reversed(a: [u8], b: [u8]) -> Bool {
  claim if result { is_reversal(a, b) }

  if a.size != b.size { return false }
  if a == b.reversed() { return true }
  misplaced = List.filled_by(a.size, at => Size(at)).filter(at => a[at] != b[at])
  [one, other] = misplaced else return false
  var swapped: List<u8> = copy b
  swapped.swap(one, other)
  a == swapped
}

fn swaps(phoned: [Count], tally: [Count]) -> List<Finding> {
  require phoned.size == tally.size
  claim every finding in result { finding.miscopies(phoned, tally) }

  differing = differing_rows(phoned, tally)
  var found = List<Finding>()
  for upper in differing {
    invariant every finding in found { finding.miscopies(phoned, tally) }

    for lower in differing {
      if upper < lower and phoned[upper] == tally[lower] and phoned[lower] == tally[upper] {
        found.push(:swapped(upper, lower))
      }
    }
  }

  found
}

fn shifts(phoned: [Count], tally: [Count]) -> List<Finding> {
  require phoned.size == tally.size
  claim every finding in result { finding.miscopies(phoned, tally) }

  (matching_runs(phoned, tally, 1) + matching_runs(phoned, tally, -1))
    .filter(shift => shift.is_convincing(phoned, tally))
    .map(shift => Finding.shifted(shift))
}

// Returns each longest run of the tally's rows that shows up `step` rows away in the phoned
// figures.
fn matching_runs(phoned: [Count], tally: [Count], step: Int) -> List<Shift> {
  require phoned.size == tally.size and step.abs() == 1
  claim every run in result { Finding.shifted(run).miscopies(phoned, tally) }

  var runs = List<Shift>()
  for row, count in tally {
    invariant every run in runs {
      run.step == step and Finding.shifted(run).miscopies(phoned, tally)
    }

    if phoned.get(row + step) != count { continue }
    if runs.last()?.last == row - 1 {
      runs[runs.size - 1].last = row
    } else {
      runs.push(Shift { first: row, last: row, step })
    }
  }

  runs
}

// The row that the run moved out of. A clerk leaves it at zero, or fills it with the skipped
// figure.
fn Shift.vacated(self) -> Size {
  if @step > 0 { @first } else { @last }
}

// The row that the run moved into, whose own figure was pushed out.
fn Shift.overrun(self) -> Size {
  if @step > 0 { @last + 1 } else { @first - 1 }
}

// One figure that matches its neighbor is often chance, unless it left an empty row behind.
fn Shift.is_convincing(self, phoned: [Count], tally: [Count]) -> Bool {
  moved = differing_rows(phoned, tally).count(row => @first <= row - @step <= @last)
  left_a_gap = phoned[@vacated()] == 0 and tally[@vacated()] != 0
  moved >= 2 or (moved == 1 and left_a_gap)
}
