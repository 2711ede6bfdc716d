// The five checks on a precinct, in the words that staff read.
import ./agreement
import ./ballots { votes_in }
import ./contest { Contest }
import ./diagnosis { Diagnosis, Finding, Mistake, Shift }
import ./doubling { Doubling }
import ./precinct { Figures, Precinct, Source }

const other_differences = "Other differences"

pub table Outcome | label: Str {
  fits            | "Fits"
  possible        | "Possible"
  no_sign         | "No sign"
  unexplained     | "Unexplained"
  exceeded        | "Exceeded"
  within          | "Within"
  unknown         | "Not entered"
}

pub data Check { title: Text, outcome: Outcome, detail: Text = "" }

// The tests for mistakes are left out unless there's a mismatch to explain.
pub fn run(race: Contest, place: Precinct) -> List<Check> {
  claim if diagnosis.diagnose(place.figures, race.seats) returns diagnosed {
    reports(result, diagnosed, place.figures)
  }

  // If the tally adds up, staff read of votes counted twice only where the call has more than it.
  claim every check in result {
    if check.title == Mistake.doubled.label and place.figures.tally_adds_up(race.seats) {
      check.outcome == :no_sign or any row: Size {
        votes_in(place.figures.phoned, row) > votes_in(place.figures.tally, row)
      }
    }
  }

  mismatch_checks(race, place.figures) + [ballots_check(place, race.seats)]
}

// A check says "Fits" only of a mistake that gives the figures exactly, and one says "Unexplained"
// just when a row is left over.
spec fn reports(checks: [Check], found: Diagnosis, figures: Figures) -> Bool {
  checks.any(check => check.outcome == :unexplained) == (found.unexplained.size > 0)
    and every check in checks {
      check.outcome != :fits or any finding in found.findings {
        check.title == finding.mistake().label and finding.is_exact() and finding.gives(figures)
      }
    }
}

// What the checks found, as sentences that staff may put in a reason. A reason gives no outcome, so
// each finding goes by its own label, which shows any doubt.
pub fn quote(race: Contest, figures: Figures) -> Text {
  if figures.phoned == figures.tally { return agreement.reason }
  (some(phoned), some(tally)) = (figures.phoned, figures.tally) else return ""
  found = diagnosis.diagnose(figures, race.seats)
  rows = Rows { names: race.candidates, phoned, tally }

  var sentences = found.findings.map(finding => "{finding.label()}: {rows.describe(finding)}")
  if not found.unexplained.is_empty() {
    sentences.push("{other_differences}: {rows.describe_unexplained(found, figures, race.seats)}")
  }

  sentences.join(" ")
}

fn mismatch_checks(race: Contest, figures: Figures) -> List<Check> {
  claim if diagnosis.diagnose(figures, race.seats) returns diagnosed {
    reports(result, diagnosed, figures)
  }

  (some(phoned), some(tally)) = (figures.phoned, figures.tally) else return []
  if phoned == tally { return [] }
  found = diagnosis.diagnose(figures, race.seats)
  rows = Rows { names: race.candidates, phoned, tally }

  var checks = List<Check>()
  for mistake in Mistake.all {
    invariant reports(checks, Diagnosis { findings: found.findings }, figures)

    findings = found.findings.filter(finding => finding.mistake() == mistake)
    if findings.is_empty() {
      checks.push(Check { title: mistake.label, outcome: :no_sign })
    }

    for finding in findings {
      outcome: Outcome = if finding.is_exact() { :fits } else { :possible }
      checks.push(Check { title: mistake.label, outcome, detail: rows.describe(finding) })
    }
  }

  if not found.unexplained.is_empty() {
    detail = rows.describe_unexplained(found, figures, race.seats)
    checks.push(Check { title: other_differences, outcome: :unexplained, detail })
  }

  checks
}

type Rows { names: List<Text>, phoned: ballots.Votes, tally: ballots.Votes }

fn Rows.describe(self, finding: Finding) -> Text {
  match finding {
    :reversed(row) => @contrast(row)
    :swapped(upper, lower) => "{@names[upper]} and {@names[lower]} have each other's figures."
    :shifted(shift) => @describe_shift(shift)
    :doubled(batch) => describe_doubling(batch)
  }
}

fn Rows.describe_unexplained(self, found: Diagnosis, figures: Figures, seats: Size) -> Text {
  contrasts = found.unexplained.map(row => @contrast(row)).join(" ")
  batch = diagnosis.left_out_batch(figures, seats) else return contrasts
  "{contrasts} The call may have left out the batch “{batch.name}”."
}

fn Rows.contrast(self, row: Size) -> Text {
  (phoned, signed) = (@phoned[row].with_commas(), @tally[row].with_commas())
  "{@names[row]} has {phoned} by phone and {signed} on the tally."
}

fn Rows.describe_shift(self, shift: Shift) -> Text {
  direction = if shift.step > 0 { "lower" } else { "higher" }
  subject = if shift.first == shift.last {
    "figure for {@names[shift.first]} is"
  } else {
    "figures from {@names[shift.first]} to {@names[shift.last]} are"
  }

  "The tally's {subject} one row {direction} in the phoned figures."
}

fn describe_doubling(batch: Doubling) -> Text {
  extra = "The {ballots.total(batch.extra).with_commas()} extra in the {batch.source.noun}"
  finding = match batch.evidence {
    :listed_batch(name) => "{extra} match the batch “{name}” in every row."
    :whole_precinct => "{extra} are the whole precinct over again."
    :ballots_exceeded => "{extra} overrun the ballots, but no batch subtotal confirms it."
    :similar_shares => "{extra} split as the precinct does, but no batch subtotal confirms it."
  }

  if batch.may_be_left_out() { "{finding} Or the call left those votes out." } else { finding }
}

fn ballots_check(place: Precinct, seats: Size) -> Check {
  claim result.outcome is :unknown | :within | :exceeded

  title = "Ballots cast"
  cast = place.figures.ballots_cast else return Check {
    title,
    outcome: :unknown,
    detail: "Use Amend to add the poll book's count.",
  }

  limit = allowance(cast, seats)
  if place.is_settled() {
    return Check { title, outcome: :within, detail: "{limit} The settled figures are within that." }
  }

  overruns = Source.all.filter_map(source => overrun(place.figures, source, seats))
  outcome: Outcome = if overruns.is_empty() { :within } else { :exceeded }
  Check { title, outcome, detail: ([limit] + overruns).join(" ") }
}

fn allowance(cast: Int, seats: Size) -> Text {
  each_limit = if seats > 1 { ", and {cast.with_commas()} for any one candidate" } else { "" }
  most = (cast * seats).with_noun("vote", "votes")
  "{cast.with_noun("ballot", "ballots")} can hold up to {most}{each_limit}."
}

fn overrun(figures: Figures, source: Source, seats: Size) -> Text? {
  excess = figures.excess(source, seats)
  if excess == 0 { return none }
  "That leaves {excess.with_commas()} too many in the {source.noun}."
}
