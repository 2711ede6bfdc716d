import ./ballots { Count, Votes }
import ./fixtures { report }
import ./narration
import ./precinct { Batch }

fn checklist(phoned: Votes?, tally: Votes?, cast: Count? = 1000) -> List<Text> {
  var race = Contest("Mayor", ["Ann", "Bo", "Cy"], 1, ["Mill"])
  report(edit race, "Mill", phoned, tally, cast)
  run(race, race.precincts[0])
    .filter(check => check.outcome is not :no_sign | :within)
    .map(check => "{check.outcome.label}: {check.detail}")
}

test "each unexplained row is named, beside what fits" {
  expect checklist([14, 200, 9], [41, 170, 30]) == [
    "Fits: Ann has 14 by phone and 41 on the tally.",
    "Unexplained: Bo has 200 by phone and 170 on the tally. Cy has 9 by phone and 30 on the tally.",
  ]
}

test "a shift says which way it went" {
  expect checklist([90, 7, 0], [90, 40, 7])
    == ["Fits: The tally's figure for Cy is one row higher in the phoned figures."]
}

test "a batch fits only if a subtotal or the whole precinct confirms it" {
  expect checklist([50, 30, 2], [100, 60, 4]) == [
    "Fits: The 82 extra in the signed tally are the whole precinct over again. Or the call left those votes out.",
  ]
  expect checklist([51, 55, 2], [50, 30, 2], cast: 90)[0]
    == "Possible: The 26 extra in the phoned figures overrun the ballots, but no batch subtotal confirms it."
}

test "a guess against the tally says that the call may be the one at fault" {
  expect checklist([50, 30, 2], [51, 55, 2], cast: 90)[0]
    == "Possible: The 26 extra in the signed tally overrun the ballots, but no batch subtotal confirms it. Or the call left those votes out."
  expect checklist([200, 180, 10], [230, 220, 12]) == [
    "Possible: The 72 extra in the signed tally split as the precinct does, but no batch subtotal confirms it. Or the call left those votes out.",
  ]
}

test "one vote too many exceeds the ballots, in either source" {
  expect checklist([5, 4, 1], [5, 4, 1], cast: 10).is_empty()
  expect checklist([5, 4, 1], none, cast: 9)
    == ["Exceeded: 9 ballots can hold up to 9 votes. That leaves 1 too many in the phoned figures."]
  expect checklist(none, [5, 4, 1], cast: 9)
    == ["Exceeded: 9 ballots can hold up to 9 votes. That leaves 1 too many in the signed tally."]
  expect checklist([5, 4, 1], none, cast: none)
    == ["Not entered: Use Amend to add the poll book's count."]
}

// The findings on a call, against a tally that's the sum of these two batches.
fn against_both(
  phoned: Votes,
  in_person: Votes,
  mail: Votes,
  cast: Count? = none,
  seats: Size = 1,
) -> Text {
  tally: Votes = List.filled_by(3, row => in_person[row] + mail[row])
  batches: List<Batch> = [
    Batch { name: "In person", votes: in_person },
    Batch { name: "Late", votes: [0, 0, 0] },
    Batch { name: "Mail", votes: mail },
  ]
  race = Contest("Mayor", ["Ann", "Bo", "Cy"], seats, ["Mill"])
  quote(race, Figures { phoned, tally, ballots_cast: cast, batches })
}

const mail_left_out = "The call may have left out the batch “Mail”."

test "a batch that's left out is named even if it's most of the precinct" {
  expect against_both([30, 25, 2], [30, 25, 2], [10, 60, 2]).ends_with(mail_left_out)
}

test "no batch is named unless the call is short by just that one" {
  phoned: Votes = each([200, 180, 11], [199, 181, 10], [260, 180, 10], [0, 0, 0])
  expect not against_both(phoned, [200, 180, 10], [30, 40, 2]).contains("batch")
}

test "with two seats, a tally can add up to more votes than ballots" {
  found = against_both([200, 180, 10], [200, 180, 10], [30, 40, 2], cast: 231, seats: 2)
  expect found.starts_with("Other differences") and found.ends_with(mail_left_out)
}

test "a tally that adds up isn't the whole precinct over again" {
  expect against_both([50, 30, 0], [70, 40, 0], [30, 20, 0])
    == "Other differences: Ann has 50 by phone and 100 on the tally. Bo has 30 by phone and 60 on the tally."
}

test "other mistakes still explain their rows of a tally that adds up" {
  reversed = "Reversed digits: Ann has 12 by phone and 21 on the tally."
  expect against_both([12, 50, 3], [12, 50, 3], [9, 0, 0]) == reversed
  expect against_both([12, 50, 3], [12, 50, 3], [9, 7, 0])
    == "{reversed} Other differences: Bo has 50 by phone and 57 on the tally. {mail_left_out}"
}

type Heard = Int where 10 <= it <= 60
type Extra = Int where 0 <= it <= 12
type Surplus = some_votes([Extra; 2]) | whole_precinct | reversed_digits
type Subtotals = unlisted | listed | adding_up

// The name that a line of the checklist warrants, on a page that doesn't have the line's outcome.
fn warranted_by(check: Check) -> Text {
  if check.outcome == :unexplained { return "Unexplained" }
  is_doubt =
    check.outcome == :possible or check.detail.contains("Or the call left those votes out.")
  if is_doubt { "Possibly a {check.title.lower_ascii()}" } else { check.title }
}

test "the log names just the mistakes that the checklist found, and is no surer of them" (
  counts: [Heard; 2],
  surplus: Surplus,
  subtotals: Subtotals,
  is_tally_larger: Bool,
  is_over_ballots: Bool,
) {
  smaller: Votes = counts.map(count => count)
  extra: Votes = match surplus {
    :some_votes(votes) => votes.map(count => count)
    :whole_precinct => smaller
    :reversed_digits => smaller.map(count => max(count % 10 * 10 + count / 10 - count, 0))
  }

  larger: Votes = List.filled_by(2, row => smaller[row] + extra[row])
  (phoned, tally) = if is_tally_larger { (smaller, larger) } else { (larger, smaller) }
  batches = [Batch { name: "Mail", votes: extra }, Batch { name: "Polls", votes: smaller }]
  figures = Figures {
    phoned,
    tally,
    ballots_cast: ballots.total(if is_over_ballots { smaller } else { larger }),
    batches: copy batches[..Int(subtotals)],
  }

  race = Contest("Mayor", ["Ann", "Bo"], 1, ["Mill"])
  found = run(race, Precinct { name: "Mill", figures })
    .filter(check => check.outcome is :fits | :possible | :unexplained)
  logged = narration.findings(race, :settled(figures, :tally))
  expect Set.of(logged.flat_map(note => note.split_text(" · ").list().map(name => "{name}")))
    == Set.of(found.map(warranted_by))

  sentences = found.map(check => {
    name = if check.outcome == :unexplained { copy check.title } else { warranted_by(check) }
    "{name}: {check.detail}"
  })

  expect quote(race, figures)
    == if phoned == tally { agreement.reason } else { sentences.join(" ") }
}

test "a reason quotes several findings in the checklist's order" {
  race = Contest("Mayor", ["Ann", "Bo", "Cy", "Di"], 1, ["Mill"])
  expect quote(race, Figures { phoned: [200, 150, 14, 9], tally: [150, 200, 41, 7] })
    == [
      "Reversed digits: Cy has 14 by phone and 41 on the tally.",
      "Swapped candidates: Ann and Bo have each other's figures.",
      "Other differences: Di has 9 by phone and 7 on the tally.",
    ].join(" ")
}
