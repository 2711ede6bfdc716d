// One precinct: what has been entered for it, and which figures the county counts.
import json { Json }
import ./ballots { Count, Votes }
import ./refusal { Refusal }

pub table Source | title: Str     | noun: Str {
  phoned         | "Phoned in"    | "phoned figures"
  tally          | "Signed tally" | "signed tally"
}

pub fn Source.other(self) -> Source {
  if self == :phoned { :tally } else { :phoned }
}

// A part of the signed tally that has its own subtotal, such as the mail ballots.
pub data Batch { name: Text, votes: Votes }

pub data Figures {
  phoned: Votes? = none,
  tally: Votes? = none,
  ballots_cast: Count? = none,
  batches: List<Batch> = [],
}

// What a call or a tally gives for one contest. Only a tally's subtotals are kept.
pub data Sheet { votes: Votes, batches: List<Batch> = [] }

// The three ways to change a precinct's figures. In a contest, what's `Given` is one Sheet. In a
// Submission, which is for the whole election, it's a Part for each contest.
pub type Update<Given> =
  | sheet(source: Source, given: Given, ballots_cast: Count?)
  | ballots(Count)
  | withdrawal(Source)

// A sheet that leaves the ballots cast blank keeps the number that's already known. A withdrawal
// takes that number, whichever sheet gave it, since it may be another precinct's as well.
pub fn Update.ballots_after(self, known: Count?) -> Count? {
  match self {
    :sheet(_, _, none) => known
    :sheet(_, _, some(cast)) | :ballots(cast) => cast
    :withdrawal(_) => none
  }
}

// The figures that staff settled on.
pub type Choice = phoned | tally | corrected(Votes)

pub fn Choice.noun(self) -> Text {
  match self {
    :phoned => Source.phoned.noun
    :tally => Source.tally.noun
    :corrected(_) => "corrected figures"
  }
}

pub data Precinct { key name: Text, figures: Figures = Figures {}, choice: Choice? = none }
pub Precinct is Json

pub table Status | label: Str {
  over_ballots   | "Over ballots"
  differs        | "Differs"
  agrees         | "Agrees"
  tally_only     | "Not phoned"
  awaiting_tally | "Awaiting tally"
  unreported     | "No figures"
  settled        | "Settled"
}

pub fn Figures.votes(self, source: Source) -> Votes? {
  match source {
    :phoned => @phoned
    :tally => @tally
  }
}

// Until staff choose, the phoned figures stand, whatever the tally says.
pub fn Figures.provisional(self) -> Votes? {
  if @phoned is none { @tally } else { @phoned }
}

pub fn Figures.chosen(self, choice: Choice) -> Votes? {
  match choice {
    :phoned => @phoned
    :tally => @tally
    :corrected(votes) => votes
  }
}

pub fn Figures.after(self, update: Update<Sheet>) -> Figures {
  claim match update {
    :sheet(:phoned, sheet, _) =>
      result.phoned == sheet.votes and result.tally == @tally and result.batches == @batches
    :sheet(:tally, sheet, _) =>
      result.phoned == @phoned and result.tally == sheet.votes and result.batches == sheet.batches
    :ballots(cast) => result == Figures { ..self, ballots_cast: cast }
    :withdrawal(:phoned) => result == Figures { tally: @tally, batches: @batches }
    :withdrawal(:tally) => result == Figures { phoned: @phoned }
  }

  claim if update is :sheet(_, _, cast) {
    result.ballots_cast == if cast is none { @ballots_cast } else { cast }
  }

  ballots_cast = update.ballots_after(@ballots_cast)
  match update {
    :sheet(:phoned, sheet, _) => Figures { ..self, phoned: sheet.votes, ballots_cast }
    :sheet(:tally, sheet, _) => Figures {
      ..self,
      tally: sheet.votes,
      ballots_cast,
      batches: sheet.batches,
    }
    :ballots(_) => Figures { ..self, ballots_cast }
    :withdrawal(:phoned) => Figures { ..self, phoned: none, ballots_cast }
    :withdrawal(:tally) => Figures { ..self, tally: none, ballots_cast, batches: [] }
  }
}

// Whether the update would replace a count that was entered before, or change the subtotals of a
// tally that's already in. Either takes a reason.
pub fn Figures.is_amended_by(self, update: Update<Sheet>) -> Bool {
  after = @after(update)
  changes_call = @phoned is not none and @phoned != after.phoned
  changes_tally = @tally is not none and (@tally != after.tally or @batches != after.batches)
  changes_ballots = @ballots_cast is not none and @ballots_cast != after.ballots_cast
  changes_call or changes_tally or changes_ballots
}

pub spec fn Figures.has_the_votes_of(self, other: Figures) -> Bool {
  @phoned == other.phoned and @tally == other.tally and @batches == other.batches
}

pub fn Figures.lacks_a_sheet_of(self, earlier: Figures) -> Bool {
  (earlier.phoned is not none and @phoned is none) or (earlier.tally is not none and @tally is none)
}

pub fn Figures.has_rows(self, rows: Size) -> Bool {
  claim result
    == (if @phoned is some(votes) { votes.size == rows }
      and if @tally is some(signed) { signed.size == rows }
      and every batch in @batches { batch.votes.size == rows })

  (@phoned?.size else rows) == rows
    and (@tally?.size else rows) == rows
    and @batches.all(batch => batch.votes.size == rows)
}

// How many votes a source has beyond what the ballots allow. It's 0 until both are known.
pub fn Figures.excess(self, source: Source, seats: Size) -> Int {
  votes = @votes(source) else return 0
  ballots.excess(votes, @ballots_cast else return 0, seats)
}

// Whether the tally's own subtotals account for each of its votes once, within its ballots.
pub fn Figures.tally_adds_up(self, seats: Size) -> Bool {
  tally = @tally else return false
  subtotals = @batches.map(batch => batch.votes).filter(votes => ballots.total(votes) > 0)
  sums = List.filled_by(tally.size, row => subtotals.sum(votes => Int(votes[row])))

  subtotals.size >= 2
    and Set.of(subtotals).size == subtotals.size
    and sums == tally.map(count => Int(count))
    and @excess(:tally, seats) == 0
}

// The figures that go into the county's totals.
pub fn Precinct.counted(self) -> Votes? {
  claim if @choice is none and @figures.phoned is not none { result == @figures.phoned }
  claim if @choice is none and @figures.phoned is none { result == @figures.tally }
  claim if @choice is some(:phoned) { result == @figures.phoned }
  claim if @choice is some(:tally) { result == @figures.tally }
  claim if @choice is some(:corrected(votes)) { result == votes }

  if @choice is some(choice) { @figures.chosen(choice) } else { @figures.provisional() }
}

// Names the figures that are counted.
pub fn Precinct.basis(self) -> Text {
  if @choice is some(choice) { return choice.noun() }
  Source.all.first_where(source => @figures.votes(source) is not none)?.noun else "nothing yet"
}

// How many of the counted votes are beyond what the ballots allow.
pub fn Precinct.excess(self, seats: Size) -> Int {
  votes = @counted() else return 0
  ballots.excess(votes, @figures.ballots_cast else return 0, seats)
}

pub fn Precinct.is_settled(self) -> Bool { @choice is not none }

// A settlement locks all but the number of ballots cast, which has to go on allowing its figures.
pub fn Precinct.obstacle_to(self, update: Update<Sheet>, seats: Size) -> Refusal? {
  if not @is_settled() { return none }
  after = @figures.after(update)
  cast = after.ballots_cast else return :already_settled
  if after != Figures { ..@figures, ballots_cast: cast } { return :already_settled }
  if ballots.allow(@counted() else [], cast, seats) { none } else { :over_ballots }
}

pub fn Precinct.status(self, seats: Size) -> Status {
  claim (result == :settled) == (@choice is not none)

  if @is_settled() { return :settled }
  if @figures.excess(:phoned, seats) > 0 or @figures.excess(:tally, seats) > 0 {
    return :over_ballots
  }

  match (@figures.phoned, @figures.tally) {
    (some(phoned), some(tally)) => if phoned == tally { :agrees } else { :differs }
    (some(_), none) => :awaiting_tally
    (none, some(_)) => :tally_only
    (none, none) => :unreported
  }
}
