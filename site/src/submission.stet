// One precinct's call or signed tally, for every contest on its ballot.
import ./ballots { Count, Votes }
import ./contest { Contest }
import ./precinct { Batch, Figures, Precinct, Sheet, Source }
import ./refusal { Refusal }

// `candidates` has the name that each row of the votes and the subtotals was given for.
pub data Part { candidates: List<Text>, votes: Votes, batches: List<Batch> = [] }

// `parts` is by the contests' titles. A contest that has no part keeps its votes.
pub data Submission {
  name: Text,
  source: Source,
  ballots_cast: Count? = none,
  parts: Map<Text, Part> = Map(),
  is_withdrawal: Bool = false,
}

// What a submission would do to the precinct in one contest, and what stops it there.
pub data Change { title: Text, place: Precinct, sheet: Sheet, obstacle: Refusal? }

// A submission would upset the precinct's settlement in these contests. It would change a sheet
// there, or else leave `too_few` ballots for the figures that were settled on.
pub data Locked { name: Text, titles: List<Text>, too_few: Count? = none }

pub fn Locked.cause(self) -> Text {
  settled = "{@name} is settled in {@titles.join("; ")}"
  cast = @too_few else return settled
  "{settled}, with more votes than {cast.with_noun("ballot", "ballots")} can hold"
}

pub fn Locked.message(self) -> Text { "{@cause()}. Reopen it there before making this change." }

pub fn Change.is_amendment(self) -> Bool { @place.figures.is_amended_by(@sheet) }

// `seen` is what the precinct had in each contest when the sheet was filled in. A withdrawal that
// another tab has already made would take the ballots cast that were entered after it.
pub fn Change.undoes_work_since(self, seen: Map<Text, Figures>) -> Bool {
  (now, then) = (@place.figures, seen.get(@title) else Figures {})
  now.is_undone_by(@sheet, then) or (@sheet.withdraws_ballots and now.lacks_a_sheet_of(then))
}

pub fn Submission.ballots_after(self, known: Count?) -> Count? {
  if @is_withdrawal { return none }
  if @ballots_cast is none { known } else { @ballots_cast }
}

// It isn't for this precinct, has no part for the contest, or repeats the sheet that's there.
pub spec fn Submission.has_no_new_votes(self, title: Text, place: Precinct) -> Bool {
  if place.name != @name { return true }
  not @is_withdrawal
    and if @parts.get(title) is some(part) {
      place.figures.votes(@source) == part.votes
        and (@source == :phoned or place.figures.batches == part.batches)
    }
}

// Each number that it has for the contest is in the row of the candidate that it was given for.
pub spec fn Submission.names_the_rows_of(self, race: Contest) -> Bool {
  if @parts.get(race.title) is some(part) { part.candidates == race.candidates }
}

// The share of one contest, where the precinct has these figures so far.
pub fn Submission.sheet_for(self, title: Str, figures: Figures) -> Sheet {
  (source, ballots_cast) = (@source, @ballots_cast)
  if @is_withdrawal {
    return Sheet { source, votes: none, withdraws_ballots: true }
  }

  if @parts.get(title) is some(part) {
    return Sheet { source, votes: part.votes, ballots_cast, batches: part.batches }
  }

  Sheet { source, votes: figures.votes(source), ballots_cast, batches: figures.batches }
}

// Returns none if the precinct doesn't vote in the contest, or would stay as it is there.
pub fn Submission.change_in(self, race: Contest) -> Change? {
  place = try race.find(@name)
  sheet = @sheet_for(race.title, place.figures)
  if place.figures.after(sheet) == place.figures { return none }
  Change { title: race.title, place, sheet, obstacle: place.obstacle_to(sheet, race.seats) }
}

pub fn Submission.changes(self, contests: [Contest]) -> List<Change> {
  contests.filter_map(race => @change_in(race))
}

// Says which settlements stand in the way of the submission's changes, if any do.
pub fn Submission.lock_on(self, changes: [Change]) -> Locked? {
  titles = changes.filter(it => it.obstacle is not none).map(it => it.title)
  if titles.is_empty() { return none }
  is_too_few = changes.all(it => it.obstacle != Refusal.already_settled)
  Locked { name: @name, titles, too_few: if is_too_few { @ballots_cast } else { none } }
}

// Refuses a submission that has votes with nowhere to go, that was made for another list of
// candidates, or that would upset a settlement.
pub fn Submission.check(self, contests: [Contest]) {
  claim if succeeds {
    every title, _ in @parts {
      any race in contests {
        race.title == title and race.precincts.any(p => p.name == @name)
      }
    }
  }

  claim if succeeds {
    every race in contests { @names_the_rows_of(race) }
  }

  for title, _ in @parts {
    if not contests.any(race => race.title == title and race.find(@name) is not none) {
      fail Refusal.unknown_precinct
    }
  }

  for race in contests {
    part = @parts.get(race.title) else continue
    if part.candidates != race.candidates { fail Refusal.out_of_date }
  }

  if @lock_on(@changes(contests)) is some(locked) { fail locked }
}
