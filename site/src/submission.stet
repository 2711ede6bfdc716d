// What one form or one imported row gives for a precinct, in every contest on its ballot.
import ./contest { Contest }
import ./precinct { Precinct, Sheet, Update }
import ./refusal { Lock, Refusal }

// `candidates` has the name that each of the sheet's rows was given for.
pub data Part { candidates: List<Text>, sheet: Sheet }

// These are by the contests' titles. A contest that has no part keeps its votes.
pub type Parts = Map<Text, Part>

pub data Submission { name: Text, update: Update<Parts> }

// What a submission would do to the precinct in one contest, and what stops it there.
pub data Change { title: Text, place: Precinct, update: Update<Sheet>, obstacle: Refusal? }

pub fn Change.is_amendment(self) -> Bool { @place.figures.is_amended_by(@update) }

// It isn't for this precinct, has no part for the contest, or repeats the sheet that's there.
pub spec fn Submission.has_no_new_votes(self, title: Text, place: Precinct) -> Bool {
  if place.name != @name { return true }
  match @update {
    :sheet(source, parts, _) => if parts.get(title) is some(part) {
      place.figures.votes(source) == part.sheet.votes
        and (source == :phoned or place.figures.batches == part.sheet.batches)
    }
    :ballots(_) => true
    :withdrawal(_) => false
  }
}

// Each number that it has for the contest is in the row of the candidate that it was given for.
pub spec fn Submission.names_the_rows_of(self, race: Contest) -> Bool {
  if @update is :sheet(_, parts, _) and parts.get(race.title) is some(part) {
    part.candidates == race.candidates
  }
}

// The share of one contest. It's none if a sheet has neither votes for it nor the ballots cast.
fn Submission.update_for(self, title: Str) -> Update<Sheet>? {
  match @update {
    :sheet(source, parts, cast) => {
      part = parts.get(title) else return :ballots(try cast)
      :sheet(source, part.sheet, cast)
    }
    :ballots(cast) => :ballots(cast)
    :withdrawal(source) => :withdrawal(source)
  }
}

// Returns none if the precinct doesn't vote in the contest, or would stay as it is there.
pub fn Submission.change_in(self, race: Contest) -> Change? {
  place = try race.find(@name)
  update = try @update_for(race.title)
  if place.figures.after(update) == place.figures { return none }
  Change { title: race.title, place, update, obstacle: place.obstacle_to(update, race.seats) }
}

pub fn Submission.changes(self, contests: [Contest]) -> List<Change> {
  contests.filter_map(race => @change_in(race))
}

// Says which settlements stand in the way of the submission's changes, if any do.
pub fn Submission.lock_on(self, changes: [Change]) -> Lock? {
  titles = changes.filter(it => it.obstacle is not none).map(it => it.title)
  if titles.is_empty() { return none }
  is_too_few = changes.all(it => it.obstacle != Refusal.already_settled)
  Lock { name: @name, titles, too_few: if is_too_few { @update.ballots_after(none) } else { none } }
}

// Refuses a submission that has votes with nowhere to go, that was made for another list of
// candidates, or that would upset a settlement.
pub fn Submission.check(self, contests: [Contest]) {
  claim if succeeds and @update is :sheet(_, parts, _) {
    every title, _ in parts {
      any race in contests {
        race.title == title and race.precincts.any(p => p.name == @name)
      }
    }
  }

  claim if succeeds {
    every race in contests { @names_the_rows_of(race) }
  }

  if @update is :sheet(_, parts, _) {
    for title, _ in parts {
      if not contests.any(race => race.title == title and race.find(@name) is not none) {
        fail Refusal.unknown_precinct
      }
    }

    for race in contests {
      part = parts.get(race.title) else continue
      if part.candidates != race.candidates { fail Refusal.out_of_date }
    }
  }

  if @lock_on(@changes(contests)) is some(lock) { fail Refusal.locked(lock) }
}
