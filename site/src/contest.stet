// A contest and every change that can be made to it. Other files can only read its fields, so the
// claims here hold whatever the page does.
import json { Json }
import unicode
import ./ballots { votes_in }
import ./log { Entry, Stamp }
import ./precinct { Choice, Figures, Precinct, Sheet, Update }
import ./refusal { Refusal }

part held_ballots

pub type Contest {
  pub readonly title: Text,
  pub readonly candidates: List<Text>,
  pub readonly seats: Size,
  pub readonly precincts: List<Precinct>,
  pub readonly log: List<Entry> = [],
}
  claim 1 <= @seats < @candidates.size
  claim every p in @precincts { p.figures.has_rows(@candidates.size) }
  // Every change finds its precinct by name, so a name can't mean two of them.
  // allow(slow-guard): A county has a few thousand precincts at most.
  claim every later in 0..@precincts.size {
    every earlier in 0..later { @precincts[earlier].name != @precincts[later].name }
  }
  // No settled precinct shows more votes than its ballots allow. This is written from the spec, and
  // shares no code with the check that `settle` makes.
  claim every p in @precincts {
    if p.choice is not none {
      p.counted() is some(votes)
        and p.figures.ballots_cast is some(cast)
        and votes.size == @candidates.size
        and votes.sum() <= cast * @seats
        and every count in votes { count <= cast }
    }
  }
  // The log accounts for the totals: each is the sum of what the entries say that they changed.
  // allow(slow-guard): It takes one step for each figure in the contest.
  claim every row in 0..@candidates.size {
    @precincts.sum(p => votes_in(p.counted(), row)) == @log.sum(entry => entry.event.change_in(row))
  }
  // Nothing is ever taken out of the log, or changed in it.
  claim every method {
    @log.size >= old @log.size and @log[..old @log.size] == old @log
  }
  // An import ignores case and outer spaces, so no change may add a name that differs only in
  // those.
  claim every method {
    if (old @precincts).all_distinct(p => unicode.name_key(p.name)) {
      @precincts.all_distinct(p => unicode.name_key(p.name))
    }
  }
  // A sheet that's withdrawn may have been another precinct's, and so may the ballots cast.
  claim every method {
    every was in old @precincts {
      every now in @precincts {
        if now.name == was.name and now.figures.lacks_a_sheet_of(was.figures) {
          now.figures.ballots_cast is none
        }
      }
    }
  }
  // Only these five acts of the staff can touch a precinct.
  claim every method except [enter, settle, reopen, add_precinct, remove_precinct] {
    @precincts == old @precincts
  }
  // Votes are kept by row, so they'd go to someone else if the candidates changed unnoticed.
  claim every method except [rename_candidate] { @candidates == old @candidates }
  // Once votes are in, a name belongs to one row for good, even while that row is called otherwise.
  claim every method {
    if (old @candidates).all_distinct(name => unicode.name_key(name)) {
      @candidates.all_distinct(name => unicode.name_key(name)) and every key: Text {
        every row in 0..old @candidates.size {
          if (old self).owns_name(row, key) { @owns_name(row, key) }
        }
      }
    }
  }
  claim every method { @title == old @title and @seats == old @seats }

pub Contest is Json

pub fn Contest.new(title: Str, candidates: [Text], seats: Size, precincts: [Text]) -> Contest {
  require 1 <= seats < candidates.size
  proved require precincts.all_distinct(name => name)
  claim result.title == title and result.candidates == candidates and result.seats == seats
  claim result.precincts == precincts.map(name => Precinct { name }) and result.log.is_empty()

  Contest { title, candidates, seats, precincts: precincts.map(name => Precinct { name }) }
}

// Votes that were later withdrawn count too.
pub fn Contest.has_had_votes(self) -> Bool { @log.any(entry => entry.event.enters_votes()) }

// Votes are in, and the row has the name now or else was the last to have it.
spec fn Contest.owns_name(self, row: Int, key: Text) -> Bool {
  @has_had_votes()
    and @candidates.get(row) is some(name)
    and (unicode.name_key(name) == key
      or (log.last_owner(key, @log) == name
        and @candidates.all(other => unicode.name_key(other) != key)))
}

pub fn Contest.find(self, name: Str) -> read Precinct? {
  @precincts.first_where(p => p.name == name)
}

fn Contest.index_of(self, name: Str) -> Size {
  @precincts.find_where(p => p.name == name) else fail Refusal.unknown_precinct
}

// Records a sheet, a withdrawal or the ballots cast alone.
pub fn Contest.enter(edit self, name: Str, update: Update<Sheet>, stamp: Stamp) {
  claim if fails { identical(self, old self) }
  claim @precincts.size == old @precincts.size
  claim succeeds == any was in old @precincts {
    now = was.figures.after(update)
    was.name == name
      and (was.choice is none or keeps_settlement(was, now, old @seats))
      and now.has_rows(old @candidates.size)
      and (keeps_counts(was.figures, now) or not stamp.reason.is_blank())
  }

  // The update goes into that precinct alone, and into the log unless it says nothing new.
  claim every at, was in old @precincts {
    if succeeds and was.name == name {
      now = was.figures.after(update)
      entry = Entry { stamp, subject: name, event: event_for(was.figures, now) }
      @precincts == (old @precincts).with_item_at(at, Precinct { ..was, figures: now })
        and if now == was.figures { @log == old @log } else { @log == old @log + [entry] }
    }
  }

  // A count that was entered is never replaced without a reason, and nor are a tally's subtotals.
  claim every at, was in old @precincts {
    if stamp.reason.is_blank() { keeps_counts(was.figures, @precincts[at].figures) }
  }

  // Only a change to the call moves the count away from the phoned figures, and a tally never does.
  spec is_about_call = update is :sheet(:phoned, _, _) | :withdrawal(:phoned)
  claim every at, was in old @precincts {
    if not is_about_call and was.figures.phoned is not none {
      @precincts[at].counted() == was.counted()
    }
  }

  claim if update is :sheet(_, _, _) and @log != old @log { @has_had_votes() }

  // Ballots cast that are entered now can always be settled against.
  claim every at, was in old @precincts {
    now = @precincts[at].figures
    if now.ballots_cast is not none and now.ballots_cast != was.figures.ballots_cast {
      not @are_ballots_held(was.name)
    }
  }

  index = @index_of(name)
  if @precincts[index].obstacle_to(update, @seats) is some(obstacle) { fail obstacle }
  before = @precincts[index].figures
  after = before.after(update)
  if not after.has_rows(@candidates.size) { fail Refusal.wrong_rows }
  if after == before { return }

  is_amendment = before.is_amended_by(update)
  if is_amendment and stamp.reason.is_blank() { fail Refusal.needs_reason }
  event: log.Event = if is_amendment { :amended(before, after) } else { :entered(before, after) }
  @log.push(Entry { stamp, subject: name, event })
  @precincts[index].figures = after
}

spec fn keeps_counts(was: Figures, now: Figures) -> Bool {
  (was.phoned is none or now.phoned == was.phoned)
    and (was.tally is none or (now.tally == was.tally and now.batches == was.batches))
    and (was.ballots_cast is none or now.ballots_cast == was.ballots_cast)
}

// Only the ballots cast may differ, and they still allow the figures that were settled on.
spec fn keeps_settlement(was: Precinct, now: Figures, seats: Size) -> Bool {
  now.has_the_votes_of(was.figures)
    and now.ballots_cast is some(cast)
    and was.counted() is some(votes)
    and votes.sum() <= cast * seats
    and every count in votes { count <= cast }
}

spec fn event_for(was: Figures, now: Figures) -> log.Event {
  if keeps_counts(was, now) { :entered(was, now) } else { :amended(was, now) }
}

// The tally and the ballots cast are in, and the ballots allow the chosen figures.
spec fn Contest.is_fair(self, figures: Figures, choice: Choice) -> Bool {
  figures.tally is not none
    and figures.ballots_cast is some(known)
    and figures.chosen(choice) is some(picked)
    and picked.size == @candidates.size
    and picked.sum() <= known * @seats
    and every count in picked { count <= known }
}

// Says what stops an open precinct from being settled, if anything does. With no choice, it says
// what would stop every choice.
pub fn Contest.obstacle_to_settling(self, place: Precinct, choice: read Choice?) -> Refusal? {
  if @obstacle_in(place.figures, choice) is some(obstacle) { return obstacle }
  if @are_ballots_held(place.name) { :ballots_held } else { none }
}

// The part of that which the figures decide, with no search of the log.
pub fn Contest.obstacle_in(self, figures: Figures, choice: read Choice?) -> Refusal? {
  // Figures that the ballots allow are never turned away, once the tally is in.
  claim if choice is some(made) { (result is none) == @is_fair(figures, made) }

  if figures.tally is none { return :needs_tally }
  cast = figures.ballots_cast else return :needs_ballots
  votes = figures.chosen(try choice) else return :needs_figures
  if votes.size != @candidates.size { return :wrong_rows }
  if not ballots.allow(votes, cast, @seats) { return :over_ballots }
  none
}

pub fn Contest.settle(edit self, name: Str, choice: Choice, stamp: Stamp) {
  claim if fails { identical(self, old self) }
  claim succeeds == any was in old @precincts {
    was.name == name
      and was.choice is none
      and (old self).is_fair(was.figures, choice)
      and not (old self).are_ballots_held(name)
      and not stamp.reason.is_blank()
  }

  claim every at, was in old @precincts {
    if succeeds and was.name == name {
      entry = Entry { stamp, subject: name, event: :settled(was.figures, choice) }
      @precincts == (old @precincts).with_item_at(at, Precinct { ..was, choice })
        and @log == old @log + [entry]
    }
  }

  // Whatever the log holds, ballots cast have been entered since each sheet that was withdrawn.
  claim every at, entry in old @log {
    if succeeds and entry.subject == name and entry.event.withdraws_sheet() {
      any later in at + 1..old @log.size {
        (old @log)[later].subject == name and (old @log)[later].event.enters_ballots()
      }
    }
  }

  index = @index_of(name)
  if @precincts[index].is_settled() { fail Refusal.already_settled }
  if @obstacle_to_settling(@precincts[index], choice) is some(obstacle) { fail obstacle }
  if stamp.reason.is_blank() { fail Refusal.needs_reason }

  @log.push(Entry { stamp, subject: name, event: :settled(@precincts[index].figures, choice) })
  @precincts[index].choice = choice
}

pub fn Contest.reopen(edit self, name: Str, stamp: Stamp) {
  claim if fails { identical(self, old self) }
  claim succeeds == any was in old @precincts {
    was.name == name and was.choice is not none and not stamp.reason.is_blank()
  }

  claim every at, was in old @precincts {
    if succeeds and was.name == name and was.choice is some(undone) {
      entry = Entry { stamp, subject: name, event: :reopened(was.figures, undone) }
      @precincts == (old @precincts).with_item_at(at, Precinct { ..was, choice: none })
        and @log == old @log + [entry]
    }
  }

  index = @index_of(name)
  choice = @precincts[index].choice else fail Refusal.not_settled
  if stamp.reason.is_blank() { fail Refusal.needs_reason }

  @log.push(Entry { stamp, subject: name, event: :reopened(@precincts[index].figures, choice) })
  @precincts[index].choice = none
}

pub fn Contest.add_precinct(edit self, name: Str, stamp: Stamp) {
  claim if fails { identical(self, old self) }
  claim succeeds == is_new_name(name, (old @precincts).map(p => p.name))
  claim if succeeds { @precincts == old @precincts + [Precinct { name }] }
  claim if succeeds {
    @log == old @log + [Entry { stamp, subject: name, event: :added }]
  }

  check_name(name, @precincts.map(p => p.name))
  @log.push(Entry { stamp, subject: name, event: :added })
  @precincts.push(Precinct { name })
}

pub fn Contest.remove_precinct(edit self, name: Str, stamp: Stamp) {
  claim if fails { identical(self, old self) }
  claim succeeds == any was in old @precincts {
    was.name == name and was.counted() is none and old @precincts.size > 1
  }

  claim every at, was in old @precincts {
    if succeeds and was.name == name {
      @precincts == (old @precincts).without(at)
        and @log == old @log + [Entry { stamp, subject: name, event: :removed }]
    }
  }

  // No vote can leave the count this way.
  claim every was in old @precincts {
    if was.counted() is not none { @precincts.has(was) }
  }

  index = @index_of(name)
  if @precincts[index].counted() is not none { fail Refusal.has_figures }
  if @precincts.size == 1 { fail Refusal.last_precinct }
  @log.push(Entry { stamp, subject: name, event: :removed })
  _ = @precincts.remove(index)
}

// This is logged, since giving a row another name would give its votes to someone else.
pub fn Contest.rename_candidate(edit self, row: Size, name: Str, stamp: Stamp) {
  claim if fails { identical(self, old self) }
  claim @precincts == old @precincts
  claim if old @has_had_votes() and stamp.reason.is_blank() { @candidates == old @candidates }
  claim if (old @candidates).get(row) is some(former) and is_new_name(name, old @candidates) {
    is_own = (log.last_owner(unicode.name_key(name), old @log) else former) == former
    if not old @has_had_votes() or (is_own and not stamp.reason.is_blank()) { succeeds }
  }

  claim if succeeds {
    row < old @candidates.size and @candidates == (old @candidates).with_item_at(row, name)
  }

  claim if succeeds and (old @candidates).get(row) is some(former) {
    entry = Entry { stamp, subject: "All precincts", event: :renamed(former, name) }
    if name == former { @log == old @log } else { @log == old @log + [entry] }
  }

  if row >= @candidates.size { fail Refusal.wrong_rows }
  was = copy @candidates[row]
  if name == was { return }
  check_name(name, @candidates.filter(other => other != was))
  key = unicode.name_key(name)
  if key != unicode.name_key(was)
      and log.find_last_owner(key, @log) is some(owner)
      and owner != was {
    fail Refusal.name_was_taken
  }

  if @has_had_votes() and stamp.reason.is_blank() { fail Refusal.needs_reason }
  @log.push(Entry { stamp, subject: "All precincts", event: :renamed(was, name) })
  @candidates[row] = name
}

spec fn is_new_name(name: Str, taken: [Text]) -> Bool {
  not name.is_blank() and every other in taken { unicode.name_key(other) != unicode.name_key(name) }
}

fn check_name(name: Str, taken: [Text]) {
  claim succeeds == is_new_name(name, taken)

  if name.is_blank() { fail Refusal.needs_name }
  key = unicode.name_key(name)
  if taken.any(other => unicode.name_key(other) == key) { fail Refusal.name_taken }
}
