// The steps of `Election.enter`, and then the terms that its claims are written in.
import ./contest { Contest }
import ./log { Entry, Stamp }
import ./precinct { Precinct }
import ./submission { Submission }

// Returns the stamp that each contest logs. A reason is for the amendments, so a contest that has
// none doesn't log it. But if nothing at all is amended, every contest may.
pub fn stamps_for(submissions: [Submission], contests: [Contest], stamp: Stamp) -> List<Stamp> {
  claim result.size == contests.size
  claim every one in result { one == stamp or one.reason == "" }

  changes = submissions.flat_map(given => given.changes(contests))
  amended = Set.of(changes.filter(it => it.is_amendment()).map(it => it.title))
  contests.map(race => {
    if amended.is_empty() or amended.has(race.title) {
      stamp
    } else {
      Stamp { ..stamp, reason: "" }
    }
  })
}

// Enters one submission in each contest, under that contest's own stamp.
pub fn enter_in_each(edit contests: List<Contest>, given: Submission, stamps: [Stamp]) {
  require stamps.size == contests.size
  claim contests.size == old contests.size
  claim if succeeds {
    every at, was in old contests {
      enters_only(given, was, contests[at]) and logs_recounts(stamps[at], was, contests[at])
    }
  }

  for at, stamp in stamps { enter_in(edit contests[at], given, stamp) }
}

fn enter_in(edit race: Contest, given: Submission, stamp: Stamp) {
  claim if succeeds {
    enters_only(given, old race, race) and logs_recounts(stamp, old race, race)
  }

  change = given.change_in(race) else return
  race.enter(given.name, change.update, stamp)
}

// The precinct has the same votes, subtotals and choice of figures.
pub spec fn differs_only_in_ballots(was: Precinct, now: Precinct) -> Bool {
  now.name == was.name and now.choice == was.choice and now.figures.has_the_votes_of(was.figures)
}

// Every precinct that was settled differs only in its ballots cast, whatever was submitted.
pub spec fn spares_settled(was: Contest, now: Contest) -> Bool {
  now.precincts.size == was.precincts.size and every at, p in was.precincts {
    p.choice is none or differs_only_in_ballots(p, now.precincts[at])
  }
}

// So does every precinct, settled or not, that no submission has new votes for.
pub spec fn changes_only_new_votes(submissions: [Submission], was: Contest, now: Contest) -> Bool {
  now.title == was.title
    and now.precincts.size == was.precincts.size
    and every at, p in was.precincts {
      now.precincts[at].name == p.name
        and if submissions.all(given => given.has_no_new_votes(was.title, p)) {
          differs_only_in_ballots(p, now.precincts[at])
        }
    }
}

// The contest has its part and the ballots cast, or after a withdrawal, has neither.
pub spec fn is_entered(given: Submission, race: Contest) -> Bool {
  every p in race.precincts {
    p.name != given.name or match given.update {
      :sheet(source, parts, ballots_cast) => {
        votes = parts.get(race.title)?.sheet.votes
        (votes is none or p.figures.votes(source) == votes)
          and (ballots_cast is none or p.figures.ballots_cast == ballots_cast)
      }
      :ballots(cast) => p.figures.ballots_cast == cast
      :withdrawal(source) => p.figures.votes(source) is none and p.figures.ballots_cast is none
    }
  }
}

// Ballots cast that were replaced or withdrawn have a new amendment in the log, with this reason.
pub spec fn logs_recounts(stamp: Stamp, was: Contest, now: Contest) -> Bool {
  now.precincts.size == was.precincts.size
    and now.log.size >= was.log.size
    and now.log[..was.log.size] == was.log
    and every at, p in was.precincts {
      (before, after) = (p.figures, now.precincts[at].figures)
      if before.ballots_cast is not none and after.ballots_cast != before.ballots_cast {
        not stamp.reason.is_blank() and now.log[was.log.size..].has(Entry {
          stamp,
          subject: p.name,
          event: :amended(before, after),
        })
      }
    }
}

// What one submission does to a contest: it's entered, and touches no other precinct.
spec fn enters_only(given: Submission, was: Contest, now: Contest) -> Bool {
  now.title == was.title
    and now.candidates == was.candidates
    and is_entered(given, now)
    and spares_settled(was, now)
    and every at, p in now.precincts {
      former = was.precincts[at]
      p.name == former.name
        and if p.name == given.name {
          p.figures.ballots_cast == given.update.ballots_after(former.figures.ballots_cast)
            and if given.has_no_new_votes(was.title, former) { differs_only_in_ballots(former, p) }
        } else {
          p == former
        }
    }
}

// What several do, one after another. This is all that `Election.enter` claims of one contest.
pub spec fn is_outcome_of(done: [Submission], stamp: Stamp, was: Contest, now: Contest) -> Bool {
  now.candidates == was.candidates
    and done.all(given => given.names_the_rows_of(was))
    and spares_settled(was, now)
    and changes_only_new_votes(done, was, now)
    and if done.all_distinct(given => given.name) {
      done.all(given => is_entered(given, now))
        and logs_recounts(stamp, was, now)
        and every at, p in was.precincts {
          now.precincts[at] == p or done.any(given => given.name == p.name)
        }
    }
}
