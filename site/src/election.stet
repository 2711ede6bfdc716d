// Every contest on the ballot, and the poll book that they share. Other files can only read its
// fields, so the claims here hold whatever the page does.
import json { Json }
import unicode
import ./agreement
import ./ballots { Count }
import ./contest { Contest }
import ./entering {
  changes_only_new_votes, differs_only_in_ballots, is_entered, logs_recounts, spares_settled,
}
import ./log { Stamp }
import ./precinct { Choice, Figures, Precinct }
import ./refusal { Refusal }
import ./setup
import ./submission { Submission }
import ./totals

// Each precinct's ballots cast, in the order that the precincts were first listed. A precinct is
// spelled the same here and in every contest.
pub type PollBook = Map<Text, Count?>

pub type Election { pub readonly contests: List<Contest>, pub readonly poll_book: PollBook }
  claim @contests.size >= 1
  // Every change finds its contest by title, so a title can't mean two of them.
  // allow(slow-guard): A ballot has a few dozen contests at most.
  claim every later in 0..@contests.size {
    every earlier in 0..later { @contests[earlier].title != @contests[later].title }
  }
  // A precinct has the same ballots cast in all of its contests.
  // allow(slow-guard): It takes one step for each precinct of each contest.
  claim every race in @contests {
    every p in race.precincts { @poll_book.get(p.name) == some(p.figures.ballots_cast) }
  }
  // Only these two change the ballots cast, so a precinct keeps them when it joins a contest.
  claim every method except [enter, amend_ballots] {
    every name, cast in old @poll_book {
      if @poll_book.has(name) { @poll_book[name] == cast }
    }
  }
  // No change adds a title that differs from another only in case or outer spaces.
  claim every method {
    if (old @contests).all_distinct(race => unicode.name_key(race.title)) {
      @contests.all_distinct(race => unicode.name_key(race.title))
    }
  }
  // Names that differ only in case or outer spaces are one precinct, so no change may add a second.
  claim every method {
    if is_one_spelling_each(old @poll_book) { is_one_spelling_each(@poll_book) }
  }

pub Election is Json

spec fn is_one_spelling_each(poll_book: PollBook) -> Bool {
  every one, _ in poll_book {
    every other, _ in poll_book {
      one == other or unicode.name_key(one) != unicode.name_key(other)
    }
  }
}

// The harm would be a settlement that another contest's count of the same ballots shows to be
// wrong.
pub proof fn settlements_fit_every_count(night: Election, race: Contest, other: Contest) {
  require night.contests.has(race) and night.contests.has(other)
  claim every settled in race.precincts {
    every same in other.precincts {
      if settled.choice is not none and same.name == settled.name {
        settled.counted() is some(votes)
          and same.figures.ballots_cast is some(cast)
          and votes.sum() <= cast * race.seats
          and every count in votes { count <= cast }
      }
    }
  }
}

pub fn Election.new(race: Contest) -> Election {
  claim result.contests == [race]

  poll_book = Map.of(race.precincts, p => (p.name, p.figures.ballots_cast))
  Election { contests: [race], poll_book }
}

// What the election's files are called.
pub fn Election.name(self) -> Text {
  if @contests.size == 1 { @contests[0].title } else { "{@contests[0].title} and others" }
}

pub fn Election.find(self, title: Str) -> read Contest? {
  @contests.first_where(race => race.title == title)
}

// A precinct as it is in each of its contests.
pub fn Election.places(self, name: Str) -> List<Precinct> {
  @contests.filter_map(race => race.find(name))
}

fn Election.index_of(self, title: Str) -> Size {
  @contests.find_where(race => race.title == title) else fail Refusal.unknown_contest
}

// How each precinct is spelled, by the key that ignores case and outer spaces.
pub fn Election.spellings(self) -> Map<Text, Text> {
  claim every name, _ in @poll_book { result.has(unicode.name_key(name)) }
  claim every key, name in result { @poll_book.has(name) and unicode.name_key(name) == key }

  Map.of(@poll_book.keys(), name => (unicode.name_key(name), name))
}

// Whether the poll book has just the contests' precincts, each under one spelling.
pub fn Election.lists_each_precinct_once(self) -> Bool {
  @spellings().size == @poll_book.size and still_listed(@poll_book, @contests) == @poll_book
}

// Adds a contest that has the title, the seats and the lists of `plan`, and no votes.
pub fn Election.add_contest(edit self, plan: Contest, stamp: Stamp) {
  claim if fails { identical(self, old self) }
  claim if succeeds {
    @contests.size == old @contests.size + 1 and @contests[..old @contests.size] == old @contests
  }

  key = unicode.name_key(plan.title)
  if @contests.any(race => unicode.name_key(race.title) == key) { fail Refusal.title_taken }
  known = @spellings()
  names = plan.precincts.map(p => known.get(unicode.name_key(p.name)) else p.name)
  setup.check_distinct(names) catch _ { fail Refusal.name_taken }

  var race = Contest(plan.title, plan.candidates, plan.seats, names)
  for done, name in names {
    invariant race.title == plan.title and race.precincts.size == names.size
    invariant every at, p in race.precincts {
      cast = if at < done { @poll_book.get(names[at]) else none } else { none }
      p == Precinct { name: names[at], figures: Figures { ballots_cast: cast } }
    }

    @share_ballots(edit race, name, stamp)
  }

  @poll_book = with_names(@poll_book, names)
  @contests.push(race)
}

fn with_names(poll_book: PollBook, names: [Text]) -> PollBook {
  claim every name: Text {
    result.get(name)
      == if names.has(name) { some(poll_book.get(name) else none) } else { poll_book.get(name) }
  }

  var longer = copy poll_book
  for done, name in names {
    invariant every other: Text {
      longer.get(other)
        == if names[..done].has(other) {
          some(poll_book.get(other) else none)
        } else {
          poll_book.get(other)
        }
    }

    _ = longer.get_or_insert(name, none)
  }

  longer
}

// Gives a precinct that has just joined a contest the ballots cast that it has in its others.
pub fn Election.share_ballots(self, edit race: Contest, name: Str, stamp: Stamp) {
  proved require every p in race.precincts { p.name != name or p == Precinct { name } }
  claim if succeeds and @poll_book.get(name) is some(some(_)) {
    every other in @contests {
      if other.find(name) is not none and other.are_ballots_held(name) {
        race.are_ballots_held(name)
      }
    }
  }

  claim race.title == old race.title and race.precincts.size == old race.precincts.size
  claim every at, was in old race.precincts {
    cast = if succeeds and was.name == name {
      @poll_book.get(name) else none
    } else {
      was.figures.ballots_cast
    }

    race.precincts[at] == Precinct { ..was, figures: Figures { ..was.figures, ballots_cast: cast } }
  }

  some(some(cast)) = @poll_book.get(name) else return
  race.enter(name, :ballots(cast), stamp)
  if @contests.any(other => other.find(name) is not none and other.are_ballots_held(name)) {
    race.hold_ballots(name, stamp)
  }
}

// Says what stops a contest from being removed, if anything does.
pub fn Election.obstacle_to_removing(self, race: Contest) -> Refusal? {
  if race.has_had_votes() { return :has_had_votes }
  if @contests.size == 1 { :only_contest } else { none }
}

pub fn Election.remove_contest(edit self, title: Str) {
  claim if fails { identical(self, old self) }
  claim succeeds == any race in old @contests {
    race.title == title and not race.has_had_votes() and old @contests.size > 1
  }

  claim every at, race in old @contests {
    if succeeds and race.title == title { @contests == (old @contests).without(at) }
  }

  index = @index_of(title)
  if @obstacle_to_removing(@contests[index]) is some(obstacle) { fail obstacle }
  _ = @contests.remove(index)
  @poll_book = still_listed(@poll_book, @contests)
}

pub fn Election.add_precinct(edit self, title: Str, typed: Str, stamp: Stamp) {
  claim if fails { identical(self, old self) }
  claim keeps_all_but(title, old @contests, @contests)

  index = @index_of(title)
  name: Text = @spellings().get(unicode.name_key(typed)) else typed
  var race = copy @contests[index]
  race.add_precinct(name, stamp)
  @share_ballots(edit race, name, stamp)
  _ = @poll_book.get_or_insert(name, none)
  @contests[index] = race
}

pub fn Election.remove_precinct(edit self, title: Str, name: Str, stamp: Stamp) {
  claim if fails { identical(self, old self) }
  claim keeps_all_but(title, old @contests, @contests)

  index = @index_of(title)
  @contests[index].remove_precinct(name, stamp)
  @poll_book = still_listed(@poll_book, @contests)
}

// A precinct that's in no contest has left the election.
fn still_listed(poll_book: PollBook, contests: [Contest]) -> PollBook {
  claim every race in contests {
    every p in race.precincts { result.get(p.name) == poll_book.get(p.name) }
  }

  claim every name, _ in result { poll_book.has(name) }

  listed = Set.of(contests.flat_map(race => race.precincts.map(p => p.name)))
  poll_book.filter((name, _) => listed.has(name))
}

spec fn keeps_all_but(title: Str, was: [Contest], now: [Contest]) -> Bool {
  now.size == was.size and every at, race in was { race.title == title or now[at] == race }
}

// Records calls or tallies in all of their contests. If any part is refused, none is entered.
pub fn Election.enter(edit self, submissions: [Submission], stamp: Stamp) {
  claim if fails { identical(self, old self) }
  claim @contests.size == old @contests.size

  // A settled precinct keeps its choice, its votes and its subtotals.
  claim every at, was in old @contests { spares_settled(was, @contests[at]) }

  // Each contest gets its part and the ballots cast.
  claim if succeeds and submissions.all_distinct(given => given.name) {
    every given in submissions {
      every race in @contests { is_entered(given, race) }
    }
  }

  // A number that was given for one candidate is never saved for another.
  claim if succeeds {
    every given in submissions {
      every race in @contests { given.names_the_rows_of(race) }
    }
  }

  // Whatever becomes of the ballots cast, votes change only where a submission has other ones.
  claim every at, was in old @contests { changes_only_new_votes(submissions, was, @contests[at]) }

  // An amendment to the ballots cast is logged in each contest, with its reason.
  claim if submissions.all_distinct(given => given.name) {
    every at, was in old @contests { logs_recounts(stamp, was, @contests[at]) }
  }

  stamps = entering.stamps_for(submissions, @contests, stamp)
  var contests = copy @contests, poll_book = copy @poll_book
  for done, given in submissions {
    // The poll book and the contests agree again after each submission.
    invariant every race in contests {
      every p in race.precincts { poll_book.get(p.name) == some(p.figures.ballots_cast) }
    }

    invariant every at, was in @contests {
      entering.is_outcome_of(submissions[..done], stamp, was, contests[at])
    }

    known = copy (poll_book.get(given.name) else fail Refusal.unknown_precinct)
    given.check(contests)
    entering.enter_in_each(edit contests, given, stamps)
    poll_book[given.name] = given.update.ballots_after(known)
  }

  self = Election { contests, poll_book }
}

// Records a recount of the poll book in all of the precinct's contests, settled or not.
pub fn Election.amend_ballots(edit self, name: Str, cast: Count, stamp: Stamp) {
  claim if fails { identical(self, old self) }
  claim @contests.size == old @contests.size
  claim every at, was in old @contests {
    every row, p in was.precincts {
      now = @contests[at].precincts[row]
      differs_only_in_ballots(p, now)
        and if succeeds and p.name == name { now.figures.ballots_cast == cast }
    }
  }

  claim every at, was in old @contests { logs_recounts(stamp, was, @contests[at]) }

  // The harm would be a recount of the poll book that moved a county total.
  claim every at, was in old @contests {
    every row: Size {
      @contests[at].precincts.sum(p => totals.counted_for(p, row))
        == was.precincts.sum(p => totals.counted_for(p, row))
    }
  }

  if stamp.reason.is_blank() { fail Refusal.needs_reason }
  @enter([Submission { name, update: :ballots(cast) }], stamp)
}

pub fn Election.settle(edit self, title: Str, name: Str, choice: Choice, stamp: Stamp) {
  claim keeps_all_but(title, old @contests, @contests)

  index = @index_of(title)
  @contests[index].settle(name, choice, stamp)
}

pub fn Election.settle_agreeing(edit self, title: Str, confirmed: [Text], stamp: Stamp) {
  claim keeps_all_but(title, old @contests, @contests)

  index = @index_of(title)
  agreement.settle(edit @contests[index], confirmed, stamp)
}

pub fn Election.reopen(edit self, title: Str, name: Str, stamp: Stamp) {
  claim keeps_all_but(title, old @contests, @contests)

  index = @index_of(title)
  @contests[index].reopen(name, stamp)
}

pub fn Election.rename_candidate(edit self, title: Str, row: Size, name: Str, stamp: Stamp) {
  claim keeps_all_but(title, old @contests, @contests)

  index = @index_of(title)
  @contests[index].rename_candidate(row, name, stamp)
}
