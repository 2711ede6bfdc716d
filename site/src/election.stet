// Every contest on the ballot, and the poll book that they share. Other files can only read its
// fields, so the claims here hold whatever the page does.
import json { Json }
import unicode
import ./agreement
import ./ballots { Count }
import ./contest { Contest }
import ./log { Stamp }
import ./precinct { Choice, Figures, Precinct, Sheet }
import ./refusal { Refusal }
import ./submission { Submission }

// Each precinct's ballots cast, in the order that the precincts were first listed. A precinct is
// spelled the same here and in every contest.
pub type PollBook = Map<Text, Count?>

pub type Election { pub readonly contests: List<Contest>, pub readonly poll_book: PollBook }
  claim @contests.size >= 1
  // allow(slow-guard): A ballot has a few dozen contests at most.
  claim every later in 0..@contests.size {
    every earlier in 0..later {
      unicode.name_key(@contests[earlier].title) != unicode.name_key(@contests[later].title)
    }
  }
  // A precinct has the same ballots cast in all of its contests.
  // allow(slow-guard): It takes one step for each precinct of each contest.
  claim every race in @contests {
    every p in race.precincts { @poll_book.get(p.name) == some(p.figures.ballots_cast) }
  }

pub Election is Json

pub fn Election.new(race: Contest) -> Election {
  claim result.contests == [race]

  poll_book = Map.of(race.precincts, p => (p.name, p.figures.ballots_cast))
  Election { contests: [race], poll_book }
}

// What the election's files are called.
pub fn Election.name(self) -> Text {
  if @contests.size == 1 { @contests[0].title } else { "{@contests[0].title} and others" }
}

pub fn Election.find(self, title: Str) -> read Contest? {
  @contests.first_where(race => race.title == title)
}

// A precinct as it is in each of its contests.
pub fn Election.places(self, name: Str) -> List<Precinct> {
  @contests.filter_map(race => race.find(name))
}

fn Election.place_of(self, title: Str) -> Size {
  @contests.find_where(race => race.title == title) else fail Refusal.unknown_contest
}

// How each precinct is spelled, by the key that ignores case and outer spaces.
pub fn Election.spellings(self) -> Map<Text, Text> {
  Map.of(@poll_book.keys(), name => (unicode.name_key(name), name))
}

// Whether the poll book has just the contests' precincts, each under one spelling.
pub fn Election.lists_each_precinct_once(self) -> Bool {
  @spellings().size == @poll_book.size and still_listed(@poll_book, @contests) == @poll_book
}

// Adds a contest that has the title, the seats and the lists of `plan`, and no votes.
pub fn Election.add_contest(edit self, plan: Contest, stamp: Stamp) {
  claim if fails { identical(self, old self) }
  claim if succeeds {
    @contests.size == old @contests.size + 1 and @contests[..old @contests.size] == old @contests
  }

  key = unicode.name_key(plan.title)
  if @contests.any(race => unicode.name_key(race.title) == key) { fail Refusal.title_taken }
  known = @spellings()
  names = plan.precincts.map(p => known.get(unicode.name_key(p.name)) else p.name)
  if Set.of(names).size != names.size { fail Refusal.name_taken }

  var race = Contest(plan.title, plan.candidates, plan.seats, names)
  for name in names { @share_ballots(edit race, name, stamp) }
  for name in names { _ = @poll_book.get_or_insert(name, none) }

  @contests.push(race)
}

// Gives a precinct that has just joined a contest the ballots cast that it has in its others.
pub fn Election.share_ballots(self, edit race: Contest, name: Str, stamp: Stamp) {
  proved require every p in race.precincts { p.name != name or p == Precinct { name } }
  claim race.precincts.size == old race.precincts.size
  claim every at, was in old race.precincts {
    cast = if succeeds and was.name == name {
      @poll_book.get(name) else none
    } else {
      was.figures.ballots_cast
    }

    race.precincts[at] == Precinct { ..was, figures: Figures { ..was.figures, ballots_cast: cast } }
  }

  some(some(cast)) = @poll_book.get(name) else return
  race.enter(name, Sheet { source: :phoned, votes: none, ballots_cast: cast }, stamp)
  if @contests.any(other => other.find(name) is not none and other.awaits_new_ballots(name)) {
    race.hold(name, stamp)
  }
}

// Says what stops a contest from being removed, if anything does.
pub fn Election.obstacle_to_removing(self, race: Contest) -> Refusal? {
  if race.has_had_votes() { return :has_had_votes }
  if @contests.size == 1 { :only_contest } else { none }
}

pub fn Election.remove_contest(edit self, title: Str) {
  claim if fails { identical(self, old self) }
  claim succeeds == any race in old @contests {
    race.title == title and not race.has_had_votes() and old @contests.size > 1
  }

  claim every at, race in old @contests {
    if succeeds and race.title == title { @contests == (old @contests).without(at) }
  }

  place = @place_of(title)
  if @obstacle_to_removing(@contests[place]) is some(obstacle) { fail obstacle }
  _ = @contests.remove(place)
  @poll_book = still_listed(@poll_book, @contests)
}

pub fn Election.add_precinct(edit self, title: Str, typed: Str, stamp: Stamp) {
  claim if fails { identical(self, old self) }
  claim keeps_all_but(title, old @contests, @contests)

  place = @place_of(title)
  name: Text = @spellings().get(unicode.name_key(typed)) else typed
  var race = copy @contests[place]
  race.add_precinct(name, stamp)
  @share_ballots(edit race, name, stamp)
  _ = @poll_book.get_or_insert(name, none)
  @contests[place] = race
}

pub fn Election.remove_precinct(edit self, title: Str, name: Str, stamp: Stamp) {
  claim if fails { identical(self, old self) }
  claim keeps_all_but(title, old @contests, @contests)

  place = @place_of(title)
  @contests[place].remove_precinct(name, stamp)
  @poll_book = still_listed(@poll_book, @contests)
}

// A precinct that's in no contest has left the election.
fn still_listed(poll_book: PollBook, contests: [Contest]) -> PollBook {
  listed = Set.of(contests.flat_map(race => race.precincts.map(p => p.name)))
  poll_book.filter((name, _) => listed.has(name))
}

spec fn keeps_all_but(title: Str, was: [Contest], now: [Contest]) -> Bool {
  now.size == was.size and every at, race in was { race.title == title or now[at] == race }
}

// Records calls or tallies in all of their contests. If any part is refused, none is entered.
pub fn Election.enter(edit self, submissions: [Submission], stamp: Stamp) {
  claim if fails { identical(self, old self) }

  changes = submissions.flat_map(given => given.changes(@contests))
  amended = Set.of(changes.filter(it => it.is_amendment()).map(it => it.title))
  var contests = copy @contests, poll_book = copy @poll_book
  for given in submissions {
    known = copy (poll_book.get(given.name) else fail Refusal.unknown_precinct)
    given.check(contests)
    for edit race in contests {
      // A reason is for the amendments, so the contests that have none don't log it.
      is_explained = amended.is_empty() or amended.has(race.title)
      enter_part(edit race, given, if is_explained { stamp } else { Stamp { ..stamp, reason: "" } })
    }

    poll_book[given.name] = given.ballots_after(known)
  }

  self = Election { contests, poll_book }
}

fn enter_part(edit race: Contest, given: Submission, stamp: Stamp) {
  change = given.change_in(race) else return
  race.enter(given.name, change.sheet, stamp)
}

pub fn Election.settle(edit self, title: Str, name: Str, choice: Choice, stamp: Stamp) {
  claim keeps_all_but(title, old @contests, @contests)

  place = @place_of(title)
  @contests[place].settle(name, choice, stamp)
}

pub fn Election.settle_agreeing(edit self, title: Str, confirmed: [Text], stamp: Stamp) {
  claim keeps_all_but(title, old @contests, @contests)

  place = @place_of(title)
  agreement.settle(edit @contests[place], confirmed, stamp)
}

pub fn Election.reopen(edit self, title: Str, name: Str, stamp: Stamp) {
  claim keeps_all_but(title, old @contests, @contests)

  place = @place_of(title)
  @contests[place].reopen(name, stamp)
}

pub fn Election.rename_candidate(edit self, title: Str, row: Size, name: Str, stamp: Stamp) {
  claim keeps_all_but(title, old @contests, @contests)

  place = @place_of(title)
  @contests[place].rename_candidate(row, name, stamp)
}
