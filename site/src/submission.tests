// Plays generated nights of three contests, and compares them with a plain model of the rules.
import json
import ./ballots { Count, Votes }
import ./election { Election }
import ./fixtures { because, changes_in, only_part, three_contests }
import ./narration
import ./precinct { Source }

table Office | title: Text | rows: Size | seats: Int {
  sheriff    | "Sheriff"   | 2          | 1
  council    | "Council"   | 3          | 2
  levy       | "Levy"      | 2          | 1
}

type Few = Int where 1 <= it <= 3
type Cast = Int where 4 <= it <= 6

// In a sheet, a contest's candidates all get the same count.
type Act =
  | sheet(Source, Cast?, [Few?; 3], has_reason: Bool)
  | recount(Cast, has_reason: Bool)
  | withdraw(Source)
  | settle(Office)
  | reopen(Office)
  | join

type Acts = List<Act> where it.size <= 25

// This is South, which votes for the council only once it has joined.
data Model {
  cast: Int? = none,
  votes: Map<(Office, Source), Int> = Map(),
  settled: Set<Office> = Set(),
  has_joined: Bool = false,
}

fn Model.offices(self) -> List<Office> { Office.all.filter(it => it != :council or @has_joined) }

fn Model.fits(self, office: Office, cast: Int) -> Bool {
  @votes.get((office, Source.tally)) is some(count) and count * office.rows <= cast * office.seats
}

fn Model.can_have(self, cast: Int) -> Bool {
  @offices().all(it => not @settled.has(it) or @fits(it, cast))
}

fn Model.recount(edit self, cast: Int) -> List<Office>? {
  if not @can_have(cast) { return none }
  if replace(edit @cast, cast) == cast { [] } else { @offices() }
}

// Returns the contests that log a reason, or none if the act is refused.
fn Model.act(edit self, act: Act) -> List<Office>? {
  match act {
    :sheet(source, cast, counts, has_reason) => {
      given = Office.all.filter(it => counts[Int(it)] is not none)
      changed = given.filter(it => @votes.get((it, source)) != counts[Int(it)])
      moves_ballots = cast is not none and cast != @cast
      touched = if moves_ballots { @offices() } else { changed }
      amends_ballots = moves_ballots and @cast is not none
      amended =
        touched.filter(it => amends_ballots or (changed.has(it) and @votes.has((it, source))))
      if given.any(it => not @offices().has(it)) { return none }
      if changed.any(it => @settled.has(it)) { return none }
      if cast is some(new) and not @can_have(new) { return none }
      if not amended.is_empty() and not has_reason { return none }

      for office in given {
        @votes[(office, source)] = counts[Int(office)] else panic("it's given")
      }

      if cast is not none { @cast = cast }
      if amended.is_empty() and has_reason { touched } else { amended }
    }
    :recount(cast, has_reason) => if has_reason { @recount(cast) } else { none }
    :withdraw(source) => {
      losers = @offices().filter(it => @cast is not none or @votes.has((it, source)))
      if not @settled.is_empty() { return none }
      @votes.retain(((_, from), _) => from != source)
      @cast = none
      losers
    }
    :settle(office) => {
      if not @fits(office, try @cast) or not @settled.add(office) { return none }
      [office]
    }
    :reopen(office) => if @settled.swap_remove(office) { [office] } else { none }
    :join => if replace(edit @has_joined, true) { none } else { [] }
  }
}

// What a contest's log says of a sheet that took the model from `earlier` to this.
fn Model.actions_since(self, earlier: Model, office: Office, source: Source) -> List<Text> {
  (was, now) = (earlier.votes.get((office, source)), @votes.get((office, source)))
  is_recount = earlier.cast is not none and @cast != earlier.cast
  if was != now and was is not none { return ["Amended the {source.noun}"] }
  if was != now and is_recount {
    return ["Entered the {source.noun}, and amended the ballots cast"]
  }

  if was != now { return ["Entered the {source.noun}"] }
  if is_recount { return ["Amended the ballots cast"] }
  if @cast != earlier.cast { ["Entered the ballots cast"] } else { [] }
}

fn play(edit night: Election, act: Act) {
  stamp = because("Checked")
  match act {
    :sheet(source, cast, counts, has_reason) => {
      var parts = Parts()
      for office in Office.all {
        count = counts[Int(office)] else continue
        candidates = night.contests[Int(office)].candidates
        sheet = Sheet { votes: List.filled(office.rows, count) }
        parts[office.title] = Part { candidates, sheet }
      }

      given = Submission { name: "South", update: :sheet(source, parts, cast) }
      night.enter([given], if has_reason { stamp } else { because("") })
    }
    :recount(cast, has_reason) =>
      night.amend_ballots("South", cast, if has_reason { stamp } else { because(" ") })
    :withdraw(source) =>
      night.enter([Submission { name: "South", update: :withdrawal(source) }], stamp)
    :settle(office) => night.settle(office.title, "South", :tally, stamp)
    :reopen(office) => night.reopen(office.title, "South", stamp)
    :join => night.add_precinct("Council", "south", because(""))
  }
}

// Few generated nights get as far as a settlement by themselves.
const head_start: List<Act> = [
  :join,
  :sheet(:tally, 5, [2, 3, 1], false),
  :settle(:council),
  :settle(:levy),
]

test "a precinct's contests have the figures, locks and reasons that the model has" (
  acts: Acts,
  has_head_start: Bool,
) {
  var night = three_contests(), model = Model {}
  for act in if has_head_start { head_start + acts } else { acts } {
    before = copy night
    earlier = copy model
    explained = model.act(act)
    play(edit night, act) catch _ {
      expect explained is none and night == before
      continue
    }

    expect explained is not none
    for office in model.offices() {
      race = night.contests[Int(office)]
      place = race.find("South") else panic("South votes in it")
      expect place.figures.ballots_cast == model.cast
      expect place.is_settled() == model.settled.has(office)
      for source in Source.all {
        expect place.figures.votes(source)?.get(0) == model.votes.get((office, source))
      }

      entries = race.log[before.contests[Int(office)].log.size..]
      expect entries.any(entry => entry.stamp.reason != "") == (explained else []).has(office)
      if act is :sheet(source, _, _, _) {
        expect entries.map(entry => narration.summary(entry.event))
          == model.actions_since(earlier, office, source)
      }
    }

    if before.poll_book["South"] is some(was) and was != model.cast {
      line = "Ballots cast: {was} → {model.cast.map(now => "{now}") else "withdrawn"}"
      for office in model.offices() {
        race = night.contests[Int(office)]
        last = narration.corrections(race.log).last() else panic("it's printed")
        expect changes_in(race, last).has(line)
        expect last.stamp.reason == "Checked"
          and race.log.size == before.contests[Int(office)].log.size + 1
      }
    }
  }

  expect json.decode<Election>(json.encode(night)) == night
}

fn tally(name: Str, title: Str, votes: Votes, cast: Count = 50) -> Submission {
  night = three_contests()
  race = night.find(title) else panic("it's one of the three")
  Submission { name, update: :sheet(:tally, only_part(race, votes), cast) }
}

test "if the last of several submissions is refused, none of them is entered" {
  var night = three_contests()
  good = tally("North", "Council", [3, 2, 1])
  expect night.enter([good, tally("South", "Levy", [3])], because("")) fails Refusal.wrong_rows
  expect night == three_contests()
}

test "a refusal names each contest whose settlement is in the way" {
  var night = three_contests()
  night.enter([tally("North", "Sheriff", [3, 2]), tally("North", "Levy", [4, 2])], because(""))
  for title in ["Levy", "Sheriff"] { night.settle(title, "North", :tally, because("Agrees")) }

  (given, said) = each(
    (Submission { name: "North", update: :withdrawal(:phoned) }, "Sheriff; Levy"),
    (tally("North", "Levy", [4, 1], cast: 51), "Levy"),
    (tally("North", "Levy", [2, 1], cast: 4), "Sheriff; Levy"),
    (
      Submission { name: "North", update: :sheet(:phoned, Map(), 5) },
      "Levy, with more votes than 5 ballots can hold",
    ),
    (
      Submission { name: "North", update: :ballots(1) },
      "Sheriff; Levy, with more votes than 1 ballot can hold",
    ),
  )
  night.enter([given], because("Recounted")) catch :locked(lock) {
    expect lock.cause() == "North is settled in {said}"
    return
  }

  panic("it should be refused")
}
