import ./fixtures { because, report }

fn sheriff() -> Election {
  var race = Contest("Sheriff", ["Ann", "Bo"], 1, ["North", "South"])
  report(edit race, "North", [310, 250], [310, 250], 570)
  Election(race)
}

fn add(edit night: Election, title: Str, precincts: [Text]) {
  night.add_contest(Contest(title, ["Yes", "No"], 1, precincts), because(""))
}

fn ballots_of(night: Election, name: Str) -> List<Count?> {
  night.contests.filter_map(race => race.find(name).map(p => p.figures.ballots_cast))
}

test "a contest that's added keeps the others, and takes each precinct's ballots cast" {
  var night = sheriff()
  add(edit night, "Levy", ["East", " NORTH"])
  expect night.contests[0] == sheriff().contests[0]
  expect night.contests[1].precincts.map(p => p.name) == ["East", "North"]
  expect ballots_of(night, "North") == [570, 570] and not night.contests[1].has_had_votes()
  expect add(edit night, " sheriff", ["North"]) fails Refusal.title_taken
}

test "so does a precinct that joins a contest later" {
  var night = sheriff()
  add(edit night, "Levy", ["South"])
  night.add_precinct("Levy", "north", because(""))
  expect ballots_of(night, "North") == [570, 570]
  expect night.add_precinct("Levy", "NORTH", because("")) fails Refusal.name_taken
}

test "a contest can be removed unless it has ever had votes, or is the only one" {
  var race = copy sheriff().contests[0]
  for source in precinct.Source.all {
    race.enter("North", :withdrawal(source), because("Wrong precinct"))
  }

  var night = Election(race)
  add(edit night, "Levy", ["North"])
  expect night.remove_contest("Sheriff") fails Refusal.has_had_votes
  night.remove_contest("Levy")
  expect night == Election(race)
  expect night.remove_contest("Levy") fails Refusal.unknown_contest

  var empty = Election(Contest("Levy", ["Yes", "No"], 1, ["North"]))
  expect empty.remove_contest("Levy") fails Refusal.only_contest
}

test "the precincts stay in the order first listed, for as long as any contest has them" {
  var night = sheriff()
  add(edit night, "Levy", ["9", "South", "2"])
  night.add_precinct("Sheriff", "1", because(""))
  night.remove_precinct("Sheriff", "South", because(""))
  night.remove_precinct("Levy", "9", because(""))
  reloaded = json.decode<Election>(json.encode(night))
  expect reloaded.poll_book.keys() == ["North", "South", "2", "1"]
  night.remove_contest("Levy")
  expect night.poll_book.keys() == ["North", "1"]
}

test "a saved election can't be read if a precinct's contests disagree on its ballots cast" {
  var night = sheriff()
  add(edit night, "Levy", ["North"])
  (first, some(rest)) = json.encode(night).cut_text("Levy") else panic("Levy is saved")
  expect json.try_decode<Election>(first + "Levy" + rest) == night
  expect json.try_decode<Election>(first.replace("570", "571") + "Levy" + rest) is none
  expect json.try_decode<Election>(first + "Sheriff" + rest) is none
}

const old_contest: Str = embed "earlier_saves/old_contest.json"

test "ballots cast that an earlier withdrawal left are held in every contest that they reach" {
  var night = Election(json.decode<Contest>(old_contest))
  add(edit night, "Levy", ["Mill"])
  add(edit night, "Bond", ["Ford"])
  night.add_precinct("Bond", "Mill", because(""))
  expect ballots_of(night, "Mill") == [570, 570, 570]
  expect night.contests.all(race => race.are_ballots_held("Mill"))
}
