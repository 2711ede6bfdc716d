import ./fixtures { because, report, sheet, three_contests }
import ./precinct { Update }

data Entered { name: Text, update: Update<Sheet>, is_amendment: Bool }

// Reads rows for an election of just this contest, and returns what each has for it.
fn read_alone(race: Contest, source: Source, text: Str) -> List<Entered> {
  read(Election(race), race.title, source, text).map(row => {
    change = row.given.change_in(race) else panic("each row changes something")
    Entered { name: row.given.name, update: change.update, is_amendment: row.is_amendment }
  })
}

fn county() -> Contest {
  var race = Contest("Mayor", ["Ann", "Bo, Jr."], 1, ["Mill", "Dam", "007"])
  report(edit race, "Mill", [61, 30], [16, 30])
  race.settle("Mill", :tally, because("Reversed"))
  report(edit race, "Dam", [5, 7], none)
  race
}

test "the totals are written with the unsettled precincts labeled" {
  expect write_totals(county()).starts_with("\u{feff}")
  expect write_totals(county()).lines() == [
    "Precinct,Status,Counted from,Ann,\"Bo, Jr.\"",
    "Mill,Settled,signed tally,16,30",
    "Dam,Unsettled,phoned figures,5,7",
    `"'007","Unsettled","nothing yet","",""`,
    `County total,"These totals are provisional, with 2 of 3 precincts unsettled.",,21,37`,
  ]
}

test "columns are found by name, in any order" {
  pasted = "bo, jr.\tPRECINCT\tAnn\tNotes\n1,204\t dam\t9\tlate\n30\tMill\t16\t"
  expect read_alone(county(), :tally, pasted)
    == [Entered { name: "Dam", update: sheet(:tally, [9, 1204]), is_amendment: false }]
}

test "the blank sheet reads back, with only the rows that were filled in" {
  blank = write_blank(Election(county()))
  expect read_alone(county(), :phoned, blank).is_empty()
  expect read_alone(county(), :phoned, blank.replace(`007","","",""`, `007",9,3,4`))
      .map(row => row.update)
    == [sheet(:phoned, [3, 4], cast: 9)]
}

test "a bad row refuses the whole text" {
  (line, message) = each(
    ("Weir;1;2", "There's no precinct called “Weir”."),
    ("007;1;2", "007 is listed twice."),
    ("Mill;1;2", "Mill is settled in Mayor. Reopen it, or leave its row out."),
    ("Dam;1;", "Dam has a blank. Enter 0 for no votes."),
    ("Dam;1;-2", "Dam has “-2”, which isn't a count."),
    ("Dam;1;2,5", "Dam has “2,5”, which isn't a count."),
    ("Dam;1;204;3", "The row that starts “Dam” has 4 cells, and not 3."),
  )
  text = "Precinct;Ann;Bo, Jr.\n007;1;2\n{line}"
  race = county()
  said = "{read_alone(race, :tally, text).size} rows" catch refusal { refusal.message() }
  expect said == message
}

test "importing a tally keeps the batch subtotals that were typed in" {
  var race = county()
  batches: List<precinct.Batch> = [precinct.Batch { name: "Mail", votes: [1, 2] }]
  race.enter("Dam", sheet(:tally, [5, 7], batches: batches), because(""))
  expect read_alone(race, :tally, "Precinct;Ann;Bo, Jr.\nDam;5;8")[0].update
    == sheet(:tally, [5, 8], batches: batches)
}

test "a heading that's repeated is refused, since either column could be meant" {
  heading = each("Precinct", "Ann", "Ballots cast")
  text = "Precinct;Ballots cast;Ann;Bo, Jr.;{heading}\n007;900;50;40;80"
  expect read_alone(county(), :tally, text) fails Refusal.unreadable(
    "Two columns are headed “{heading}”."
  )
}

test "each figure goes to its own candidate, however the columns are ordered" (
  counts: [Count; 4],
  order: [u8; 5],
  source: Source,
) {
  race = Contest("Mayor", ["Ann", "Bo", "Cy"], 1, ["Mill", "Dam"])
  headings: List<Text> = ["Ann", "Bo", "Cy", "Ballots cast", "Precinct"]
  cells = counts.map(count => count.with_commas()) + ["Dam"]
  columns = [0, 1, 2, 3, 4].sorted_by(at => order[at])
  text = [headings, cells].map(line => columns.map(at => line[at]).join("\t")).join("\n")

  update = sheet(source, counts[..3].map(count => count), cast: counts[3])
  expect read_alone(race, source, text) == [Entered { name: "Dam", update, is_amendment: false }]
}

test "a row that gives only the ballots cast is entered, and keeps the precinct's votes" {
  text = "Precinct;Ballots cast;Ann;Bo, Jr.\n007;9;3;4\nDam;10;;"
  expect read_alone(county(), :phoned, text)[1..]
    == [Entered { name: "Dam", update: :ballots(10), is_amendment: true }]
}

test "a row whose figures stop short of the candidates' columns isn't passed over" {
  line = each("Dam;9", "Dam\t20\t5\t9")
  text = "Precinct;Ballots cast;Ann;Bo, Jr.\n007;9;3;4\n{line}"
  expect read_alone(county(), :phoned, text) fails Refusal.unreadable(_)
}

type Digit = Int where 0 <= it <= 9
type Cells = List<Digit?> where it.size <= 4

test "every figure in an import is entered, or else the import is refused" (cells: Cells) {
  source = each(Source.phoned, Source.tally)
  separator = each(";", "\t")
  typed = cells.map(cell => cell.map(digit => "{digit}") else "")
  line = (["Dam"] + typed).join(separator)
  var race = county()
  rows = read_alone(race, source, "Precinct;Ballots cast;Ann;Bo, Jr.\n007;9;3;4\n{line}") catch _ {
    is_blank = cells.all(cell => cell is none)
    is_well_formed = separator == ";" and cells is [_, some(_), some(_)] | [_, none, none]
    expect not is_blank and not is_well_formed
    return
  }

  before = copy race.precincts[1].figures
  for row in rows { race.enter(row.name, row.update, because("Imported")) }

  wanted: List<Count?> = [before.ballots_cast] + [0, 1].map(row => before.votes(source)?.get(row))
  after = race.precincts[1].figures
  entered: List<Count?> = [after.ballots_cast] + [0, 1].map(row => after.votes(source)?.get(row))
  for at in 0..4 {
    if cells.get(at) is some(some(digit)) {
      expect entered.get(at) == some(some(digit))
    } else {
      expect entered.get(at) == wanted.get(at)
    }
  }
}

type Other = blank | words | count(Count)
type Rest = new_figures | same_figures | no_figures | no_precinct
type Position = Int where 0 <= it <= 4

table Heading | text: Text {
  write_in    | "Write-in"
  ballots     | "Ballots"
  untitled    | ""
}

test "an import enters every count in it, whatever its column and row, or is refused" (
  heading: Heading,
  position: Position,
  others: [Other; 2],
  rest: Rest,
) {
  var lines: List<List<Text>> = [
    ["Precinct", "Ballots cast", "Ann", "Bo, Jr."],
    ["007", "9", "3", "4"],
    match rest {
      :new_figures => ["Dam", "20", "8", "7"]
      :same_figures => ["Mill", "1,000", "16", "30"]
      :no_figures => ["Dam", "", "", ""]
      :no_precinct => ["Total", "", "", ""]
    },
  ]

  race = county()
  usual = read_alone(race, :tally, lines.map(cells => cells.join("\t")).join("\n"))
  lines[0].insert(position, heading.text)
  for at, other in others {
    lines[at + 1].insert(position, match other {
      :blank => ""
      :words => "Box 2 was late"
      :count(count) => " {count.with_commas()}"
    })
  }

  has_count = others.any(other => other is :count(_))
  rows = read_alone(race, :tally, lines.map(cells => cells.join("\t")).join("\n")) catch refusal {
    name = if heading == :untitled { "Column {position + 1} " } else { "“{heading.text}”" }
    expect has_count and refusal.message().contains(name)
    return
  }

  expect not has_count
  expect rows == usual
}

// A note is whole if it ends on its own line, and runs on if it leaves a quote open there.
type Shape = whole | runs_on | malformed

table Note  | text: Text            | shape: Shape {
  blank     | ""                    | :whole
  words     | "Box 2 was late"      | :whole
  quoted    | `"Late, and ""wet"""` | :whole
  ditto     | `"`                   | :runs_on
  opened    | `"Late`               | :runs_on
  with_lf   | "\"Late\nand wet\""   | :runs_on
  with_crlf | "\"Late\r\nand wet\"" | :runs_on
  with_cr   | "\"Late\rand wet\""   | :runs_on
  inches    | `Tape is torn at 3"`  | :malformed
}

type Noted = List<(Note, Bool)> where 1 <= it.size <= 5

test "whatever its notes hold, an import enters every row or names the first line at fault" (
  notes: Noted,
  position: Position,
) {
  (separator, ending) = (each("\t", ",", ";"), each("\n", "\r\n"))
  names = List.filled_by(notes.size, at => "Ward {at}")
  var header: List<Text> = ["Precinct", "Ballots cast", "Ann", "Bo"]
  header.insert(position, "Notes")
  var lines: List<Text> = [header.join(separator)]
  var wanted = List<Entered>(), faults = List<(Int, Shape)>()
  for at, (note, follows_a_gap) in notes {
    if follows_a_gap { lines.push("") }
    var cells: List<Text> = [names[at], "9", "{at}", "3"]
    cells.insert(position, note.text)
    lines.push(cells.join(separator))
    update = sheet(:tally, [at, 3], cast: 9)
    wanted.push(Entered { name: names[at], update, is_amendment: false })
    if note.shape != :whole { faults.push((lines.size, note.shape)) }
  }

  race = Contest("Mayor", ["Ann", "Bo"], 1, names)
  rows = read_alone(race, :tally, lines.join(ending)) catch refusal {
    (line, shape) = faults.first() else panic("it was refused for nothing: {refusal.message()}")
    expect refusal.message().contains("on line {line} ")
    expect refusal.message().ends_with("Check its quotes.") == (shape == :runs_on)
    return
  }

  expect rows == wanted
  expect faults.is_empty()
}

test "a ditto mark above quoted notes doesn't make commas look like the separator" {
  note = Note.quoted.text
  text = "Precinct\tNotes\tAnn\tBo, Jr.\nMill\t\"\t1\t2\nDam\t{note}\t1\t2\n007\t{note}\t1\t2"
  expect read_alone(county(), :tally, text) fails Refusal.unreadable(
    "A cell that starts on line 2 runs past the end of that line. Check its quotes."
  )
}

// Reads rows for an election of several contests. Returns the refusal, or else each row's precinct
// and the votes that it has for each contest.
fn outcome(night: Election, open: Str, text: Str) -> Text {
  rows = read(night, open, :tally, text) catch refusal { return refusal.message() }
  var words = List<Text>()
  for row in rows {
    :sheet(_, parts, _) = row.given.update else panic("each row is a sheet")
    words.push(row.given.name)
    for title, part in parts {
      words.push("{title} {part.sheet.votes.map(count => "{count}").join("/")}")
    }
  }

  words.join(" ")
}

test "a heading names its contest, or else means the open one" {
  (text, said) = each(
    ("Precinct,No,Yes\nSouth,1,2", "South Levy 2/1"),
    ("Precinct,No, levy :YES,Sheriff:Bo,Sheriff: Ann\nSouth,1,2,3,4", "South Sheriff 4/3 Levy 2/1"),
    ("Precinct,Ballots cast\nSouth,45", "South"),
    (
      "Precinct,Ann,Bo\nSouth,1,2",
      "The column “Ann” has counts that wouldn't be entered. Correct its heading or take it out.",
    ),
    ("Precinct,Yes,No,Council: Cy,Council: Di\nSouth,1,2,,", "No column is headed “Council: Ed”."),
    ("Precinct,Yes,No,Levy: Yes\nSouth,1,2,1", "Two columns are headed “Levy: Yes”."),
    (
      "Precinct,Yes,No,Sheriff: Ann,Sheriff: Bo\nSouth,1,2,3,",
      "In Sheriff, South has a blank. Enter 0 for no votes.",
    ),
  )
  expect outcome(three_contests(), "Levy", text) == said
}

test "a heading that could mean two things is refused, and any other may have colons" {
  var night = Election(Contest("Prop", ["A: Yes", "A: No", "Ballots cast"], 1, ["Mill"]))
  night.add_contest(Contest("Prop: A", ["Yes", "Nay"], 1, ["Mill"]), because(""))
  night.add_contest(Contest("A", ["No", "Aye"], 1, ["Mill"]), because(""))
  night.add_contest(Contest("Prop: B", ["Yes: now", "No"], 1, ["Mill"]), because(""))
  for heading in ["Prop: A: Yes", "A: No", "Ballots cast"] {
    expect outcome(night, "Prop", "Precinct,{heading}\nMill,1")
      == "The heading “{heading}” could mean two things."
  }

  expect outcome(night, "Prop", "Precinct,Prop: B: No,Prop: B: Yes: now\nMill,1,2")
    == "Mill Prop: B 2/1"
}

test "the blank sheet covers every contest and precinct, and reads back whichever is open" {
  var night = three_contests()
  night.add_contest(Contest("=1", ["-", "Yes"], 1, ["East"]), because(""))
  blank = write_blank(night)
  expect write_blank(three_contests()).lines() == [
    "Precinct,Ballots cast,Sheriff: Ann,Sheriff: Bo,Council: Cy,Council: Di,Council: Ed,Levy: Yes,Levy: No",
    "North,,,,,,,,",
    "South,,,,,,,,",
  ]
  for race in night.contests {
    expect outcome(night, race.title, blank.replace("East,,,,,,,,,,", "East,9,,,,,,,,4,5"))
      == "East =1 4/5"
  }
}

test "a row may repeat a settled contest's votes and amend its ballots cast, but not change its votes" {
  var night = three_contests()
  header = "Precinct,Ballots cast,Ann,Bo,Levy: Yes,Levy: No"
  rows = read(night, "Sheriff", :tally, "{header}\nSouth,45,20,19,,")
  night.enter(rows.map(row => row.given), because(""))
  night.settle("Sheriff", "South", :tally, because("Signed"))

  expect outcome(night, "Sheriff", "{header}\nSouth,45,20,19,25,15")
    == "South Sheriff 20/19 Levy 25/15"
  expect outcome(night, "Sheriff", "{header}\nSouth,46,,,25,15") == "South Levy 25/15"
  expect outcome(night, "Sheriff", "{header}\nSouth,39,20,19,,") == "South Sheriff 20/19"
  expect outcome(night, "Sheriff", "{header}\nSouth,38,20,19,,")
    == "South is settled in Sheriff, with more votes than 38 ballots can hold. Reopen it, or leave its row out."
  expect outcome(night, "Sheriff", "{header}\nSouth,{each(45, 46)},21,19,25,15")
    == "South is settled in Sheriff. Reopen it, or leave its row out."
}

// What a row has in one contest's columns.
type Share = blank | full([Count; 3]) | only_first(Count)

const contest_headings: List<List<Text>> = [
  ["Sheriff: Ann", "Sheriff: Bo"],
  ["Council: Cy", "Council: Di", "Council: Ed"],
  ["Levy: Yes", "Levy: No"],
]

fn Share.count(self, row: Size) -> Count? {
  match self {
    :blank => none
    :full(counts) => counts[row]
    :only_first(count) => if row == 0 { count } else { none }
  }
}

test "every count goes to its own contest, candidate and precinct, or the import is refused" (
  north: [Share; 3],
  south: [Share; 3],
  order: [u8; 8],
  source: Source,
) {
  by_precinct: List<(Text, [Share; 3])> = [("North", north), ("South", south)]
  var lines: List<List<Text>> = [["Precinct"], ["North"], ["South"]]
  for contest, names in contest_headings {
    for row, heading in names {
      lines[0].push(heading)
      for at, (_, cells) in by_precinct {
        lines[at + 1].push(cells[contest].count(row).map(count => "{count}") else "")
      }
    }
  }

  columns = List.filled_by(8, at => at).sorted_by(at => order[at])
  text = lines.map(line => columns.map(at => line[at]).join("\t")).join("\n")
  is_sound = south[1] == :blank
    and by_precinct.all(((_, cells)) => cells.all(it => it is not :only_first(_)))

  var night = three_contests()
  rows = read(night, "Council", source, text) catch _ {
    expect not is_sound
    return
  }

  expect is_sound
  night.enter(rows.map(row => row.given), because(""))
  for contest, race in night.contests {
    for (name, cells) in by_precinct {
      for row in 0..race.candidates.size {
        expect race.find(name)?.figures.votes(source)?.get(row) == cells[contest].count(row)
      }
    }
  }
}
