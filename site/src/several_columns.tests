// An import that covers several contests.
import ./ballots { Count }
import ./contest { Contest }
import ./election { Election }
import ./fixtures { because, three_contests }
import ./precinct { Source }
import ./spreadsheet

// Returns the refusal, or else each row's precinct, and the votes that it has for each contest.
fn outcome(night: Election, open: Str, text: Str) -> Text {
  rows = spreadsheet.read(night, open, :tally, text) catch problem { return problem.message }
  rows
    .flat_map(
      row => [row.given.name] + row.given.parts.map((title, part) => {
        "{title} {part.votes.map(count => "{count}").join("/")}"
      })
    )
    .join(" ")
}

test "a heading names its contest, or else means the open one" {
  (text, said) = each(
    ("Precinct,No,Yes\nSouth,1,2", "South Levy 2/1"),
    ("Precinct,No, levy :YES,Sheriff:Bo,Sheriff: Ann\nSouth,1,2,3,4", "South Sheriff 4/3 Levy 2/1"),
    ("Precinct,Ballots cast\nSouth,45", "South"),
    (
      "Precinct,Ann,Bo\nSouth,1,2",
      "The column “Ann” has counts that wouldn't be entered. Correct its heading or take it out.",
    ),
    ("Precinct,Yes,No,Council: Cy,Council: Di\nSouth,1,2,,", "No column is headed “Council: Ed”."),
    ("Precinct,Yes,No,Levy: Yes\nSouth,1,2,1", "Two columns are headed “Levy: Yes”."),
    (
      "Precinct,Yes,No,Sheriff: Ann,Sheriff: Bo\nSouth,1,2,3,",
      "In Sheriff, South has a blank. Enter 0 for no votes.",
    ),
  )
  expect outcome(three_contests(), "Levy", text) == said
}

test "a heading that could mean two things is refused, and any other may have colons" {
  var night = Election(Contest("Prop", ["A: Yes", "A: No", "Ballots cast"], 1, ["Mill"]))
  night.add_contest(Contest("Prop: A", ["Yes", "Nay"], 1, ["Mill"]), because(""))
  night.add_contest(Contest("A", ["No", "Aye"], 1, ["Mill"]), because(""))
  night.add_contest(Contest("Prop: B", ["Yes: now", "No"], 1, ["Mill"]), because(""))
  for heading in ["Prop: A: Yes", "A: No", "Ballots cast"] {
    expect outcome(night, "Prop", "Precinct,{heading}\nMill,1")
      == "The heading “{heading}” could mean two things."
  }

  expect outcome(night, "Prop", "Precinct,Prop: B: No,Prop: B: Yes: now\nMill,1,2")
    == "Mill Prop: B 2/1"
}

test "the blank sheet covers every contest and precinct, and reads back whichever is open" {
  var night = three_contests()
  night.add_contest(Contest("=1", ["-", "Yes"], 1, ["East"]), because(""))
  blank = spreadsheet.write_blank(night)
  expect spreadsheet.write_blank(three_contests()).lines() == [
    "Precinct,Ballots cast,Sheriff: Ann,Sheriff: Bo,Council: Cy,Council: Di,Council: Ed,Levy: Yes,Levy: No",
    "North,,,,,,,,",
    "South,,,,,,,,",
  ]
  for race in night.contests {
    expect outcome(night, race.title, blank.replace("East,,,,,,,,,,", "East,9,,,,,,,,4,5"))
      == "East =1 4/5"
  }
}

test "a row may repeat a settled contest's votes and amend its ballots cast, but not change its votes" {
  var night = three_contests()
  header = "Precinct,Ballots cast,Ann,Bo,Levy: Yes,Levy: No"
  rows = spreadsheet.read(night, "Sheriff", :tally, "{header}\nSouth,45,20,19,,")
  night.enter(rows.map(row => row.given), because(""))
  night.settle("Sheriff", "South", :tally, because("Signed"))

  expect outcome(night, "Sheriff", "{header}\nSouth,45,20,19,25,15")
    == "South Sheriff 20/19 Levy 25/15"
  expect outcome(night, "Sheriff", "{header}\nSouth,46,,,25,15") == "South Levy 25/15"
  expect outcome(night, "Sheriff", "{header}\nSouth,39,20,19,,") == "South Sheriff 20/19"
  expect outcome(night, "Sheriff", "{header}\nSouth,38,20,19,,")
    == "South is settled in Sheriff, with more votes than 38 ballots can hold. Reopen it, or leave its row out."
  expect outcome(night, "Sheriff", "{header}\nSouth,{each(45, 46)},21,19,25,15")
    == "South is settled in Sheriff. Reopen it, or leave its row out."
}

type Cells = blank | full([Count; 3]) | only_first(Count)

const headings: List<List<Text>> = [
  ["Sheriff: Ann", "Sheriff: Bo"],
  ["Council: Cy", "Council: Di", "Council: Ed"],
  ["Levy: Yes", "Levy: No"],
]

fn Cells.count(self, row: Size) -> Count? {
  match self {
    :blank => none
    :full(counts) => counts[row]
    :only_first(count) => if row == 0 { count } else { none }
  }
}

test "every count goes to its own contest, candidate and precinct, or the import is refused" (
  north: [Cells; 3],
  south: [Cells; 3],
  order: [u8; 8],
  source: Source,
) {
  places: List<(Text, [Cells; 3])> = [("North", north), ("South", south)]
  var lines: List<List<Text>> = [["Precinct"], ["North"], ["South"]]
  for contest, names in headings {
    for row, heading in names {
      lines[0].push(heading)
      for at, (_, cells) in places {
        lines[at + 1].push(cells[contest].count(row).map(count => "{count}") else "")
      }
    }
  }

  columns = List.filled_by(8, at => at).sorted_by(at => order[at])
  text = lines.map(line => columns.map(at => line[at]).join("\t")).join("\n")
  is_sound =
    south[1] == :blank and places.all(((_, cells)) => cells.all(it => it is not :only_first(_)))

  var night = three_contests()
  rows = spreadsheet.read(night, "Council", source, text) catch _ {
    expect not is_sound
    return
  }

  expect is_sound
  night.enter(rows.map(row => row.given), because(""))
  for contest, race in night.contests {
    for (name, cells) in places {
      for row in 0..race.candidates.size {
        expect race.find(name)?.figures.votes(source)?.get(row) == cells[contest].count(row)
      }
    }
  }
}
