// Many precincts' figures at once, to and from a spreadsheet. Rows and columns are matched by name
// and never by position, so that an import can't swap candidates or shift rows itself.
import csv
import unicode
import ./ballots { Count }
import ./contest { Contest }
import ./election { Election }
import ./precinct { Sheet, Source }
import ./refusal { Refusal }
import ./submission { Part, Parts, Submission }
import ./totals

const precinct_column = "Precinct"
const ballots_column = "Ballots cast"

// Excel needs this mark to read a file as UTF-8.
const byte_order_mark = "\u{feff}"

pub data Row { given: Submission, is_amendment: Bool }

pub fn write_totals(race: Contest) -> Text {
  var out = csv.Writer.for_people(',', [:words])
  write_line(edit out, [precinct_column, "Status", "Counted from"], race.candidates)
  for place in race.precincts {
    status = if place.is_settled() { "Settled" } else { "Unsettled" }
    votes =
      List.filled_by(race.candidates.size, row => place.counted()?.get(row).map(n => "{n}") else "")
    write_line(edit out, [place.name, status, place.basis()], votes)
  }

  sums = totals.county(race).map(total => "{total.votes}")
  write_line(edit out, ["County total", totals.caveat(race), ""], sums)
  "{byte_order_mark}{out.take_text()}"
}

pub fn write_blank(night: Election) -> Text {
  var out = csv.Writer.for_people(',', [:words])
  headings =
    night.contests.flat_map(race => race.candidates.map(name => heading_for(night, race, name)))
  write_line(edit out, [precinct_column, ballots_column], headings)
  for name, _ in night.poll_book { write_line(edit out, [name, ""], headings.map(_ => "")) }

  "{byte_order_mark}{out.take_text()}"
}

fn heading_for(night: Election, race: Contest, candidate: Str) -> Text {
  if night.contests.size == 1 { candidate } else { "{race.title}: {candidate}" }
}

fn write_line(edit out: csv.Writer, labels: [Text], by_candidate: [Text]) {
  out.write_row(labels + by_candidate)
}

// Returns the rows that would change something. One bad cell refuses the whole text. A heading with
// no contest's title means a candidate in the contest called `open`.
pub fn read(night: Election, open: Str, source: Source, text: Str) -> List<Row> {
  lines = split_rows(text)
  columns = find_columns(lines.first() else return [], night, open)
  spellings = night.spellings()

  var rows = List<Row>(), seen = Set<Text>()
  for cells in lines[1..] {
    if cells.size == columns.count { check_other_columns(lines[0], columns, cells) }
    if has_no_figures(cells, columns, spellings) { continue }
    typed_name = cells.get(columns.name) else ""
    name = spellings.get(key_of(typed_name))
      else fail Refusal.unreadable("There's no precinct called “{typed_name}”.")
    given = read_row(night, name, source, columns, cells)
    if not seen.add(name) { fail Refusal.unreadable("{name} is listed twice.") }
    changes = given.changes(night.contests)
    if changes.is_empty() { continue }
    if given.lock_on(changes) is some(lock) { fail Refusal.locked_row(lock) }
    rows.push(Row { given, is_amendment: changes.any(it => it.is_amendment()) })
  }

  rows
}

// Each line is read by itself. Otherwise two stray quotes, such as ditto marks, would make one cell
// of all the rows between them.
fn split_rows(text: Str) -> List<List<Text>> {
  lines = text.lines()

  // A stray quote would mislead the guess in the same way.
  paired = lines.filter(line => line.bytes.count(byte => byte == '"') % 2 == 0)
  separator = csv.guess_separator(paired.join("\n"))

  var rows = List<List<Text>>()
  for at, line in lines {
    found = csv.rows(line, separator) catch error {
      if error.kind == :unclosed_quote { fail runs_on(at + 1) }
      fail Refusal.unreadable("{csv.ParseError { ..error, line: at + 1 }}")
    }

    // A lone CR ends a line too, in some files.
    if found.any(cells => cells.any(cell => cell.has('\r'))) { fail runs_on(at + 1) }
    rows += found
  }

  rows
}

fn runs_on(line: Size) -> Refusal {
  Refusal.unreadable(
    "A cell that starts on line {line} runs past the end of that line. Check its quotes."
  )
}

// `votes` has the candidates' columns for each contest that has any, by its index in the election.
type Columns { count: Size, name: Size, ballots_cast: Size?, votes: Map<Size, List<Size>> }

type Meaning = precinct | ballots_cast | candidate(contest: Size, row: Size)

fn find_columns(header: [Text], night: Election, open: Str) -> Columns {
  var found = Map<Meaning, Size>()
  for at, cell in header {
    meanings = meanings_of(cell, night, open)
    if meanings.size > 1 {
      fail Refusal.unreadable("The heading “{unicode.trim(cell)}” could mean two things.")
    }

    meaning = meanings.first() else continue
    if found.put(meaning, at) is not none {
      fail Refusal.unreadable("Two columns are headed “{meaning.heading(night)}”.")
    }
  }

  name = column_for(found, :precinct, night)
  var votes = Map<Size, List<Size>>()
  for at, race in night.contests {
    wanted = List.filled_by(race.candidates.size, row => Meaning.candidate(at, row))
    if wanted.any(it => found.has(it)) {
      votes[at] = wanted.map(it => column_for(found, it, night))
    }
  }

  Columns { count: header.size, name, ballots_cast: found.get(:ballots_cast), votes }
}

fn meanings_of(cell: Str, night: Election, open: Str) -> List<Meaning> {
  var meanings = List<Meaning>()
  if is_named(cell, precinct_column) { meanings.push(:precinct) }
  if is_named(cell, ballots_column) { meanings.push(:ballots_cast) }

  (whole, halves) = (key_of(cell), halves_of(csv.unescape_formula(cell)))
  for at, race in night.contests {
    title = unicode.name_key(race.title)
    for row, candidate in race.candidates {
      name = unicode.name_key(candidate)
      if (race.title == open and name == whole) or halves.has((title, name)) {
        meanings.push(:candidate(at, row))
      }
    }
  }

  meanings
}

// Each way to read a heading as a title and a name, either of which may have a colon of its own.
fn halves_of(heading: Str) -> List<(Text, Text)> {
  pieces = heading.split(':').list()
  List.filled_by(pieces.size - 1, last => {
    (unicode.name_key(pieces[..last + 1].join(":")), unicode.name_key(pieces[last + 1..].join(":")))
  })
}

fn Meaning.heading(self, night: Election) -> Text {
  match self {
    :precinct => precinct_column
    :ballots_cast => ballots_column
    :candidate(at, row) =>
      heading_for(night, night.contests[at], night.contests[at].candidates[row])
  }
}

fn column_for(found: Map<Meaning, Size>, meaning: Meaning, night: Election) -> Size {
  found.get(meaning) else fail Refusal.unreadable("No column is headed “{meaning.heading(night)}”.")
}

fn Columns.holds_figures(self, at: Size) -> Bool {
  at == @ballots_cast or @votes.any((_, columns) => columns.has(at))
}

// Any other column is ignored, so a count in it would be lost.
fn check_other_columns(header: [Text], columns: Columns, cells: [Text]) {
  for at, cell in cells {
    if at == columns.name or columns.holds_figures(at) or count_in(cell) is none { continue }
    heading = unicode.trim(header[at])
    column = if heading.is_empty() { "Column {at + 1}" } else { "The column “{heading}”" }
    fail Refusal.unreadable(
      "{column} has counts that wouldn't be entered. Correct its heading or take it out."
    )
  }
}

// A row of the wrong length could have figures in any cell, so it may hold only a precinct's name.
fn has_no_figures(cells: [Text], columns: Columns, spellings: Map<Text, Text>) -> Bool {
  for at, cell in cells {
    is_figure = if cells.size == columns.count {
      columns.holds_figures(at)
    } else {
      at != columns.name or not spellings.has(key_of(cell))
    }

    if is_figure and not cell.is_blank() { return false }
  }

  true
}

// A contest whose candidates are all blank keeps its votes, so a row may give just the ballots
// cast.
fn read_row(
  night: Election,
  name: Text,
  source: Source,
  columns: Columns,
  cells: [Text],
) -> Submission {
  if cells.size != columns.count {
    fail Refusal.unreadable(
      "The row that starts “{cells[0]}” has {cells.size} cells, and not {columns.count}."
    )
  }

  var parts = Parts()
  for contest, candidates in columns.votes {
    if candidates.all(at => cells[at].is_blank()) { continue }
    race = night.contests[contest]
    place = race.find(name)
      else fail Refusal.unreadable("{name} doesn't vote in {race.title}. Leave those cells blank.")
    whose: Text = if night.contests.size == 1 { name } else { "In {race.title}, {name}" }
    votes = candidates.map(at => read_count(cells[at], whose))
    sheet = Sheet { votes, batches: place.figures.batches }
    parts[race.title] = Part { candidates: race.candidates, sheet }
  }

  var cast: Count? = none
  if columns.ballots_cast is some(at) and not cells[at].is_blank() {
    cast = read_count(cells[at], name)
  }

  Submission { name, update: :sheet(source, parts, cast) }
}

fn read_count(cell: Str, name: Str) -> Count {
  typed = unicode.trim(cell)
  if typed.is_empty() {
    fail Refusal.unreadable("{name} has a blank. Enter 0 for no votes.")
  }

  count_in(typed) else fail Refusal.unreadable("{name} has “{typed}”, which isn't a count.")
}

// A comma is accepted only where it separates thousands.
fn count_in(cell: Str) -> Count? {
  typed = unicode.trim(cell)
  count = try Count.of(try typed.replace(",", "").to_int())
  if not typed.has(',') or typed == count.with_commas() { count } else { none }
}

fn is_named(cell: Str, name: Str) -> Bool { key_of(cell) == unicode.name_key(name) }

fn key_of(cell: Str) -> Text { unicode.name_key(csv.unescape_formula(cell)) }
