// Many precincts' figures at once, to and from a spreadsheet. Rows and columns are matched by name
// and never by position, so that an import can't swap candidates or shift rows itself.
import csv
import unicode
import ./ballots { Count }
import ./contest { Contest }
import ./precinct { Precinct, Sheet, Source }
import ./totals

const precinct_column = "Precinct"
const ballots_column = "Ballots cast"

// Excel needs this mark to read a file as UTF-8.
const byte_order_mark = "\u{feff}"

pub data Row { name: Text, sheet: Sheet, is_amendment: Bool }
pub data Unreadable { message: Text }

pub fn write_totals(race: Contest) -> Text {
  var out = csv.Writer.for_people(',', [:words])
  write_line(edit out, [precinct_column, "Status", "Counted from"], race.candidates)
  for place in race.precincts {
    status = if place.is_settled() { "Settled" } else { "Unsettled" }
    votes =
      List.filled_by(race.candidates.size, row => place.counted()?.get(row).map(n => "{n}") else "")
    write_line(edit out, [place.name, status, place.basis()], votes)
  }

  sums = totals.county(race).map(total => "{total.votes}")
  write_line(edit out, ["County total", totals.caveat(race), ""], sums)
  "{byte_order_mark}{out.take_text()}"
}

pub fn write_blank(race: Contest) -> Text {
  var out = csv.Writer.for_people(',', [:words])
  write_line(edit out, [precinct_column, ballots_column], race.candidates)
  for place in race.precincts {
    write_line(edit out, [place.name, ""], race.candidates.map(_ => ""))
  }

  "{byte_order_mark}{out.take_text()}"
}

fn write_line(edit out: csv.Writer, labels: [Text], by_candidate: [Text]) {
  out.write_row(labels + by_candidate)
}

// Returns the rows that would change something. One bad cell refuses the whole text.
pub fn read(race: Contest, source: Source, text: Str) -> List<Row> {
  lines = csv.rows(text, csv.guess_separator(text)) catch error { fail refusal("{error}") }
  columns = find_columns(lines.first() else return [], race.candidates)
  places = Map.of(race.precincts, place => (unicode.name_key(place.name), place))

  var rows = List<Row>(), seen = Set<Text>()
  for cells in lines[1..] {
    if cells.size == columns.count { check_other_columns(lines[0], columns, cells) }
    if has_no_figures(cells, columns, places) { continue }
    typed_name = cells.get(columns.name) else ""
    place =
      places.get(key_of(typed_name)) else fail refusal("There's no precinct called “{typed_name}”.")
    row = read_row(place, source, columns, cells)
    if not seen.add(row.name) { fail refusal("{row.name} is listed twice.") }
    if place.figures.after(row.sheet) == place.figures { continue }
    if place.is_settled() {
      fail refusal("{row.name} is settled. Reopen it, or leave its row out.")
    }

    rows.push(row)
  }

  rows
}

type Columns { count: Size, name: Size, ballots_cast: Size?, votes: List<Size> }

fn find_columns(header: [Text], candidates: [Text]) -> Columns {
  has_ballots = header.any(cell => is_named(cell, ballots_column))
  Columns {
    count: header.size,
    name: column_for(header, precinct_column),
    ballots_cast: if has_ballots { column_for(header, ballots_column) } else { none },
    votes: candidates.map(name => column_for(header, name)),
  }
}

fn column_for(header: [Text], name: Str) -> Size {
  if header.count(cell => is_named(cell, name)) > 1 {
    fail refusal("Two columns are headed “{name}”.")
  }

  header.find_where(cell => is_named(cell, name)) else fail refusal("No column is headed “{name}”.")
}

fn Columns.holds_figures(self, at: Size) -> Bool { at == @ballots_cast or @votes.has(at) }

// Any other column is ignored, so a count in it would be lost.
fn check_other_columns(header: [Text], columns: Columns, cells: [Text]) {
  for at, cell in cells {
    if at == columns.name or columns.holds_figures(at) or count_in(cell) is none { continue }
    heading = unicode.trim(header[at])
    column = if heading.is_empty() { "Column {at + 1}" } else { "The column “{heading}”" }
    fail refusal(
      "{column} has counts that wouldn't be entered. Correct its heading or take it out."
    )
  }
}

// A row of the wrong length could have figures in any cell, so it may hold only a precinct's name.
fn has_no_figures(cells: [Text], columns: Columns, places: Map<Text, Precinct>) -> Bool {
  for at, cell in cells {
    is_figure = if cells.size == columns.count {
      columns.holds_figures(at)
    } else {
      at != columns.name or not places.has(key_of(cell))
    }

    if is_figure and not cell.is_blank() { return false }
  }

  true
}

// A row that leaves every candidate blank gives just the ballots cast, and the votes stay as they
// are.
fn read_row(place: Precinct, source: Source, columns: Columns, cells: [Text]) -> Row {
  if cells.size != columns.count {
    fail refusal(
      "The row that starts “{cells[0]}” has {cells.size} cells, and not {columns.count}."
    )
  }

  var sheet = Sheet { source, votes: place.figures.votes(source), batches: place.figures.batches }
  if columns.votes.any(at => not cells[at].is_blank()) {
    sheet.votes = columns.votes.map(at => read_count(cells[at], place.name))
  }

  if columns.ballots_cast is some(at) and not cells[at].is_blank() {
    sheet.ballots_cast = read_count(cells[at], place.name)
  }

  Row { name: place.name, is_amendment: place.figures.is_amended_by(sheet), sheet }
}

fn read_count(cell: Str, name: Str) -> Count {
  typed = unicode.trim(cell)
  if typed.is_empty() { fail refusal("{name} has a blank. Enter 0 for no votes.") }
  count_in(typed) else fail refusal("{name} has “{typed}”, which isn't a count.")
}

// A comma is accepted only where it separates thousands.
fn count_in(cell: Str) -> Count? {
  typed = unicode.trim(cell)
  count = try Count.of(try typed.replace(",", "").to_int())
  if not typed.has(',') or typed == count.with_commas() { count } else { none }
}

fn is_named(cell: Str, name: Str) -> Bool { key_of(cell) == unicode.name_key(name) }

fn key_of(cell: Str) -> Text { unicode.name_key(csv.unescape_formula(cell)) }

fn refusal(message: Str) -> Unreadable { Unreadable { message } }
