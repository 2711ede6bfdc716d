// The figures that are counted for every precinct, and their sum.
import fields
import extra/data_table
import ../contest { Contest }
import ../precinct { Precinct, Status }
import ../totals
import ./standing { Bars }
import ./worklist { StatusBadge }

pub data Line {
  contest: Text,
  name: Text,
  status: Status,
  basis: Text,
  votes: List<Int>,
  ballots_cast: Int?,
}

pub Line is fields.Fields

pub view County(race: Contest) {
  var sort = ""

  live lines = race.precincts.map(place => line_for(race, place))
  live columns = columns_for(race.candidates)

  // Every row goes on one page, to be printed.
  live query = data_table.Query { sort: @sort, page_size: max(@lines.size, 1) }
  live table =
    data_table.table(@lines, line => line.name, @columns, @query, on.query: @sort = value.sort)

  <p>{totals.caveat(race)}</p>

  // On a phone the rows become cards, which have no columns to add up.
  <div class="card narrow-only screen-only"><Bars race={race}/></div>
  <data_table.Table table={@table} label="County totals by precinct" class="report">
    view body() {
      <data_table.Rows table={@table}>
        view row(index, row) {
          <data_table.TableRow table={@table} index={index} row={row} cell={Cell}/>
        }
      </data_table.Rows>
      <Sums race={race}/>
    }
  </data_table.Table>
}

view Cell(line: Line, field: Text) {
  match field {
    "name" => <a href="/?contest={line.contest}&precinct={line.name}">{line.name}</a>
    "status" => <StatusBadge status={line.status}/>
    "basis" => "{line.basis}"
    "ballots_cast" => "{figure(line.ballots_cast)}"
    else => {
      row = field.to_int() else panic("a candidate's column is named by their row")
      "{figure(line.votes.get(row))}"
    }
  }
}

view Sums(race: Contest) {
  county = totals.county(race)

  <Sum label="Settled precincts" votes={county.map(total => total.votes - total.unsettled)}/>
  <Sum label="Unsettled precincts" votes={county.map(total => total.unsettled)}/>
  <Sum label="County total" votes={county.map(total => total.votes)}/>
}

view Sum(label: Str, votes: List<Int>) {
  <tr class="sum wide-only">
    <th scope="row" colspan="3">{label}</th>
    for row, count in votes key row { <td>{figure(count)}</td> }
    <td></td>
  </tr>
}

fn figure(count: Int?) -> Text { count?.with_commas() else "–" }

fn line_for(race: Contest, place: Precinct) -> Line {
  Line {
    contest: race.title,
    name: place.name,
    status: place.status(race.seats),
    basis: place.basis(),
    votes: (place.counted() else []).map(count => Int(count)),
    ballots_cast: place.figures.ballots_cast,
  }
}

fn columns_for(candidates: [Text]) -> List<data_table.Column> {
  var columns: List<data_table.Column> = [
    data_table.column("name", "Precinct"),
    data_table.column("status", "Status"),
    data_table.column("basis", "Counted from"),
  ]
  for row, name in candidates {
    columns.push(data_table.column("{row}", name, numeric: true, has_data: false))
  }

  columns + [data_table.column("ballots_cast", "Ballots cast")]
}
