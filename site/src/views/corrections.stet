// The correction log, laid out to be printed and signed, and one precinct's part of it.
import fields
import locale
import extra/data_table
import ../contest { Contest }
import ../log { Entry }
import ../narration { Phrase }
import ../totals

pub data Line {
  key number: Int,
  at: Moment,
  by: Text,
  subject: Text,
  summary: Text,
  findings: List<Text>,
  changes: List<Phrase>,
  reason: Text,
}

pub Line is fields.Fields

pub view Corrections(race: Contest, has_first_entries: Bool) {
  live entries = if has_first_entries { race.log } else { narration.corrections(race.log) }
  live lines = lines_for(race, @entries)
  live columns = [
    data_table.column("subject", "Precinct", sortable: false, cell_class: "wrap"),
    data_table.column("summary", "Action", sortable: false, cell_class: "wrap"),
    data_table.column("changes", "Change", cell_class: "wrap", has_data: false),
    data_table.column("reason", "Reason", sortable: false, cell_class: "wrap"),
  ]

  // Every row goes on one page, to be printed.
  live query = data_table.Query { page_size: max(@lines.size, 1) }
  live table = data_table.table(@lines, line => "{line.number}", @columns, @query)

  <data_table.Table
    table={@table}
    label="Correction log"
    class="log report"
    cell={Cell}
    empty="Nothing has been settled or amended yet."
  />
  <Closing race={race}/>
}

view Cell(line: Line, field: Text) {
  <div class="cell">
    match field {
      "subject" => {
        <strong>{line.subject}</strong>
        <small class="when">{when_and_who(line)}</small>
      }
      "summary" => {
        <span class="summary">{line.summary}</span>
        for finding in line.findings { <small class="finding">{finding}</small> }
      }
      "changes" => {
        for at, change in line.changes key at {
          <span class="change"><Pieces phrase={change}/></span>
        }
        if line.changes.is_empty() { <span class="muted">"No count changed"</span> }
      }
      else => <span class="reason">{line.reason}</span>
    }
  </div>
}

// Each piece has its own direction. Otherwise a name in Arabic or Hebrew would turn the figures
// after it around, and 74 to 47 would be drawn as "47 → 74".
view Pieces(phrase: Phrase) {
  for at, piece in phrase key at { <bdi>{piece}</bdi> }
}

// What someone needs to know before they sign the log.
view Closing(race: Contest) {
  unsettled = race.precincts.filter(place => not place.is_settled()).map(place => place.name)

  <div class="closing">
    <h2>"County totals after these entries"</h2>
    <dl>
      for total in totals.county(race) {
        <div><dt>{race.candidates[total.row]}</dt><dd>{total.votes.with_commas()}</dd></div>
      }
    </dl>
    <p><strong>{totals.caveat(race)}</strong></p>
    if not unsettled.is_empty() { <p class="unsettled">"Unsettled: {unsettled.join("; ")}"</p> }
    <div class="signatures">
      <span>"Prepared by"</span><span>"Checked by"</span><span>"Date"</span>
    </div>
  </div>
}

pub view History(race: Contest, name: Str) {
  entries = race.log.filter(entry => entry.subject == name or entry.event is :renamed(_, _))
  lines = lines_for(race, entries).filter(line => line.subject == name)

  if lines.is_empty() { return }

  <ol class="history" aria-label="History">
    for line in lines.reversed() {
      <li class="cell">
        <span><strong>{line.summary}</strong>" "<small>{when_and_who(line)}</small></span>
        if not line.changes.is_empty() {
          <small>
            for at, change in line.changes key at {
              if at > 0 { " · " }
              <span><Pieces phrase={change}/></span>
            }
          </small>
        }
        if line.reason != "" { <q class="reason">{line.reason}</q> }
      </li>
    }
  </ol>
}

fn when_and_who(line: Line) -> Text {
  if line.by == "" { locale.date_time(line.at) } else { "{locale.date_time(line.at)} · {line.by}" }
}

// Each entry is worded with the names of its own time, so `entries` has to have every renaming.
fn lines_for(race: Contest, entries: [Entry]) -> List<Line> {
  var lines = List<Line>(), names = copy race.candidates
  for number, entry in reverse entries {
    lines.push(Line {
      number,
      at: entry.stamp.at,
      by: entry.stamp.by,
      subject: entry.subject,
      summary: narration.summary(entry.event),
      findings: narration.findings(race, entry.event),
      changes: narration.changes(names, entry.event),
      reason: entry.stamp.reason,
    })

    names = narration.names_before(names, entry.event)
  }

  lines.reversed()
}
