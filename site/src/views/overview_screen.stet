// The screen that says which contests and precincts need staff most.
import extra/data_table
import ../election { Election }
import ../overview { Summary }
import ../ranking { Priority }

pub view Overview(night: Election) {
  live summaries = overview.summaries(night)
  live jobs = overview.jobs(night)
  live columns = [
    data_table.column("title", "Contest", sortable: false, cell_class: "wrap"),
    data_table.column("verdict", "Verdict", sortable: false),
    data_table.column("headline", "Lead", sortable: false, cell_class: "wrap"),
    data_table.column("unsettled", "Unsettled precincts", sortable: false),
  ]
  live query = data_table.Query { page_size: @summaries.size }
  live table = data_table.table(@summaries, summary => summary.title, @columns, @query)

  <data_table.Table table={@table} label="Contests, most urgent first" class="report" cell={Cell}/>
  for priority in Priority.all {
    group = @jobs.filter(job => job.priority == priority)
    if group.is_empty() { continue }
    <div class="group group-{priority.name}">
      <h2>{priority.label}</h2>
      <ul>
        for job in group {
          <li>
            <strong>{job.name}</strong>
            for title in job.titles {
              <a href="/?contest={title}&precinct={job.name}" aria-label="{job.name} in {title}">
                {title}
              </a>
            }
          </li>
        }
      </ul>
    </div>
  }
}

view Cell(summary: Summary, field: Text) {
  match field {
    "title" => <a href="/?contest={summary.title}">{summary.title}</a>
    "verdict" => <span class="badge {summary.verdict.tone}">{summary.verdict.label}</span>
    "headline" => "{summary.headline}"
    else => "{summary.unsettled.with_commas()}"
  }
}
