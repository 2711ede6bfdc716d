// The dialog that takes many calls or tallies at once from a spreadsheet.
import browser
import uploads
import widgets/dialog
import widgets/toasts
import ../contest { Contest }
import ../election { Election }
import ../precinct { Source }
import ../spreadsheet { Row }
import ../staleness { Seen }
import ../store
import ./dialog_parts { DialogFooter, ReasonForChange }
import ./inputs { Problem }

data Reading { rows: List<Row> = [], problem: Text = "" }

pub view ImportDialog(race: Contest, on.close) {
  claim never uses store.enter_all except [submit]

  var seen = Seen.poll_book(store.night.poll_book)
  var source: Source? = none
  var text = ""
  var reason = ""
  var problem = ""

  live reading = read_rows(store.night, race.title, @source, @text)
  live amended = @reading.rows.filter(row => row.is_amendment).map(row => row.given.name)

  action open(file: File) {
    restart if running

    @text = (await Files.read_text(file)) else ""
    @problem = if @text == "" { "That file couldn't be read. Save it as CSV in UTF-8." } else { "" }
  }

  fn submit() {
    rows = @reading.rows.map(row => row.given)
    store.enter_all(rows, @seen, @reason) catch refusal {
      @problem = refusal.message()
      return
    }

    toasts.show(
      "Entered figures for {rows.size.with_noun("precinct", "precincts")}.",
      kind: :success,
    )
    on.close()
  }

  <dialog.AlertDialog aria-label="Import figures" on.close={on.close()}>
    <form on.submit={submit()} on.input={@problem = ""}>
      <h2>"Import figures"</h2>
      <label>
        "Where they came from"
        <select value={edit @source}>
          <option value="">"Choose…"</option>
          for option in Source.all { <option value={option.name}>{option.title}</option> }
        </select>
      </label>
      <label>
        "Rows"
        <textarea
          aria-label="Rows"
          placeholder="Paste from a spreadsheet"
          value={edit @text}
        ></textarea>
        <small>
          "The headings are Precinct, each candidate's name and, if you have it, Ballots cast."
          if store.night.contests.size > 1 {
            " A name alone means a candidate in {race.title}. For any contest, write its title first, as in “{race.title}: {race.candidates[0]}”."
          }
        </small>
      </label>
      <div class="row">
        <uploads.FileButton
          accept=".csv,.tsv,.txt"
          multiple={false}
          on.files={for file in value { open(file) }}
        >
          "Open a CSV file"
        </uploads.FileButton>
        <button type="button" class="link" on.click={download_blank()}>
          "Download a blank sheet"
        </button>
      </div>
      if not @amended.is_empty() {
        <p class="alert warning">"This replaces what was entered for {@amended.join("; ")}."</p>
        <ReasonForChange reason={edit @reason}/>
      }
      <Problem message={@reading.problem}/>
      <DialogFooter
        problem={@problem}
        on.cancel={on.close()}
        submit_label="Enter {@reading.rows.size.with_noun("row", "rows")}"
        is_disabled={@reading.rows.is_empty()}
      />
    </form>
  </dialog.AlertDialog>
}

fn download_blank() {
  Files.download(File([spreadsheet.write_blank(store.night)], "{store.night.name()} blank.csv"))
}

fn read_rows(night: Election, open: Str, source: Source?, text: Str) -> Reading {
  if text.is_blank() { return Reading {} }
  chosen = source else return Reading { problem: "Choose where these figures came from." }
  rows = spreadsheet.read(night, open, chosen, text) catch refusal {
    return Reading { problem: refusal.message() }
  }

  if rows.is_empty() {
    Reading { problem: "These rows have no new figures." }
  } else {
    Reading { rows }
  }
}
