// The dialog that sets up a contest of one's own.
import widgets/dialog
import ../election { Election }
import ../setup
import ../store
import ./inputs { Problem }

pub view NewContestDialog(on.close) {
  var title = ""
  var candidates = ""
  var seats: Int? = 1
  var precincts = ""
  var problem = ""

  action submit() {
    skip if running

    race = setup.build(@title, @candidates, @seats else 0, @precincts) catch refusal {
      @problem = refusal.message
      return
    }

    if await store.offer_to_open(Election(race)) { await on.close() }
  }

  <dialog.AlertDialog aria-label="New contest" on.close={on.close()}>
    <form on.submit={submit()} on.input={@problem = ""}>
      <h2>"New contest"</h2>
      <label>
        "Name of the contest" <input placeholder="Pine County Treasurer" value={edit @title}/>
      </label>
      <label>
        "Candidates"
        <textarea aria-label="Candidates" rows="4" value={edit @candidates}></textarea>
        <small>
          "One to a line, in the tally sheet's order. Include a line for write-ins if the sheet has one."
        </small>
      </label>
      <label>
        "Seats"
        <input aria-label="Seats" inputmode="numeric" value={edit @seats}/>
        <small>"A voter may mark this many candidates."</small>
      </label>
      <label>
        "Precincts"
        <textarea aria-label="Precincts" rows="4" value={edit @precincts}></textarea>
        <small>"One to a line. You can paste a column from a spreadsheet."</small>
      </label>
      <Problem message={@problem}/>
      <footer>
        <button type="button" on.click={on.close()}>"Cancel"</button>
        <button class="primary">"Create the contest"</button>
      </footer>
    </form>
  </dialog.AlertDialog>
}
