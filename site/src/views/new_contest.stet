// The dialogs that set up a contest of one's own, in a new election or beside the others.
import widgets/dialog
import ../contest { Contest }
import ../election { Election }
import ../setup
import ../store
import ./inputs { Problem }

pub view NewElectionDialog(on.close) {
  var problem = ""

  action start(race: Contest) {
    skip if running

    if await store.offer_to_open(Election(race)) { await on.close() }
  }

  <ContestDialog
    heading="New election"
    listed={[]}
    problem={edit @problem}
    on.create={start(value)}
    on.close={on.close()}
  />
}

pub view AddContestDialog(on.added: Text, on.close) {
  var problem = ""

  fn add(plan: Contest) {
    store.add_contest(plan) catch refusal {
      @problem = refusal.message()
      return
    }

    on.added(plan.title)
  }

  <ContestDialog
    heading="Add a contest"
    listed={store.night.poll_book.keys()}
    problem={edit @problem}
    on.create={add(value)}
    on.close={on.close()}
  />
}

// The list of precincts starts as `listed`.
view ContestDialog(
  heading: Str,
  listed: List<Text>,
  edit problem: Text,
  on.create: Contest,
  on.close,
) {
  var title = ""
  var candidates = ""
  var seats: Int? = 1
  var precincts = listed.join("\n")

  fn submit() {
    race = setup.build(@title, @candidates, @seats else 0, @precincts) catch refusal {
      @problem = refusal.message()
      return
    }

    on.create(race)
  }

  <dialog.AlertDialog aria-label={heading} on.close={on.close()}>
    <form on.submit={submit()} on.input={@problem = ""}>
      <h2>{heading}</h2>
      <label>
        "Name of the contest" <input placeholder="Pine County Treasurer" value={edit @title}/>
      </label>
      <label>
        "Candidates"
        <textarea aria-label="Candidates" rows="4" value={edit @candidates}></textarea>
        <small>
          "One to a line, in the tally sheet's order. Include a line for write-ins if the sheet has one."
        </small>
      </label>
      <label>
        "Seats"
        <input aria-label="Seats" inputmode="numeric" value={edit @seats}/>
        <small>"A voter may mark this many candidates."</small>
      </label>
      <label>
        "Precincts"
        <textarea aria-label="Precincts" rows="4" value={edit @precincts}></textarea>
        <small>"One to a line. You can paste a column from a spreadsheet."</small>
      </label>
      <Problem message={@problem}/>
      <footer>
        <button type="button" on.click={on.close()}>"Cancel"</button>
        <button class="primary">"Create the contest"</button>
      </footer>
    </form>
  </dialog.AlertDialog>
}
