// The screen for mending a contest's lists, adding and removing contests, and starting afresh.
import widgets/dialog
import widgets/toasts
import ../contest { Contest }
import ../store
import ./backups { Backups }
import ./inputs { Problem }
import ./new_contest { AddContestDialog }

pub view Settings(race: Contest, on.create, on.added: Text) {
  <div class="settings">
    <div class="card stack">
      <h2>"Candidates"</h2>
      <p class="muted">
        "These are in the tally sheet's order. A change of spelling goes in the log."
      </p>
      for row, name in race.candidates key name {
        <Candidate title={race.title} row={row} name={name} needs_reason={race.has_had_votes()}/>
      }
    </div>
    <Precincts race={race}/>
    <Contests on.added={on.added(value)}/>
    <div class="card stack">
      <h2>"Backup"</h2>
      <p class="muted">
        "Your work is kept in this browser alone. A backup has every contest, with its figures and its log."
      </p>
      <Backups/>
    </div>
    <div class="card stack">
      <h2>"Start afresh"</h2>
      <p class="muted">"These replace the whole election, with all of its contests."</p>
      <div class="row">
        <button on.click={on.create()}>"Start a new election"</button>
        <button on.click={store.open_sample()}>"Start the sample afresh"</button>
      </div>
    </div>
  </div>
}

view Candidate(title: Str, row: Size, name: Str, needs_reason: Bool) {
  var typed: Text = name
  var reason = ""
  var problem = ""

  fn rename() {
    store.rename_candidate(title, row, @typed, @reason) catch refusal {
      @problem = refusal.message()
    }
  }

  <form on.submit={rename()} on.input={@problem = ""}>
    <input aria-label="Candidate {row + 1}" value={edit @typed}/>
    if needs_reason and @typed != name {
      <label>"Reason for renaming {name}" <input autocomplete="off" value={edit @reason}/></label>
    }
    <button aria-label="Rename {name}" disabled={@typed == name}>"Rename"</button>
  </form>
  <Problem message={@problem}/>
}

view Precincts(race: Contest) {
  var typed = ""
  var problem = ""

  fn add() {
    store.add_precinct(race.title, @typed) catch refusal {
      @problem = refusal.message()
      return
    }

    toasts.show("{@typed} is added.")
    @typed = ""
  }

  fn remove(name: Str) {
    store.remove_precinct(race.title, name) catch refusal { @problem = refusal.message() }
  }

  <div class="card stack">
    <h2>"Precincts"</h2>
    <p class="muted">"A precinct can be removed only while it has no votes in this contest."</p>
    <ul class="precincts" tabindex="-1">
      for place in race.precincts {
        <li>
          <span>{place.name}</span>
          if place.counted() is none {
            <button class="link" aria-label="Remove {place.name}" on.click={remove(place.name)}>
              "Remove"
            </button>
          }
        </li>
      }
    </ul>
    <form on.submit={add()} on.input={@problem = ""}>
      <input aria-label="New precinct" placeholder="New precinct" value={edit @typed}/>
      <button>"Add"</button>
    </form>
    <Problem message={@problem}/>
  </div>
}

view Contests(on.added: Text) {
  var is_adding = false
  var problem = ""

  action remove(race: Contest) {
    skip if running

    @problem = store.night.obstacle_to_removing(race)?.message() else ""
    if @problem != "" { return }

    edition = store.edition
    detail = "Its lists and its log will be erased. The other contests are kept."
    if await dialog.confirm(
      "Remove “{race.title}”?",
      detail,
      accept: "Remove it",
      is_destructive: true,
    ) {
      store.remove_contest(race.title, edition) catch refusal { @problem = refusal.message() }
    }
  }

  <div class="card stack">
    <h2>"Contests"</h2>
    <p class="muted">"A contest can be removed only if it has never had votes."</p>
    <ul class="list contests">
      for race in store.night.contests key race.title {
        <li>
          <div>{race.title}</div>
          <button class="link" aria-label="Remove the contest {race.title}" on.click={remove(race)}>
            "Remove"
          </button>
        </li>
      }
    </ul>
    <Problem message={@problem}/>
    <div class="row"><button on.click={@is_adding = true}>"Add a contest"</button></div>
  </div>
  if @is_adding {
    <AddContestDialog on.added={on.added(value)} on.close={@is_adding = false}/>
  }
}
