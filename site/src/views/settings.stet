// The screen for mending a contest's lists, and for putting another contest in its place.
import widgets/toasts
import ../contest { Contest }
import ../store
import ./backups { Backups }
import ./inputs { Problem }

pub view Settings(race: Contest, on.create) {
  <div class="settings">
    <div class="card stack">
      <h2>"Candidates"</h2>
      <p class="muted">
        "These are in the tally sheet's order. A change of spelling goes in the log."
      </p>
      for row, name in race.candidates key name {
        <Candidate title={race.title} row={row} name={name} needs_reason={race.has_had_votes()}/>
      }
    </div>
    <Precincts race={race}/>
    <div class="card stack">
      <h2>"Backup"</h2>
      <p class="muted">
        "Your work is kept in this browser alone. A backup has every figure and the log."
      </p>
      <Backups/>
    </div>
    <div class="card stack">
      <h2>"Another contest"</h2>
      <p class="muted">
        "The page holds one contest at a time, so these replace the one that's open."
      </p>
      <div class="row">
        <button on.click={on.create()}>"Start a new contest"</button>
        <button on.click={store.open_sample()}>"Start the sample afresh"</button>
      </div>
    </div>
  </div>
}

view Candidate(title: Str, row: Size, name: Str, needs_reason: Bool) {
  var typed: Text = name
  var reason = ""
  var problem = ""

  fn rename() {
    store.rename_candidate(title, row, @typed, @reason) catch refusal { @problem = refusal.message }
  }

  <form on.submit={rename()} on.input={@problem = ""}>
    <input aria-label="Candidate {row + 1}" value={edit @typed}/>
    if needs_reason and @typed != name {
      <label>"Reason for renaming {name}" <input autocomplete="off" value={edit @reason}/></label>
    }
    <button aria-label="Rename {name}" disabled={@typed == name}>"Rename"</button>
  </form>
  <Problem message={@problem}/>
}

view Precincts(race: Contest) {
  var typed = ""
  var problem = ""

  fn add() {
    store.add_precinct(race.title, @typed) catch refusal {
      @problem = refusal.message
      return
    }

    toasts.show("{@typed} is added.")
    @typed = ""
  }

  fn remove(name: Str) {
    store.remove_precinct(race.title, name) catch refusal { @problem = refusal.message }
  }

  <div class="card stack">
    <h2>"Precincts"</h2>
    <p class="muted">"A precinct can be removed only while it has no figures."</p>
    <ul class="precincts" tabindex="-1">
      for place in race.precincts {
        <li>
          <span>{place.name}</span>
          if place.counted() is none {
            <button class="link" aria-label="Remove {place.name}" on.click={remove(place.name)}>
              "Remove"
            </button>
          }
        </li>
      }
    </ul>
    <form on.submit={add()} on.input={@problem = ""}>
      <input aria-label="New precinct" placeholder="New precinct" value={edit @typed}/>
      <button>"Add"</button>
    </form>
    <Problem message={@problem}/>
  </div>
}
