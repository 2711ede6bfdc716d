import browser
import icons { Icon }
import widgets/dialog
import widgets/toasts
import ./contest { Contest }
import ./election { Election }
import ./sample
import ./spreadsheet
import ./store
import ./verdict
import ./views/corrections { Corrections }
import ./views/county { County }
import ./views/desk { Desk }
import ./views/entry { EntryDialog }
import ./views/importing { ImportDialog }
import ./views/new_contest { NewElectionDialog }
import ./views/overview_screen { Overview }
import ./views/recount { RecountDialog }
import ./views/settings { Settings }
import ./views/settling { ReopenForm, SettleForm }

// Only an act of the staff changes a count. These claims cover every handler, action and task.
// First, nothing is saved but by these functions of the store.
claim never uses Storage.set except [
  store.enter,
  store.enter_all,
  store.amend_ballots,
  store.settle,
  store.settle_agreeing,
  store.reopen,
  store.add_contest,
  store.remove_contest,
  store.add_precinct,
  store.remove_precinct,
  store.rename_candidate,
  store.offer_to_open,
  store.set_clerk,
]

// Second, none of those does another's job, so entering a tally can't settle it. The sample and the
// preview work on contests of their own. A precinct that joins a contest brings no votes with it.
claim never uses Contest.enter except [
  store.enter,
  store.enter_all,
  store.amend_ballots,
  sample.night,
  Election.share_ballots,
]

claim never uses Contest.settle except [
  store.settle,
  store.settle_agreeing,
  sample.night,
  verdict.preview,
]

claim never uses Contest.reopen except [store.reopen]
claim never uses Contest.rename_candidate except [store.rename_candidate]

// Third, each act that can move a count comes from its own form, which claims where it does so.
claim never uses store.enter except [EntryDialog]
claim never uses store.enter_all except [ImportDialog]
claim never uses store.amend_ballots except [RecountDialog]
claim never uses store.settle except [SettleForm]
claim never uses store.reopen except [ReopenForm]
claim never uses store.rename_candidate except [Settings]
claim never uses store.offer_to_open except [NewElectionDialog, Settings]
claim before store.settle_agreeing(_, _) { dialog.confirm returned true }
claim before store.remove_contest(_, _) { dialog.confirm returned true }

table Screen | label: Str {
  overview   | "Overview"
  desk       | "Desk"
  totals     | "County totals"
  log        | "Correction log"
  contest    | "Contest"
}

var is_creating = false

// The place in the page is kept in the query string, so that any static host can serve it, and each
// tab has its own open contest.
view Page(screen: Screen = :desk, edit contest: Text = "", edit precinct: Text = "") at "/" {
  var is_all_chosen = false

  live race = store.night.find(@contest) else store.night.contests[0]
  live shows_all = @is_all_chosen and screen is :totals | :log and store.night.contests.size > 1
  live is_gone = @contest != "" and @contest != @race.title

  // Otherwise this tab would switch if another were to add a contest with that title.
  task forget_removed_contest {
    run while @is_gone

    @contest = ""
  }

  <title>"{screen.label} · {if @shows_all { "All contests" } else { @race.title }}"</title>
  <div class="shell">
    <TopBar
      current={screen}
      title={@race.title}
      on.switch={(@contest, @is_all_chosen) = (value, false)}
    />
    // The key drops any half-filled form when another contest or election takes this one's place.
    <main class="flow" key={(store.edition, @race.title)}>
      <Heading
        race={@race}
        screen={screen}
        shows_all={@shows_all}
        on.show_all={@is_all_chosen = value}
      />
      if store.is_unreadable {
        <p class="alert danger" role="alert">
          "The election saved in this browser can't be read, so this is the sample. You can open a backup under Contest."
        </p>
      }
      match screen {
        :overview => <Overview night={store.night}/>
        :desk => <Desk race={@race} selected={edit @precinct}/>
        :totals | :log => <Reports
          key={screen}
          open={@race}
          screen={screen}
          shows_all={@shows_all}
        />
        :contest => <Settings
          race={@race}
          on.create={@is_creating = true}
          on.added={@contest = value}
        />
      }
    </main>
    if @is_creating { <NewElectionDialog on.close={@is_creating = false}/> }
    <dialog.ConfirmDialog/>
    <toasts.ToastList/>
  </div>
}

view TopBar(current: Screen, title: Text, on.switch: Text) {
  <header>
    <a class="brand" href="/?contest={title}" aria-label="Phoned Results Against Tallies">
      <Icon name={icons.phone_incoming}/><span>"Phoned Results Against Tallies"</span>
    </a>
    <nav>
      for screen in Screen.all {
        <a
          href="/?screen={screen.name}&contest={title}"
          aria-current={if screen == current { "page" }}
        >
          match screen {
            :overview => <Icon name={icons.layout_dashboard}/>
            :desk => <Icon name={icons.list_checks}/>
            :totals => <Icon name={icons.sigma}/>
            :log => <Icon name={icons.scroll_text}/>
            :contest => <Icon name={icons.vote}/>
          }
          {screen.label}
        </a>
      }
    </nav>
    if store.night.contests.size > 1 {
      <select
        class="switcher screen-only"
        aria-label="Open contest"
        value={title}
        on.change={on.switch(value)}
      >
        for race in store.night.contests key race.title {
          <option value={race.title}>{race.title}</option>
        }
      </select>
    }
  </header>
}

view Heading(race: Contest, screen: Screen, shows_all: Bool, on.show_all: Bool) {
  var is_importing = false

  <header class.screen-only={shows_all}>
    if screen == :overview or shows_all {
      <ElectionTitle screen={screen}/>
    } else {
      <ContestTitle race={race} screen={screen}/>
    }
    <div class="row screen-only">
      if screen == :desk and store.is_sample {
        <button on.click={@is_creating = true}>
          <Icon name={icons.plus}/>"Start a new election"
        </button>
      }
      if screen == :desk {
        <button on.click={@is_importing = true}><Icon name={icons.sheet}/>"Import figures"</button>
      }
      if screen is :totals | :log and store.night.contests.size > 1 {
        <label>
          <input type="checkbox" checked={shows_all} on.change={on.show_all(checked)}/>
          "All contests"
        </label>
      }
      if screen == :totals and not shows_all {
        <button on.click={download_totals(race)}>
          <Icon name={icons.download}/>"Download CSV"
        </button>
      }
      if screen is :totals | :log {
        <button class="primary" on.click={Window.print()}>
          <Icon name={icons.printer}/>"Print"
        </button>
      }
    </div>
  </header>
  if @is_importing {
    <ImportDialog race={race} on.close={@is_importing = false}/>
  }
}

// The county totals or the correction log, which print as they're shown.
view Reports(open: Contest, screen: Screen, shows_all: Bool) {
  var has_first_entries = false

  if screen == :log {
    <label class="screen-only">
      <input type="checkbox" checked={edit @has_first_entries}/>
      "Include the first entry of each call and tally"
    </label>
  }
  for race in store.night.contests key race.title {
    if not shows_all and race.title != open.title { continue }
    <div class="printout">
      if shows_all { <ContestTitle race={race} screen={screen}/> }
      if screen == :log {
        <Corrections race={race} has_first_entries={@has_first_entries}/>
      } else {
        <County race={race}/>
      }
    </div>
  }
}

view ContestTitle(race: Contest, screen: Screen) {
  <hgroup>
    <h1>
      {race.title} if screen is :totals | :log { ": {screen.label.lower_ascii()}" }
    </h1>
    <p>
      if store.is_sample { "An invented election to practice on · " }
      "Vote for {race.seats} · {race.precincts.size.with_noun("precinct", "precincts")}"
    </p>
  </hgroup>
}

view ElectionTitle(screen: Screen) {
  contests = store.night.contests.size.with_noun("contest", "contests")

  <hgroup>
    <h1>{screen.label}</h1>
    <p>
      if store.is_sample { "An invented election to practice on · " }
      "{contests} · {store.night.poll_book.size.with_noun("precinct", "precincts")}"
    </p>
  </hgroup>
}

fn download_totals(race: Contest) {
  Files.download(File([spreadsheet.write_totals(race)], "{race.title} totals.csv"))
}
