import icons { Icon }
import widgets/toasts
import ./store
import ./views/corrections { Corrections }
import ./views/county { County }
import ./views/desk { Desk }

table Screen | label: Str {
  desk       | "Desk"
  totals     | "County totals"
  log        | "Correction log"
}

// The place in the page is kept in the query string, so that any static host can serve it.
view Page(screen: Screen = :desk, edit precinct: Text = "") at "/" {
  <title>"{screen.label} · {store.race.title}"</title>
  <div class="shell">
    <TopBar current={screen}/>
    <main class="flow">
      <header>
        <hgroup>
          <h1>{store.race.title}</h1>
          if screen != :desk { <p>{screen.label}</p> }
        </hgroup>
        if screen is :totals | :log {
          <button class="primary screen-only" on.click={Window.print()}>
            <Icon name={icons.printer}/>"Print"
          </button>
        }
      </header>
      match screen {
        :desk => <Desk race={store.race} selected={edit @precinct}/>
        :totals => <County race={store.race}/>
        :log => <Corrections race={store.race}/>
      }
    </main>
    <toasts.ToastList/>
  </div>
}

view TopBar(current: Screen) {
  <header>
    <a class="brand" href="/">
      <Icon name={icons.phone_incoming}/>"Phoned Results Against Tallies"
    </a>
    <nav>
      for screen in Screen.all {
        <a href="/?screen={screen.name}" aria-current={if screen == current { "page" }}>
          match screen {
            :desk => <Icon name={icons.list_checks}/>
            :totals => <Icon name={icons.sigma}/>
            :log => <Icon name={icons.scroll_text}/>
          }
          {screen.label}
        </a>
      }
    </nav>
  </header>
}
