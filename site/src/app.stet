import icons { Icon }
import widgets/toasts
import ./store
import ./views/desk { Desk }

// The place in the page is kept in the query string, so that any static host can serve it.
view Page(edit precinct: Text = "") at "/" {
  <title>"{store.race.title} · Phoned Results Against Tallies"</title>
  <div class="shell">
    <header>
      <a class="brand" href="/">
        <Icon name={icons.phone_incoming}/>"Phoned Results Against Tallies"
      </a>
    </header>
    <main class="flow">
      <header><h1>{store.race.title}</h1></header>
      <Desk race={store.race} selected={edit @precinct}/>
    </main>
    <toasts.ToastList/>
  </div>
}
