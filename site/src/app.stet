import icons { Icon }
import ./store
import ./views/standing { Standing }

view Page() {
  <div class="shell">
    <header>
      <a class="brand" href="/">
        <Icon name={icons.phone_incoming}/>"Phoned Results Against Tallies"
      </a>
    </header>
    <main class="flow">
      <header><h1>{store.race.title}</h1></header>
      <Standing race={store.race}/>
    </main>
  </div>
}
