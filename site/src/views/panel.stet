// Everything about one precinct.
import ../checks
import ../contest { Contest }
import ../ranking { Item }
import ../verdict
import ./checklist { Checklist }
import ./comparison { Comparison }
import ./worklist { StatusBadge }

pub view Panel(race: Contest, item: Item) {
  <article class="panel card">
    <header>
      <div class="row">
        <h2 id="precinct-name" tabindex="-1">{item.name}</h2>
        <StatusBadge status={item.status}/>
      </div>
      if verdict.stakes(race, item) is some(stakes) { <p class="stakes">{stakes}</p> }
    </header>
    <Comparison race={race} figures={item.place.figures}/>
    if item.status != :unreported {
      <Checklist results={checks.run(race, item.place.figures)}/>
    }
  </article>
}
