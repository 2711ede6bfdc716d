// Everything about one precinct.
import ../ballots { Votes }
import ../checks
import ../contest { Contest }
import ../precinct { Precinct, Source }
import ../ranking { Item }
import ../store
import ../verdict
import ./checklist { Checklist }
import ./comparison { Comparison }
import ./corrections { History }
import ./entry { EntryDialog }
import ./recount { RecountDialog }
import ./settling { ReopenForm, SettleForm }
import ./worklist { StatusBadge }

pub view Panel(race: Contest, item: Item, on.settled) {
  var entering: Source? = none
  var is_recounting = false

  // A sheet can be entered while any of the precinct's contests is open.
  live is_locked = store.night.places(item.name).all(place => place.is_settled())

  <article class="panel card">
    <header>
      <div class="row">
        <h2 id="precinct-name" tabindex="-1">{item.name}</h2>
        <StatusBadge status={item.status}/>
      </div>
      if verdict.stakes(race, item) is some(stakes) { <p class="stakes">{stakes}</p> }
    </header>
    <Comparison race={race} place={item.place} is_locked={@is_locked} on.enter={@entering = value}/>
    if item.place.figures.ballots_cast is some(cast) {
      <div class="poll-book row">
        <span>"{cast.with_noun("ballot", "ballots")} cast"</span>
        <button class="small" on.click={@is_recounting = true}>"Amend the ballots cast"</button>
      </div>
    }
    if item.status != :unreported {
      <Checklist results={checks.run(race, item.place)}/>
    }
    <Decision race={race} place={item.place} on.settled={on.settled()}/>
    <History race={race} name={item.name}/>
  </article>
  if @entering is some(source) {
    <EntryDialog
      key="{item.name} {source.name}"
      place={item.place}
      source={source}
      on.close={@entering = none}
    />
  }
  if @is_recounting {
    <RecountDialog key={item.name} place={item.place} on.close={@is_recounting = false}/>
  }
}

view Decision(race: Contest, place: Precinct, on.settled) {
  if place.choice is some(choice) {
    <Counted candidates={race.candidates} votes={place.counted() else []}/>
    <ReopenForm title={race.title} place={place} choice={choice}/>
  } else if race.obstacle_to_settling(place, none) is some(obstacle) {
    <p class="muted">{obstacle.message()}</p>
  } else {
    <SettleForm key={place.name} race={race} place={place} on.settled={on.settled()}/>
  }
}

view Counted(candidates: List<Text>, votes: Votes) {
  <div class="counted">
    <h3>"Counted for the county"</h3>
    <dl>
      for row, count in votes key row {
        <div><dt>{candidates[row]}</dt><dd>{count.with_commas()}</dd></div>
      }
    </dl>
  </div>
}
