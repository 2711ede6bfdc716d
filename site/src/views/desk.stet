// The main screen: the standing, the queue of precincts, and the one that's being worked on.
import widgets/dialog
import ../agreement
import ../contest { Contest }
import ../ranking
import ../store
import ./panel { Panel }
import ./standing { Standing }
import ./worklist { Worklist }

pub view Desk(race: Contest, edit selected: Text) {
  live items = ranking.worklist(race)
  live current = @items.get(@items.find_where(item => item.name == @selected) else 0)

  // With none selected, the most urgent precinct opens, and stays open however the ranking changes.
  task hold_selection {
    restart on @selected

    if @current is some(item) { @selected = item.name }
  }

  fn select(name: Str) {
    @selected = name
    Window.focus("precinct-name")
  }

  <Standing race={race}/>
  <div class="desk">
    <Worklist items={@items} seats={race.seats} selected={@selected} on.select={select(value)}>
      view shortcut() { <SettleAgreeing race={race}/> }
    </Worklist>
    if @current is some(item) {
      <Panel key={item.name} race={race} item={item} on.settled={select("")}/>
    }
  </div>
}

view SettleAgreeing(race: Contest) {
  live ready = agreement.ready(race)

  action ask() {
    skip if running

    (title, names) = (copy race.title, copy @ready)
    detail =
      "{names.join("; ")}. No count will change. The reason for each will be “{agreement.reason}”"
    if await dialog.confirm("Settle {names.size} precincts?", detail, accept: "Settle") {
      store.settle_agreeing(title, names)
    }
  }

  if @ready.size > 1 {
    <button class="small" on.click={ask()}>"Settle the {@ready.size} that agree"</button>
  }
}
