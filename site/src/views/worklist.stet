// The precincts, in the order that staff should take them.
import text_search
import ../diagnosis
import ../precinct { Status }
import ../ranking { Item, Priority }

// `shortcut` is drawn under the precincts that have nothing in dispute.
pub view Worklist(
  items: List<Item>,
  seats: Size,
  selected: Str,
  on.select: Text,
  shortcut: view(),
) {
  var search = ""
  live found = items.filter(item => text_search.contains(item.name, @search))

  <div class="worklist" role="group" aria-label="Precincts, most urgent first">
    <input
      type="search"
      aria-label="Find a precinct"
      placeholder="Find a precinct"
      value={edit @search}
    />
    if @found.is_empty() { <p class="muted">"No precinct has that in its name."</p> }
    for priority in Priority.all {
      group = @found.filter(item => item.priority == priority)
      if group.is_empty() { continue }
      <section class="priority-{priority.name}">
        <h2>{priority.label}</h2>
        for item in group {
          <button
            class="plain"
            aria-label="Open {item.name}"
            aria-current={if item.name == selected { "true" }}
            on.click={on.select(item.name)}
          >
            <strong>{item.name}</strong>
            <small>{summary(item, seats)}</small>
            <span class="effect number">{effect_text(item)}</span>
          </button>
        }
        if priority == :ready { shortcut() }
      </section>
    }
  </div>
}

pub view StatusBadge(status: Status) {
  <span class="badge {tone(status)}">
    if status == :settled { "Settled" } else { "Unsettled: {status.label.lower_ascii()}" }
  </span>
}

table tone(status: Status) -> Literal {
  :settled      => "success"
  :over_ballots => "danger"
  :differs      => "warning"
  else          => "neutral"
}

fn summary(item: Item, seats: Size) -> Text {
  if item.place.choice is some(choice) { return "On the {choice.noun()}" }
  mistakes = diagnosis.diagnose(item.place.figures, seats).summary()
  if mistakes.is_empty() { return item.status.label }
  if item.status == :over_ballots { "{mistakes} · Over ballots" } else { mistakes }
}

fn effect_text(item: Item) -> Text {
  effect = item.effect
  if effect.swing() == 0 { return "" }
  if effect.contributes() or effect.loss >= effect.gain {
    "lead −{effect.loss.with_commas()}"
  } else {
    "lead +{effect.gain.with_commas()}"
  }
}
