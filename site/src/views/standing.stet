// The county's totals at a glance, and how safe the lead is.
import ../contest { Contest }
import ../lead { Gap }
import ../totals
import ../verdict

pub view Standing(race: Contest) {
  live gap = lead.closest(race)
  live state = verdict.judge(race, @gap)

  <div class="standing card">
    <div class="verdict">
      <span class="badge {@state.tone}">{@state.label}</span>
      <h2>{verdict.headline(race, @gap)}</h2>
      <p class="muted">{verdict.explanation(race, @gap)}</p>
      if @gap.most_lost + @gap.most_gained > 0 { <Reach race={race} gap={@gap}/> }
    </div>
    <Bars race={race}/>
  </div>
}

// A line of the margins that the open differences could leave, with a mark where it would be a tie.
view Reach(race: Contest, gap: Gap) {
  (worst, best) = (gap.margin - gap.most_lost, gap.margin + gap.most_gained)
  start = min(worst, 0)
  span = best - start

  <figure class="reach">
    <div class="track" aria-hidden="true">
      <div class="behind" style.width="{percent(-start, span)}%"></div>
      <div class="ahead" style.width="{percent(best - max(worst, 0), span)}%"></div>
      <div class="mark tie" style.left="{percent(-start, span)}%"><span>"Tie"</span></div>
      <div class="mark now" style.left="{percent(gap.margin - start, span)}%">
        <span>"Now"</span>
      </div>
    </div>
    <figcaption>
      <span>"From {verdict.outcome(race, gap, worst)}"</span>
      <span>"to {verdict.outcome(race, gap, best)}"</span>
    </figcaption>
  </figure>
}

pub view Bars(race: Contest) {
  live county = totals.county(race).sorted_by(total => -total.votes)

  <div class="bars">
    <ol aria-label="County totals">
      most = @county[0].votes
      for total in @county {
        <li>
          <span class="who">{race.candidates[total.row]}</span>
          <strong class="number">{total.votes.with_commas()}</strong>
          <div class="bar" aria-hidden="true">
            <div class="firm" style.width="{percent(total.votes - total.unsettled, most)}%"></div>
            <div class="loose" style.width="{percent(total.unsettled, most)}%"></div>
          </div>
        </li>
      }
    </ol>
    settled = race.precincts.count(place => place.is_settled())
    <p class="legend">
      <span><i class="firm"></i>"{settled.with_noun("precinct", "precincts")} settled"</span>
      <span><i class="loose"></i>"{race.precincts.size - settled} unsettled"</span>
    </p>
  </div>
}

fn percent(part: Int, whole: Int) -> F64 {
  if whole == 0 { 0.0 } else { F64(part * 1000 / whole) / 10.0 }
}
