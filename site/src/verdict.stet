// Puts the state of the lead into words.
import ./contest { Contest }
import ./lead { Gap }
import ./outlook
import ./ranking { Item }
import ./precinct { Choice }
import ./log
import ./totals

pub table Verdict | label: Str              | tone: Literal {
  no_figures      | "No figures yet"        | "neutral"
  in_doubt        | "The lead could change" | "danger"
  incomplete      | "Figures still to come" | "warning"
  holds           | "The lead holds"        | "success"
  tied            | "Tied"                  | "warning"
  all_settled     | "All precincts settled" | "success"
}

pub fn judge(race: Contest, gap: Gap) -> Verdict {
  spec is_checked = every p in race.precincts {
    p.figures.tally is not none and p.figures.ballots_cast is not none
  }

  spec worst = outlook.worst_cut(race.precincts, gap.leader, gap.challenger)

  // Each verdict is true, for the gap that `lead.closest` gives.
  claim if gap.is_closest_in(race) {
    match result {
      :no_figures => every p in race.precincts { p.counted() is none }
      :all_settled => every p in race.precincts { p.choice is not none }
      :holds => is_checked and outlook.is_safe(race) and outlook.is_led_by(race, 1)
      :tied => is_checked and outlook.is_safe(race) and not outlook.is_led_by(race, 1)
      :incomplete => not is_checked and outlook.is_safe(race)
      // There's no false alarm, unless a precinct has votes that have to go.
      :in_doubt => worst >= max(gap.margin, 1)
        or any p in race.precincts { outlook.needs_correcting(p, race.seats) }
    }
  }

  if race.precincts.all(place => place.counted() is none) { return :no_figures }
  if race.precincts.all(place => place.is_settled()) { return :all_settled }
  if gap.is_in_doubt() { return :in_doubt }
  if unchecked(race) > 0 { return :incomplete }
  if gap.margin == 0 { :tied } else { :holds }
}

// Nothing limits how far these precincts could still move.
fn unchecked(race: Contest) -> Size {
  race.precincts.count(place => place.figures.tally is none or place.figures.ballots_cast is none)
}

pub fn headline(race: Contest, gap: Gap) -> Text {
  if judge(race, gap) == :no_figures { return "Waiting for the first call" }
  (leader, challenger) = (race.candidates[gap.leader], race.candidates[gap.challenger])
  prize = if race.seats > 1 { " for a seat" } else { "" }
  advantage = "{leader} leads {challenger} by {gap.margin.with_commas()}"
  tied = tied_for_a_seat(race)
  last = tied.last() else return "{advantage}{prize}"
  tie = "{tied[..tied.size - 1].join(", ")} and {last} are tied{prize}"

  // The gap to watch isn't the tie if only someone further back can alter the lead.
  if gap.margin == 0 { tie } else { "{tie}, and {advantage}" }
}

// The candidates who are level, if there aren't enough seats left for them all.
fn tied_for_a_seat(race: Contest) -> List<Text> {
  county = totals.county(race).sorted_by(total => -total.votes)
  first_out = county[race.seats].votes
  if county[race.seats - 1].votes != first_out { return [] }
  county.filter(total => total.votes == first_out).map(total => race.candidates[total.row])
}

pub fn explanation(race: Contest, gap: Gap) -> Text {
  finding = match judge(race, gap) {
    :no_figures => return "Choose a precinct below, and enter its figures as they come in."
    :all_settled =>
      return "Each precinct has a reason on record. The correction log is ready to print."
    :in_doubt => "The open differences are enough to alter that, so work from the top of the list."
    else => "No open difference can alter that, alone or with others."
  }

  missing = unchecked(race)
  if missing == 0 { return finding }
  "{finding} {missing.with_noun("precinct", "precincts")} can't be checked yet, and could move it by any amount."
}

// Says who would be ahead at some margin, such as "Ann by 12".
pub fn outcome(race: Contest, gap: Gap, margin: Int) -> Text {
  if margin == 0 { return "a tie" }
  ahead = if margin > 0 { gap.leader } else { gap.challenger }
  "{race.candidates[ahead]} by {margin.abs().with_commas()}"
}

// Says what one open difference could do to the lead.
pub fn stakes(race: Contest, item: Item) -> Text? {
  (gap, loss, gain) = (item.effect.gap, item.effect.loss, item.effect.gain)
  (leader, challenger) = (race.candidates[gap.leader], race.candidates[gap.challenger])
  (now, worse) = (outcome(race, gap, gap.margin), outcome(race, gap, gap.margin - loss))
  advantage = "{leader}'s lead over {challenger}"
  narrowing = "It could cut {advantage} to {(gap.margin - loss).with_commas()}"
  match item.priority {
    :decisive => "This precinct alone could turn the count from {now} to {worse}."
    :contributing => "{narrowing}, and other precincts could take the rest."
    :minor if loss > 0 => "{narrowing}, but can't overturn it."
    :minor if gain > 0 => "It could widen {advantage} to {(gap.margin + gain).with_commas()}."
    :minor => "It doesn't move the margin between {leader} and {challenger}."
    else => none
  }
}

// The headline as it would be after a settlement, which is tried out on a copy of the contest.
pub fn preview(race: Contest, name: Str, choice: Choice) -> Text? {
  var trial = copy race
  trial.settle(name, choice, log.Stamp { at: Moment.from_ms(0), reason: "Trial" }) catch _ {
    return none
  }

  headline(trial, lead.closest(trial))
}
