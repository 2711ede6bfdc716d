// The forms that settle a precinct and reopen it. Nothing is chosen for staff in advance.
import widgets/toasts
import ../checks
import ../contest { Contest }
import ../precinct { Choice, Figures, Precinct }
import ../refusal { Refusal }
import ../store
import ../verdict
import ./inputs { InitialsField, Problem, VoteDraft, VoteFields }

table Basis | label: Str {
  phoned    | "Phoned figures"
  tally     | "Tally figures"
  corrected | "Corrected figures"
}

// `findings` is what the checks said when the text was last changed.
data ReasonDraft { text: Text, findings: Text }

// `figures` is what the precinct had when the counts were typed.
data Correction { counts: VoteDraft, figures: Figures }

// A precinct in one contest of one election.
data Spot { edition: Int, title: Text, name: Text }

fn spot_of(title: Str, name: Str) -> Spot { Spot { edition: store.edition, title, name } }

// What's half written is kept while staff turn to another precinct, as when the phone rings.
var reasons = Map<Spot, ReasonDraft>()
var corrections = Map<Spot, Correction>()
var reasons_to_reopen = Map<Spot, Text>()

// Quoted findings go once the checks say something else, or the log would print a stale charge.
fn reason_for(spot: Spot, findings: Str) -> Text {
  draft = @reasons.get(spot) else return ""
  if draft.findings == findings or draft.findings == "" { return draft.text }
  draft.text.replace(draft.findings, "").trim()
}

fn set_reason(spot: Spot, text: Str, findings: Str) {
  @reasons[spot] = ReasonDraft { text, findings }
}

fn counts_for(spot: Spot, figures: Figures, rows: Size) -> VoteDraft {
  if @corrections.get(spot) is some(kept) and kept.figures == figures { return kept.counts }

  inputs.draft_of(figures.tally, rows)
}

pub view SettleForm(race: Contest, place: Precinct, on.settled) {
  claim never uses store.settle except [submit]

  var basis: Basis? = none
  var counts = counts_for(spot_of(race.title, place.name), place.figures, race.candidates.size)
  var problem = ""

  live spot = spot_of(race.title, place.name)
  live choice = if @basis is some(picked) { choice_for(picked, @counts) } else { none }
  live obstacle = if @choice is some(made) { race.obstacle_in(place.figures, made) } else { none }
  live figures = place.figures
  live findings = checks.quote(race, place.figures)

  // A choice was made about particular figures, so it doesn't outlast an amendment to them.
  task forget_choice {
    restart on @figures

    @basis = none
    @counts = counts_for(@spot, @figures, race.candidates.size)
  }

  fn note_typing() {
    @problem = ""
    @corrections[@spot] = Correction { counts: @counts, figures: @figures }
  }

  fn submit() {
    made = copy (@choice else {
      @problem = if @basis is none {
        Refusal.needs_figures.message()
      } else {
        inputs.fill_every_row
      }

      return
    })

    store.settle(race.title, place.name, made, reason_for(@spot, @findings)) catch refusal {
      @problem = refusal.message()
      return
    }

    set_reason(@spot, "", @findings)
    _ = @corrections.swap_remove(@spot)
    toasts.show("{place.name} is settled on the {made.noun()}.", kind: :success)
    on.settled()
  }

  <form aria-label="Settlement" on.submit={submit()} on.input={note_typing()}>
    <Options race={race} place={place} basis={edit @basis}/>
    if @basis == :corrected {
      <VoteFields legend="Corrected" candidates={race.candidates} counts={edit @counts}/>
    }
    if @obstacle is some(refusal) {
      <Problem message={refusal.message()}/>
    } else if @choice is some(made) and verdict.preview(race, place.name, made) is some(headline) {
      <p class="preview" role="status">"Once this is settled, {headline}."</p>
    }
    <ReasonField spot={@spot} findings={@findings} on.quote={@problem = ""}/>
    <Problem message={@problem}/>
    <footer>
      <InitialsField/>
      <button class="primary" disabled={@obstacle is not none}>"Settle {place.name}"</button>
    </footer>
  </form>
}

view Options(race: Contest, place: Precinct, edit basis: Basis?) {
  <fieldset class="options">
    <legend>"Which figures should stand?"</legend>
    for option in Basis.all if option != :phoned or place.figures.phoned is not none {
      <label>
        <input
          type="radio"
          name="basis"
          aria-label={option.label}
          checked={@basis == option}
          on.change={@basis = option}
        />
        <span><strong>{option.label}</strong><small>{hint(race, place, option)}</small></span>
      </label>
    }
  </fieldset>
}

view ReasonField(spot: Spot, findings: Str, on.quote) {
  live reason = reason_for(spot, findings)

  fn quote() {
    set_reason(spot, "{@reason} {findings}".trim(), findings)
    on.quote()
    Window.focus("reason")
  }

  <label>
    "Reason"
    <textarea
      id="reason"
      placeholder="What you checked, and who confirmed it"
      value={@reason}
      on.input={set_reason(spot, value, findings)}
    ></textarea>
  </label>
  if not @reason.contains(findings) {
    <button type="button" class="link quote" on.click={quote()}>
      "Add the findings to the reason"
    </button>
  }
}

fn choice_for(basis: Basis, counts: VoteDraft) -> Choice? {
  match basis {
    :phoned => Choice.phoned
    :tally => Choice.tally
    :corrected => Choice.corrected(try inputs.complete(counts))
  }
}

fn hint(race: Contest, place: Precinct, basis: Basis) -> Text {
  source: precinct.Source = match basis {
    :phoned => :phoned
    :tally => :tally
    :corrected => return "If neither set is right"
  }

  excess = place.figures.excess(source, race.seats)
  if excess > 0 { return "{excess.with_commas()} over the ballots" }
  if place.figures.votes(source) == place.counted() { "Counted now" } else { "Changes the totals" }
}

pub view ReopenForm(title: Str, place: Precinct, choice: Choice) {
  claim never uses store.reopen except [submit]

  var is_open = false
  var problem = ""

  live spot = spot_of(title, place.name)
  live reason = @reasons_to_reopen.get(@spot) else ""

  fn keep_reason(text: Str) { @reasons_to_reopen[@spot] = text }

  fn submit() {
    store.reopen(title, place.name, @reason) catch refusal {
      @problem = refusal.message()
      return
    }

    keep_reason("")
  }

  <div class="settled">
    <strong>"Settled on the {choice.noun()}"</strong>
    if not @is_open { <button on.click={@is_open = true}>"Reopen"</button> }
  </div>
  if @is_open {
    <form aria-label="Reopening" on.submit={submit()}>
      <label>
        "Reason for reopening"
        <textarea autofocus value={@reason} on.input={keep_reason(value)}></textarea>
      </label>
      <p class="muted">
        "The totals go back to the figures that were counted before it was settled."
      </p>
      <Problem message={@problem}/>
      <footer>
        <InitialsField/>
        <button type="button" on.click={(@is_open, @problem) = (false, "")}>"Cancel"</button>
        <button class="primary">"Reopen {place.name}"</button>
      </footer>
    </form>
  }
}
