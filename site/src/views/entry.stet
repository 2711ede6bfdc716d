// The dialog for copying in one call or one tally sheet. It doesn't show the other source's
// figures, so that a clerk types what's in front of them and not what they expect.
import icons { Icon }
import unicode
import widgets/dialog
import ../ballots { Count }
import ../contest { Contest }
import ../precinct { Batch, Precinct, Sheet, Source }
import ../refusal { Refusal }
import ../store
import ../submission { Locked, Submission }
import ./inputs { Draft, InitialsField, Problem, VoteFields }

data BatchDraft { name: Text, counts: Draft }

pub view EntryDialog(race: Contest, place: Precinct, source: Source, on.close) {
  claim never uses store.enter except [save]

  // The fields start from these, and don't follow what another tab does to the precinct.
  var seen = place.figures
  var counts = inputs.draft_of(place.figures.votes(source), race.candidates.size)
  var cast = place.figures.ballots_cast
  var batches = if source == :tally {
    place.figures.batches.map(batch_draft)
  } else {
    List<BatchDraft>()
  }

  var reason = ""
  var problem = ""

  live sheet = sheet_of(source, @counts, @cast, @batches)
  live was_entered = place.figures.votes(source) is not none
  live needs_reason = @was_entered or (@sheet is some(typed) and place.figures.is_amended_by(typed))
  live title = "{place.name}: {source.noun}"

  fn save(typed: Sheet?) {
    whole = typed else {
      @problem = inputs.fill_every_row
      return
    }

    if whole.votes is not none and @cast is none and @seen.ballots_cast is some(known) {
      @problem = "The ballots cast are already in as {known.with_commas()}. They can be amended, but not left blank."
      return
    }

    sent = submission.of_sheet(race.title, place.name, whole)
    given = Submission { ..sent, is_withdrawal: whole.votes is none }
    seen_in = Map.of_pairs([(race.title, @seen)])
    store.enter(given, seen_in, if @needs_reason { @reason } else { "" }) catch refusal {
      @problem = match refusal {
        Refusal(it) => it.message
        Locked(it) => it.message()
      }

      return
    }

    on.close()
  }

  <dialog.AlertDialog aria-label={@title} on.close={on.close()}>
    <form on.submit={save(@sheet)} on.input={@problem = ""}>
      <h2>{@title}</h2>
      <VoteFields legend="Votes" candidates={race.candidates} counts={edit @counts}/>
      <label class="cast">
        <span>"Ballots cast" <small>"From the poll book"</small></span>
        <input inputmode="numeric" autocomplete="off" aria-label="Ballots cast" value={edit @cast}/>
      </label>
      <RunningTotal counts={@counts} cast={@cast} seats={race.seats}/>
      if source == :tally {
        <Batches candidates={race.candidates} drafts={edit @batches}/>
      }
      if @needs_reason {
        <label>"Reason for the change" <input autocomplete="off" value={edit @reason}/></label>
      }
      <Problem message={@problem}/>
      <footer>
        <InitialsField/>
        <button type="button" on.click={on.close()}>"Cancel"</button>
        <button class="primary">"Save"</button>
      </footer>
      if @was_entered {
        <div class="withdraw">
          <button type="button" class="link" on.click={save(Sheet { source, votes: none })}>
            "Wrong precinct? Withdraw these figures"
          </button>
          <small>"This withdraws the ballots cast too, whichever sheet gave them."</small>
        </div>
      }
    </form>
  </dialog.AlertDialog>
}

// Figures that can't be right may still be saved, since they're what was reported.
view RunningTotal(counts: Draft, cast: Count?, seats: Size) {
  votes = counts.filter_map(count => count)
  excess = if cast is some(known) { ballots.excess(votes, known, seats) } else { 0 }

  <p class="running" class.over={excess > 0} role="status">
    "{ballots.total(votes).with_noun("vote", "votes")} in all"
    if excess > 0 {
      ", which is {excess.with_commas()} more than the ballots allow"
    }
  </p>
}

view Batches(candidates: List<Text>, edit drafts: List<BatchDraft>) {
  fn add() {
    @drafts.push(BatchDraft { name: "", counts: inputs.draft_of(none, candidates.size) })
  }

  for at, _ in @drafts key at {
    <div class="batch">
      <div class="row">
        <input
          aria-label="Name of batch {at + 1}"
          placeholder="Name, such as Mail"
          value={edit @drafts[at].name}
        />
        <button
          type="button"
          class="ghost icon"
          aria-label="Remove batch {at + 1}"
          on.click={_ = @drafts.remove(at)}
        >
          <Icon name={icons.x}/>
        </button>
      </div>
      <VoteFields legend="Batch {at + 1}" candidates={candidates} counts={edit @drafts[at].counts}/>
    </div>
  }
  <div class="add-batch">
    <button type="button" class="small" on.click={add()}>"Add a batch subtotal"</button>
    <small>
      "Subtotals are optional. They help to spot a batch counted twice, and are never added to the votes."
    </small>
  </div>
}

fn batch_draft(batch: Batch) -> BatchDraft {
  BatchDraft { name: batch.name, counts: batch.votes.map(count => some(count)) }
}

// Returns none while any count is blank.
fn sheet_of(source: Source, counts: Draft, cast: Count?, drafts: [BatchDraft]) -> Sheet? {
  var batches = List<Batch>()
  for at, draft in drafts {
    name: Text = if draft.name.is_blank() { "Batch {at + 1}" } else { unicode.trim(draft.name) }
    batches.push(Batch { name, votes: try inputs.complete(draft.counts) })
  }

  Sheet { source, votes: try inputs.complete(counts), ballots_cast: cast, batches }
}
