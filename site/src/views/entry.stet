// The dialog for copying in one call or one tally sheet, for all of a precinct's contests. It
// doesn't show the other source's figures, so that a clerk types what's in front of them and not
// what they expect.
import icons { Icon }
import unicode
import widgets/dialog
import ../ballots { Count }
import ../contest { Contest }
import ../precinct { Batch, Precinct, Sheet, Source }
import ../staleness { Seen }
import ../store
import ../submission { Part, Parts, Submission }
import ./dialog_parts { DialogFooter, ReasonForChange }
import ./inputs { BallotsField, VoteDraft, VoteFields }

data BatchDraft { name: Text, counts: VoteDraft }

// One contest's fields. `candidates` and `seen` are its list and the precinct, as they were when
// the form was opened.
data Section {
  title: Text,
  candidates: List<Text>,
  seen: Precinct,
  counts: VoteDraft,
  batches: List<BatchDraft>,
}

pub view EntryDialog(place: Precinct, source: Source, on.close) {
  claim never uses store.enter except [save]

  // The fields start from these, and don't follow what another tab does to the precinct.
  var sections = store.night.contests.filter_map(race => section_of(race, place.name, source))
  var cast = place.figures.ballots_cast
  var reason = ""
  var problem = ""

  live parts = parts_of(@sections)
  live typed = Submission { name: place.name, update: :sheet(source, @parts, @cast) }
  live was_entered = store.night.places(place.name).any(p => p.figures.votes(source) is not none)
  live needs_reason =
    @was_entered or @typed.changes(store.night.contests).any(it => it.is_amendment())
  live has_several = store.night.contests.size > 1
  live title = "{place.name}: {source.noun}"

  fn submit() {
    // Every contest has the same ballots cast.
    known = @sections[0].seen.figures.ballots_cast
    if @sections.first_where(it => it.is_unfinished(source)) is some(section) {
      @problem = "{if @has_several { "{section.title}: " } else { "" }}{inputs.fill_every_row}"
    } else if @cast is none and known is some(number) {
      @problem = "The ballots cast are already in as {number.with_commas()}. They can be amended, but not left blank."
    } else if @parts.is_empty() and @cast == known {
      @problem = inputs.fill_every_row
    } else {
      save(copy @typed)
    }
  }

  fn withdraw() {
    save(Submission { name: place.name, update: :withdrawal(source) })
  }

  fn save(given: Submission) {
    seen = Seen.figures(Map.of(@sections, section => (section.title, section.seen.figures)))
    store.enter(given, seen, if @needs_reason { @reason } else { "" }) catch refusal {
      @problem = refusal.message()
      return
    }

    on.close()
  }

  <dialog.AlertDialog aria-label={@title} on.close={on.close()}>
    <form on.submit={submit()} on.input={@problem = ""}>
      <h2>{@title}</h2>
      <BallotsField cast={edit @cast}/>
      for at, _ in @sections key at {
        <ContestFields
          section={edit @sections[at]}
          source={source}
          cast={@cast}
          is_named={@has_several}
        />
      }
      if source == :tally {
        <small>
          "Subtotals are optional. They help to spot a batch counted twice, and are never added to the votes."
        </small>
      }
      if @needs_reason {
        <ReasonForChange reason={edit @reason}/>
      }
      <DialogFooter problem={@problem} on.cancel={on.close()}/>
      if @was_entered {
        <div class="withdraw">
          <button type="button" class="link" on.click={withdraw()}>
            "Wrong precinct? Withdraw these figures"
          </button>
          <small>"This withdraws the ballots cast too, whichever sheet gave them."</small>
          if @sections.size > 1 { <small>"It applies to every contest above."</small> }
        </div>
      }
    </form>
  </dialog.AlertDialog>
}

// With several contests, each field's label has the title, since two may have the same candidates.
view ContestFields(edit section: Section, source: Source, cast: Count?, is_named: Bool) {
  title = @section.title

  <div class="contest">
    if @section.seen.is_settled() {
      <h3>{title}</h3>
      <p class="muted">"Locked, since {@section.seen.name} is settled in {title}."</p>
    } else if store.night.find(title) is some(race) {
      <VoteFields
        legend={if is_named { title } else { "Votes" }}
        candidates={@section.candidates}
        counts={edit @section.counts}
      />
      <RunningTotal counts={@section.counts} cast={cast} seats={race.seats}/>
      if source == :tally {
        <Batches
          of={if is_named { " for {title}" } else { "" }}
          candidates={@section.candidates}
          drafts={edit @section.batches}
        />
      }
    } else {
      <p class="muted">"{title} has been removed in another tab."</p>
    }
  </div>
}

// Figures that can't be right may still be saved, since they're what was reported.
view RunningTotal(counts: VoteDraft, cast: Count?, seats: Size) {
  votes = counts.filter_map(count => count)
  excess = if cast is some(known) { ballots.excess(votes, known, seats) } else { 0 }

  <p class="running" class.over={excess > 0} role="status">
    "{ballots.total(votes).with_noun("vote", "votes")} in all"
    if excess > 0 {
      ", which is {excess.with_commas()} more than the ballots allow"
    }
  </p>
}

// `of` ends each label.
view Batches(of: Str, candidates: List<Text>, edit drafts: List<BatchDraft>) {
  fn add() {
    @drafts.push(BatchDraft { name: "", counts: inputs.draft_of(none, candidates.size) })
  }

  for at, _ in @drafts key at {
    <div class="batch">
      <div class="row">
        <input
          aria-label="Name of batch {at + 1}{of}"
          placeholder="Name, such as Mail"
          value={edit @drafts[at].name}
        />
        <button
          type="button"
          class="ghost icon"
          aria-label="Remove batch {at + 1}{of}"
          on.click={_ = @drafts.remove(at)}
        >
          <Icon name={icons.x}/>
        </button>
      </div>
      <VoteFields
        legend="Batch {at + 1}{of}"
        candidates={candidates}
        counts={edit @drafts[at].counts}
      />
    </div>
  }
  <div class="add-batch">
    <button type="button" class="small" on.click={add()}>"Add a batch subtotal{of}"</button>
  </div>
}

fn batch_draft(batch: Batch) -> BatchDraft {
  BatchDraft { name: batch.name, counts: batch.votes.map(count => some(count)) }
}

fn section_of(race: Contest, name: Str, source: Source) -> Section? {
  seen = try race.find(name)
  counts = inputs.draft_of(seen.figures.votes(source), race.candidates.size)
  batches: List<BatchDraft> = if source == :tally {
    seen.figures.batches.map(batch_draft)
  } else {
    []
  }

  Section { title: race.title, candidates: race.candidates, seen, counts, batches }
}

// Returns none while any count is blank.
fn Section.part(self) -> Part? {
  var batches = List<Batch>()
  for at, draft in @batches {
    name: Text = if draft.name.is_blank() { "Batch {at + 1}" } else { unicode.trim(draft.name) }
    batches.push(Batch { name, votes: try inputs.complete(draft.counts) })
  }

  Part { candidates: @candidates, sheet: Sheet { votes: try inputs.complete(@counts), batches } }
}

// Only a contest that doesn't have this sheet yet may be left wholly blank.
fn Section.is_unfinished(self, source: Source) -> Bool {
  is_blank = @counts.all(count => count is none) and @batches.is_empty()
  @part() is none and not (is_blank and @seen.figures.votes(source) is none)
}

fn parts_of(sections: [Section]) -> Parts {
  open = sections.filter(section => not section.seen.is_settled())
  Map.of_pairs(open.filter_map(section => (section.title, try section.part())))
}
