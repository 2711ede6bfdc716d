// Puts the log's entries into words.
import ./ballots { Count, Votes }
import ./contest { Contest }
import ./diagnosis
import ./log { Entry, Event }
import ./precinct { Batch, Figures, Source }

// The default log. It leaves out figures that were only entered, unless they change a count that
// was already in, or they're a sheet or the ballots cast coming back after a withdrawal.
pub fn corrections(entries: [Entry]) -> List<Entry> {
  claim result.filter(entry => entry.event is not :entered(_, _))
    == entries.filter(entry => entry.event is not :entered(_, _))

  // Only the sheet that first puts a precinct's votes in the count may change them unprinted.
  claim every name: Text {
    moves = entries.filter(entry => is_sheet_that_moves(entry, name))
    printed = result.filter(entry => is_sheet_that_moves(entry, name))
    printed == moves or (moves.size > 0 and printed == moves[1..])
  }

  var kept = List<Entry>(), pasts = Map<Text, Past>()
  for at, entry in entries {
    invariant every name: Text {
      moves = entries[..at].filter(other => is_sheet_that_moves(other, name))
      printed = kept.filter(other => is_sheet_that_moves(other, name))
      (pasts.get(name)?.was_counted else false) == (moves.size > 0)
        and (printed == moves or (moves.size > 0 and printed == moves[1..]))
    }

    if entry.event is :entered(before, after) | :amended(before, after) {
      edit past = pasts.get_or_insert(entry.subject, Past {})
      is_correction = entry.event is :amended(_, _) or past.is_corrected_by(before, after)
      past.add(before, after)
      if not is_correction { continue }
    }

    kept.push(entry)
  }

  kept
}

// From a precinct's earlier entries: which sheets it has ever had, whether it has ever had votes in
// the count, and whether its ballots cast were withdrawn and haven't come back.
data Past { sheets: List<Source> = [], was_counted: Bool = false, lost_ballots: Bool = false }

// Whether figures that replace none are a correction all the same.
fn Past.is_corrected_by(self, before: Figures, after: Figures) -> Bool {
  replaces_withdrawn = source_changed(before, after) is some(source) and @sheets.has(source)
  moves_count = @was_counted and before.provisional() != after.provisional()
  returns_ballots = @lost_ballots and after.ballots_cast is not none
  replaces_withdrawn or moves_count or returns_ballots
}

fn Past.add(edit self, before: Figures, after: Figures) {
  if source_changed(before, after) is some(source) and not @sheets.has(source) {
    @sheets.push(source)
  }

  @was_counted = @was_counted or before.provisional() != after.provisional()
  @lost_ballots = after.ballots_cast is none and (@lost_ballots or before.ballots_cast is not none)
}

spec fn is_sheet_that_moves(entry: Entry, name: Text) -> Bool {
  entry.subject == name
    and entry.event is :entered(before, after) | :amended(before, after)
    and before.provisional() != after.provisional()
}

pub fn summary(event: Event) -> Text {
  // A sheet is said to be amended only if it was already in, and has changed.
  claim every source: Source {
    if result.starts_with("Amended the {source.noun}") {
      event is :amended(before, after)
        and before.votes(source) is not none
        and after.votes(source) != before.votes(source)
    }
  }

  match event {
    :entered(before, after) => "Entered the {parts_changed(before, after)}"
    // A first sheet is an amendment only when it replaces the ballots cast.
    :amended(before, after) if brings_first_sheet(before, after) =>
      "Entered the {parts_changed(before, after)}, and amended the ballots cast"
    :amended(before, after) => "Amended the {parts_changed(before, after)}"
    :settled(_, choice) => "Settled on the {choice.noun()}"
    :reopened(_, _) => "Reopened"
    :added => "Added to the contest"
    :removed => "Removed from the contest"
    :renamed(from, to) => "Renamed {from} to {to}"
    :held => "Joined with ballots cast that were entered before a sheet was withdrawn"
  }
}

fn source_changed(before: Figures, after: Figures) -> Source? {
  Source.all.first_where(source => before.votes(source) != after.votes(source))
}

fn brings_first_sheet(before: Figures, after: Figures) -> Bool {
  source_changed(before, after) is some(source) and before.votes(source) is none
}

fn parts_changed(before: Figures, after: Figures) -> Text {
  if source_changed(before, after) is some(source) { return source.noun }
  if before.ballots_cast != after.ballots_cast { "ballots cast" } else { "batch subtotals" }
}

// The candidates' names as they were before an event, given what they were after it.
pub fn names_before(names: [Text], event: Event) -> List<Text> {
  :renamed(from, to) = event else return copy names
  names.map(name => if name == to { from } else { name })
}

// A line in pieces, which are to be drawn from left to right. A name that staff typed may be
// written the other way, so it's always a piece of its own.
pub type Phrase = List<Text>

// Returns a line for each number that changed, such as "Ann: 74 → 47".
pub fn changes(names: [Text], event: Event) -> List<Phrase> {
  match event {
    :entered(before, after) | :amended(before, after) => {
      call_changes(names, before, after)
        + vote_changes(names, before.tally, after.tally)
        + change("Ballots cast", before.ballots_cast, after.ballots_cast)
        + subtotal_changes(names, event)
    }
    :settled(figures, choice) => vote_changes(names, figures.provisional(), figures.chosen(choice))
    :reopened(figures, choice) => vote_changes(names, figures.chosen(choice), figures.provisional())
    :added | :removed | :renamed(_, _) | :held => []
  }
}

// The tally counts while there's no call. So a late call moves the count away from it, and
// withdrawing a call moves the count to it.
fn call_changes(names: [Text], before: Figures, after: Figures) -> List<Phrase> {
  in_call = vote_changes(names, before.phoned, after.phoned)
  if in_call.is_empty() or before.provisional() == after.provisional() { return in_call }
  in_count = vote_changes(names, before.provisional(), after.provisional())
  falls_back = after.phoned is none and after.tally is not none
  if falls_back { in_call + [["The tally now counts"]] + in_count } else { in_count }
}

// Subtotals that come in with their tally aren't a correction. They have no ids, so an old one is
// taken to have become a new one that has its name or, failing that, its figures.
fn subtotal_changes(names: [Text], event: Event) -> List<Phrase> {
  :amended(before, after) = event else return []
  if before.tally is none { return [] }

  var gone = List<Batch>(), added = copy after.batches
  for batch in before.batches {
    if added.find(batch) is some(at) { _ = added.remove(at) } else { gone.push(batch) }
  }

  var lines = List<Phrase>()
  for was in gone {
    if added.find_where(batch => batch.name == was.name) is some(at) {
      lines.push(["Subtotal “", was.name, "” changed"])
      lines += subtotal_rows(names, was.votes, added.remove(at).votes)
    } else if added.find_where(batch => batch.votes == was.votes) is some(at) {
      now = added.remove(at)
      lines.push(["Subtotal “", was.name, "” renamed “", now.name, "”"])
      lines += subtotal_rows(names, was.votes, now.votes)
    } else {
      lines.push(["Subtotal “", was.name, "” withdrawn"])
      lines += subtotal_rows(names, was.votes, none)
    }
  }

  for now in added {
    lines.push(["Subtotal “", now.name, "” added"])
    lines += subtotal_rows(names, none, now.votes)
  }

  lines
}

// A subtotal is printed in full, since no earlier entry may have its figures.
fn subtotal_rows(names: [Text], before: read Votes?, after: read Votes?) -> List<Phrase> {
  var lines = List<Phrase>()
  for row, name in names {
    (was, now) = (before?.get(row), after?.get(row))
    lines += change(name, was, now)
    if was is some(count) and was == now {
      lines.push([name, ": {count.with_commas()}, unchanged"])
    }
  }

  lines
}

fn vote_changes(names: [Text], before: Votes?, after: Votes?) -> List<Phrase> {
  var lines = List<Phrase>()
  for row, name in names { lines += change(name, before?.get(row), after?.get(row)) }

  lines
}

fn change(label: Str, before: Count?, after: Count?) -> List<Phrase> {
  if before == after { return [] }
  now = after?.with_commas() else "withdrawn"
  was = before else return [[label, ": {now}"]]
  [[label, ": {was.with_commas()}", " → {now}"]]
}

// What the checks made of the figures that a settlement was about. Going against a signed sheet is
// pointed out, since it may leave the count unchanged and so be easy to miss.
pub fn findings(race: Contest, event: Event) -> List<Text> {
  :settled(figures, choice) = event else return []
  var notes: List<Text> = [diagnosis.diagnose(figures, race.seats).summary()]
  if figures.tally is some(signed) and figures.chosen(choice) != signed {
    notes.push("Overrules the tally's {signed.map(count => "{count}").join(" / ")}")
  }

  notes.filter(note => note != "")
}
