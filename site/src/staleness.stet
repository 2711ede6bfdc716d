// Whether a form that was left open would undo what another tab has done since. The forms differ in
// what they refuse, by what each keeps as `Seen`.
//
// Votes that were typed for another list of candidates are out of date too. `Submission.check`
// refuses those, whichever form they come from, so that `Election.enter` can prove it.
import ./ballots { Count }
import ./election { Election, PollBook }
import ./precinct { Figures }
import ./refusal { Refusal }
import ./submission { Change, Submission }

// What the election had when a form was opened.
pub type Seen =
  // The form for a call or a tally keeps its precinct's figures, by each contest's title, and may
  // undo none of them. A contest that's new since then counts as having had no figures.
  | figures(Map<Text, Figures>)
  // An import and a recount keep just the ballots cast. So an import can replace votes that another
  // tab has entered, and a new contest stops neither of them.
  | poll_book(PollBook)

pub fn check(seen: Seen, night: Election, submissions: [Submission]) {
  for given in submissions {
    is_stale = match seen {
      :figures(by_title) => given.changes(night.contests)
        .any(change => undoes_figures(change, by_title.get(change.title) else Figures {}))
      :poll_book(book) => undoes_ballots(given, night.poll_book, book.get(given.name) else none)
    }

    if is_stale { fail Refusal.out_of_date }
  }
}

fn undoes_figures(change: Change, seen: Figures) -> Bool {
  now = change.place.figures
  after = now.after(change.update)

  // Repeating another tab's withdrawal would take the ballots cast that were entered after it.
  repeats_a_withdrawal = change.update is :withdrawal(_) and now.lacks_a_sheet_of(seen)

  repeats_a_withdrawal
    or undoes(seen.phoned, now.phoned, after.phoned)
    or undoes(seen.tally, now.tally, after.tally)
    or undoes(seen.batches, now.batches, after.batches)
    or undoes(seen.ballots_cast, now.ballots_cast, after.ballots_cast)
}

// A precinct that has left the election is refused when it's entered, and not as out of date.
fn undoes_ballots(given: Submission, poll_book: PollBook, seen: Count?) -> Bool {
  poll_book.get(given.name) is some(now) and undoes(seen, now, given.update.ballots_after(now))
}

// A value has changed since the form saw it, and saving would change it again.
fn undoes<T: Equal>(seen: T, now: T, after: T) -> Bool { now != seen and after != now }
