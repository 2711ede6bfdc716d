// The entries of the correction log. Each holds its own copy of the figures, so that it reads the
// same whatever happens to the precinct later.
import json { Json }
import unicode
import ./ballots { votes_in }
import ./precinct { Choice, Figures }

// When a change was made, by whom and why.
pub data Stamp { at: Moment, by: Text = "", reason: Text = "" }

pub type Event =
  | entered(before: Figures, after: Figures)
  | amended(before: Figures, after: Figures)
  | settled(figures: Figures, choice: Choice)
  | reopened(figures: Figures, choice: Choice)
  | added
  | removed
  | renamed(from: Text, to: Text)
  // Only an earlier save leads to this. See held_ballots.stet.
  | held

// What an event says that it added to one candidate's county total.
pub spec fn Event.change_in(self, row: Int) -> Int {
  match self {
    :entered(before, after) | :amended(before, after) =>
      votes_in(after.provisional(), row) - votes_in(before.provisional(), row)
    :settled(figures, choice) =>
      votes_in(figures.chosen(choice), row) - votes_in(figures.provisional(), row)
    :reopened(figures, choice) =>
      votes_in(figures.provisional(), row) - votes_in(figures.chosen(choice), row)
    :added | :removed | :renamed(_, _) | :held => 0
  }
}

pub fn Event.enters_votes(self) -> Bool {
  self is :entered(_, after) | :amended(_, after) and after.provisional() is not none
}

pub fn Event.withdraws_sheet(self) -> Bool {
  self is :held or (self is :amended(before, after) and after.lacks_a_sheet_of(before))
}

pub fn Event.enters_ballots(self) -> Bool {
  self is :entered(before, after) | :amended(before, after)
    and after.ballots_cast is not none
    and after.ballots_cast != before.ballots_cast
}

pub data Entry { stamp: Stamp, subject: Text, event: Event }
pub Entry is Json

// What the last candidate to give up a name is called after these entries. A name that was given up
// before the first votes was nobody's.
pub spec fn last_owner(key: Text, entries: [Entry]) -> Text? {
  if not entries.any(entry => entry.event.enters_votes()) { return none }
  earlier = last_owner(key, entries[..entries.size - 1])
  :renamed(from, to) = entries[entries.size - 1].event else return earlier
  if unicode.name_key(from) == key or earlier == from { to } else { earlier }
}

pub fn find_last_owner(key: Text, entries: [Entry]) -> Text? {
  claim result == last_owner(key, entries)

  var has_votes = false
  var owner: Text? = none
  for at, entry in entries {
    invariant has_votes == entries[..at].any(earlier => earlier.event.enters_votes())
    invariant owner == last_owner(key, entries[..at])

    if entry.event.enters_votes() { has_votes = true }
    if has_votes and entry.event is :renamed(from, to) {
      if unicode.name_key(from) == key or owner == from { owner = to }
    }
  }

  owner
}
