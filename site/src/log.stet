// The entries of the correction log. Each holds its own copy of the figures, so that it reads the
// same whatever happens to the precinct later.
import json { Json }
import ./precinct { Choice, Figures }

// When a change was made, by whom and why.
pub data Stamp { at: Moment, by: Text = "", reason: Text = "" }

pub type Event =
  | entered(before: Figures, after: Figures)
  | amended(before: Figures, after: Figures)
  | settled(figures: Figures, choice: Choice)
  | reopened(figures: Figures, choice: Choice)
  | added
  | removed
  | renamed(from: Text, to: Text)

pub data Entry { stamp: Stamp, subject: Text, event: Event }
pub Entry is Json
