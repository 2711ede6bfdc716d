// Why a change to the election was turned down. Every rule fails with this one type.
import ./ballots { Count }

pub type Refusal =
  // Any change to a precinct.
  | unknown_contest
  | unknown_precinct
  | already_settled
  | wrong_rows
  | needs_reason
  // A sheet, a recount or an import. spreadsheet.stet words what it can't read.
  | out_of_date
  | locked(lock: Lock)
  | locked_row(lock: Lock)
  | unreadable(why: Text)
  // Settling and reopening.
  | needs_tally
  | needs_ballots
  | ballots_held
  | needs_figures
  | over_ballots
  | not_settled
  // A new contest.
  | needs_title
  | title_taken
  | too_few_candidates
  | needs_precinct
  | listed_twice(name: Text)
  | wrong_seats
  // Mending the lists.
  | needs_name
  | name_taken
  | name_was_taken
  | has_figures
  | last_precinct
  | has_had_votes
  | only_contest

pub table Refusal.message(self) -> Text {
  :unknown_contest    => "That contest is no longer in the election."
  :unknown_precinct   => "That precinct is no longer in the contest."
  :already_settled    => "That precinct is settled. Reopen it before changing it."
  :wrong_rows         => "There has to be one figure for each candidate."
  :needs_reason       => "Give a reason. It goes in the correction log."
  :out_of_date        => "Another tab has changed these figures since this form was opened. Cancel, and open it again."
  :locked(lock)       => "{lock.cause()}. Reopen it there before making this change."
  :locked_row(lock)   => "{lock.cause()}. Reopen it, or leave its row out."
  :unreadable(why)    => why
  :needs_tally        => "A precinct can't be settled until its signed tally is entered."
  :needs_ballots      => "A precinct can't be settled until its ballots cast are entered."
  :ballots_held       => "These ballots cast were entered before a sheet was withdrawn, so they may be another precinct's. Amend them or, if they're right, withdraw the tally and enter both again."
  :needs_figures      => "Choose the figures that should stand."
  :over_ballots       => "These figures show more votes than the ballots allow, so they can't be settled."
  :not_settled        => "That precinct is already open."
  :needs_title        => "Give the contest a name."
  :title_taken        => "Another contest already has that name."
  :too_few_candidates => "List at least two candidates."
  :needs_precinct     => "List at least one precinct."
  :listed_twice(name) => "“{name}” is listed twice."
  :wrong_seats        => "There has to be at least one seat, and fewer seats than candidates."
  :needs_name         => "Enter a name."
  :name_taken         => "That name is already in the list."
  :name_was_taken     => "Another candidate has had that name since the first votes were entered."
  :has_figures        => "That precinct has figures, so it can't be removed."
  :last_precinct      => "A contest needs at least one precinct."
  :has_had_votes      => "That contest has had votes, so it can't be removed."
  :only_contest       => "An election needs at least one contest."
}

// A submission would upset the precinct's settlement in these contests. It would change a sheet
// there, or else leave `too_few` ballots for the figures that were settled on.
pub data Lock { name: Text, titles: List<Text>, too_few: Count? = none }

pub fn Lock.cause(self) -> Text {
  settled = "{@name} is settled in {@titles.join("; ")}"
  cast = @too_few else return settled
  "{settled}, with more votes than {cast.with_noun("ballot", "ballots")} can hold"
}
