// Why a change to the election was turned down.
pub table Refusal  | message: Str {
  unknown_precinct | "That precinct is no longer in the contest."
  already_settled  | "That precinct is settled. Reopen it before changing it."
  not_settled      | "That precinct is already open."
  out_of_date      | "Another tab has changed these figures since this form was opened. Cancel, and open it again."
  wrong_rows       | "There has to be one figure for each candidate."
  needs_reason     | "Give a reason. It goes in the correction log."
  needs_tally      | "A precinct can't be settled until its signed tally is entered."
  needs_ballots    | "A precinct can't be settled until its ballots cast are entered."
  stale_ballots    | "These ballots cast were entered before a sheet was withdrawn, so they may be another precinct's. Amend them or, if they're right, withdraw the tally and enter both again."
  needs_figures    | "Choose the figures that should stand."
  over_ballots     | "These figures show more votes than the ballots allow, so they can't be settled."
  needs_name       | "Enter a name."
  name_taken       | "That name is already in the list."
  name_was_taken   | "Another candidate has had that name since the first votes were entered."
  has_figures      | "That precinct has figures, so it can't be removed."
  unknown_contest  | "That contest is no longer in the election."
  title_taken      | "Another contest already has that name."
  has_had_votes    | "That contest has had votes, so it can't be removed."
  only_contest     | "An election needs at least one contest."
  last_precinct    | "A contest needs at least one precinct."
}
