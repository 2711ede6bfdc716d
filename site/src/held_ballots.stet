// All of this matters only for an election that was saved under earlier rules.
//
// A withdrawal used to leave the ballots cast behind, though they may have been another precinct's.
// Such a number is held: nothing can be settled against it until it's amended, or withdrawn and
// entered again. The figures don't show that, so it's read from the log. A contest that the
// precinct joins later gets the number but not that log, and so it's given a `:held` entry to stand
// for the withdrawal.
part of contest

// Whether a sheet has been withdrawn since the precinct's ballots cast were last entered. After one
// of today's withdrawals that's true as well, but there's no number to settle against anyway.
pub fn Contest.are_ballots_held(self, name: Str) -> Bool {
  latest = @log.find_last_where(
    entry => entry.subject == name
      and (entry.event.withdraws_sheet() or entry.event.enters_ballots())
  )
  latest is some(at) and @log[at].event.withdraws_sheet()
}

// This is for a precinct that has just joined, with ballots cast that are held in another contest.
pub fn Contest.hold_ballots(edit self, name: Str, stamp: Stamp) {
  claim @are_ballots_held(name)

  @log.push(Entry { stamp, subject: name, event: :held })
}
