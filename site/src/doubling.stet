// Looks for a batch of ballots that one source counted twice. That can be either source, since a
// signed tally is added up by hand too.
import ./ballots { Count, Votes }
import ./precinct { Batch, Figures, Source }

// With no subtotal to match, fewer extra votes than this are more likely a miscount.
const smallest_batch = 10

// How far a batch's shares of the vote may stray from its precinct's, in percentage points.
const widest_skew = 15

pub type Evidence =
  | listed_batch(name: Text)
  | whole_precinct
  // These two are circumstantial, since no subtotal confirms them.
  | ballots_exceeded
  | similar_shares

// `source` is the one that has the `extra` votes.
pub data Doubling { source: Source, extra: Votes, evidence: Evidence }

pub fn Doubling.is_exact(self) -> Bool {
  claim result == (@evidence != :ballots_exceeded and @evidence != :similar_shares)

  @evidence is :listed_batch(_) | :whole_precinct
}

// Extra votes in the tally may always be ones that the call left out.
pub fn Doubling.may_be_left_out(self) -> Bool { @source == :tally }

// Whether the checklist has any doubt of it, which the list and the log then have to show too.
pub fn Doubling.is_in_doubt(self) -> Bool { not @is_exact() or @may_be_left_out() }

// The other source holds the batch once, and adding it again gives this source's every figure.
pub spec fn Doubling.gives(self, figures: Figures) -> Bool {
  (twice, once) = if @source == :phoned {
    (figures.phoned, figures.tally)
  } else {
    (figures.tally, figures.phoned)
  }

  twice is some(larger)
    and once is some(smaller)
    and larger != smaller
    and larger.size == @extra.size
    and smaller.size == @extra.size
    and every row, count in @extra {
      count <= smaller[row] and smaller[row] + count == larger[row]
    }
    and match @evidence {
      :listed_batch(name) => figures.batches.has(Batch { name, votes: @extra })
      :whole_precinct => @extra == smaller
      :ballots_exceeded | :similar_shares => true
    }
}

// A batch left out of the call gives the same figures as one that the tally counted twice. Only a
// tally that adds up tells them apart.
spec fn Doubling.is_credible(self, figures: Figures, seats: Size) -> Bool {
  @gives(figures) and (@source == :phoned or not figures.tally_adds_up(seats))
}

pub fn find(figures: Figures, seats: Size) -> Doubling? {
  claim if result is some(found) { found.is_credible(figures, seats) }

  // A listed batch or a whole precinct that was counted twice is never missed.
  claim every actual: Doubling {
    if actual.is_credible(figures, seats) and actual.is_exact() {
      result is some(found) and found.is_exact() and found.source == actual.source
    }
  }

  Source.all.filter_map(source => find_in(source, figures, seats)).first()
}

fn find_in(source: Source, figures: Figures, seats: Size) -> Doubling? {
  claim if result is some(found) { found.source == source and found.is_credible(figures, seats) }
  claim every actual: Doubling {
    if actual.source == source and actual.is_credible(figures, seats) and actual.is_exact() {
      result is some(found) and found.is_exact()
    }
  }

  smaller = try figures.votes(source.other())
  extra = try surplus(try figures.votes(source), smaller)
  if ballots.total(extra) == 0 { return none }
  if source == :tally and figures.tally_adds_up(seats) { return none }

  evidence: Evidence = if figures.batches.first_where(b => b.votes == extra) is some(batch) {
    :listed_batch(batch.name)
  } else if extra == smaller {
    :whole_precinct
  } else if ballots.total(extra) < smallest_batch or extra.count(count => count > 0) < 2 {
    return none
  } else if figures.excess(source, seats) > 0 and figures.excess(source.other(), seats) == 0 {
    :ballots_exceeded
  } else if have_similar_shares(extra, smaller) {
    :similar_shares
  } else {
    return none
  }

  Doubling { source, extra, evidence }
}

// Returns none if any row is lower or has more than doubled, which counting a batch again can't do.
fn surplus(larger: [Count], smaller: [Count]) -> Votes? {
  require larger.size == smaller.size
  claim (result is not none)
    == every row, count in larger { smaller[row] <= count <= 2 * smaller[row] }
  claim if result is some(found) {
    found.size == larger.size and every row, count in found { count == larger[row] - smaller[row] }
  }

  var extra = List<Count>()
  for row, count in larger {
    if not (smaller[row] <= count <= 2 * smaller[row]) { return none }
    extra.push(count - smaller[row])
  }

  extra
}

fn have_similar_shares(part: [Count], whole: [Count]) -> Bool {
  (part_total, whole_total) = (F64(ballots.total(part)), F64(ballots.total(whole)))
  if whole_total == 0.0 { return false }

  var skew = 0.0
  for row, count in part {
    skew += max(F64(count) / part_total - F64(whole[row]) / whole_total, 0.0)
  }

  skew * 100.0 <= F64(widest_skew)
}
