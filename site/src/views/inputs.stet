// The fields that several forms share.
import ../ballots { Count, Votes }
import ../store

// Votes as they're being typed. A blank is never taken for a zero.
pub type VoteDraft = List<Count?>

pub fn draft_of(votes: Votes?, rows: Size) -> VoteDraft {
  List.filled_by(rows, row => votes?.get(row))
}

// Returns none until every row is filled in.
pub fn complete(draft: [Count?]) -> Votes? {
  var votes = List<Count>()
  for count in draft { votes.push(try count) }

  votes
}

pub const fill_every_row = "Enter a figure for every candidate, with 0 for no votes."

pub view VoteFields(legend: Str, candidates: List<Text>, edit counts: VoteDraft) {
  <fieldset class="votes">
    <legend>{legend}</legend>
    for row, name in candidates key row {
      <label>
        <span>{name}</span>
        <input
          inputmode="numeric"
          autocomplete="off"
          aria-label="{legend}: {name}"
          value={edit @counts[row]}
        />
      </label>
    }
  </fieldset>
}

pub view BallotsField(edit cast: Count?) {
  <label class="cast">
    <span>"Ballots cast" <small>"From the poll book"</small></span>
    <input inputmode="numeric" autocomplete="off" aria-label="Ballots cast" value={edit @cast}/>
  </label>
}

pub view InitialsField() {
  <label class="initials">
    "Your initials"
    <input autocomplete="off" value={store.clerk} on.input={store.set_clerk(value)}/>
  </label>
}

pub view Problem(message: Str) {
  if message != "" { <p class="alert danger" role="alert">{message}</p> }
}
