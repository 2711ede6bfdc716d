// The dialog for a poll book that has been recounted. It shows no votes, so that a clerk types the
// book's number and not one that would fit them.
import widgets/dialog
import ../precinct { Precinct }
import ../staleness { Seen }
import ../store
import ./dialog_parts { DialogFooter, ReasonForChange }
import ./inputs { BallotsField }

pub view RecountDialog(place: Precinct, on.close) {
  claim never uses store.amend_ballots except [submit]

  // These don't follow what another tab does to the precinct.
  var seen = Seen.poll_book(store.night.poll_book)
  var cast = place.figures.ballots_cast
  var reason = ""
  var problem = ""

  live title = "{place.name}: ballots cast"

  fn submit() {
    typed = copy (@cast else {
      @problem = "Enter the number of ballots cast."
      return
    })

    store.amend_ballots(place.name, typed, @seen, @reason) catch refusal {
      @problem = refusal.message()
      return
    }

    on.close()
  }

  <dialog.AlertDialog aria-label={@title} on.close={on.close()}>
    <form on.submit={submit()} on.input={@problem = ""}>
      <h2>{@title}</h2>
      <BallotsField cast={edit @cast}/>
      <ReasonForChange reason={edit @reason}/>
      <p class="muted">"This applies to every contest in {place.name}. No votes will change."</p>
      <DialogFooter problem={@problem} on.cancel={on.close()}/>
    </form>
  </dialog.AlertDialog>
}
