// What the dialogs for a sheet, a recount and an import have in common.
import ./inputs { InitialsField, Problem }

pub view ReasonForChange(edit reason: Text) {
  <label>"Reason for the change" <input autocomplete="off" value={edit @reason}/></label>
}

// `submit_label` labels the button that submits the form.
pub view DialogFooter(
  problem: Str,
  on.cancel,
  submit_label: Str = "Save",
  is_disabled: Bool = false,
) {
  <Problem message={problem}/>
  <footer>
    <InitialsField/>
    <button type="button" on.click={on.cancel()}>"Cancel"</button>
    <button class="primary" disabled={is_disabled}>{submit_label}</button>
  </footer>
}
