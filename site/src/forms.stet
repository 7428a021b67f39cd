// The pieces that forms share.
import widgets/dialog
import ../../share/wording { Note }

// An input and its label. If what's typed is refused, Stet puts the reason after the label, inside
// the div.
pub view Field(label: Str, ...input) {<div><label>{label} <input .../></label></div>}

// A stray tap outside this doesn't close it, since that's easy to make on a building site.
pub view FormDialog(title: Str, on.close, children: view()) {
  <dialog.AlertDialog class="form-dialog" aria-label={title} on.close={on.close()}>
    <h2>{title}</h2>
    children()
  </dialog.AlertDialog>
}

pub view FormButtons(label: Str, on.cancel) {
  <footer>
    <button type="button" on.click={on.cancel()}>"Cancel"</button>
    <button class="primary">{label}</button>
  </footer>
}

// The hint for a reason for sending back or reopening, which goes with its repair.
pub fn who_reads_reason(contractor: Str) -> Text {
  "Only managers, {contractor} and whoever takes this repair over can read this."
}

pub view ReasonDialog(
  title: Str,
  question: Str,
  hint: Str = "",
  button: Str,
  on.reason: Note,
  on.close,
) {
  fn send(reason: Note) {
    await on.reason(reason)
    await on.close()
  }

  <FormDialog title={title} on.close={on.close()}>
    <form on.submit={await send(form)}>
      <div>
        <label>
          {question}
          <textarea name="reason" aria-describedby="reason-hint" required autofocus></textarea>
        </label>
        <small id="reason-hint" class="muted">{hint}</small>
      </div>
      <FormButtons label={button} on.cancel={on.close()}/>
    </form>
  </FormDialog>
}
