// The parts that every form in a dialog has.
import calls { CallError }
import widgets/dialog
import ./layout { Field }
import ./times

// What a form needs of the dialog that it's in. The dialog's screen handles both events.
pub helper dialog_link(on.close, on.refuse: CallError) {
  // Tells the screen, and then fails so that the form shows why, in this device's time zone. Each
  // form has to `catch` for itself, since `form` can't be used in a closure.
  pub fn refuse(refusal: CallError) {
    await on.refuse(refusal)
    fail times.localized(refusal)
  }

  pub fn close() { on.close() }
}

pub view FormDialog(title: Str, detail: Str, on.close, children: view()) {
  <dialog.Dialog class="form-dialog" aria-label={title} on.close={on.close()}>
    <div class="stack">
      <hgroup><h2>{title}</h2><p>{detail}</p></hgroup>
      children()
    </div>
  </dialog.Dialog>
}

pub view Buttons(submit: Str, is_destructive: Bool = false, on.cancel) {
  <footer>
    <button type="button" on.click={on.cancel()}>"Cancel"</button>
    <button class={if is_destructive { "danger" } else { "primary" }}>
      {submit}
    </button>
  </footer>
}

pub view ReasonField() {
  <Field
    label="Reason"
    name="reason"
    placeholder="This goes in the log"
    required
    autocomplete="off"
  />
}
