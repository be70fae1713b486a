// The parts that every form in a dialog has.
import widgets/dialog
import ./layout { Field }

pub view FormDialog(title: Str, detail: Str, on.close, children: view()) {
  <dialog.Dialog class="form-dialog" aria-label={title} on.close={on.close()}>
    <div class="stack">
      <hgroup><h2>{title}</h2><p>{detail}</p></hgroup>
      children()
    </div>
  </dialog.Dialog>
}

pub view Buttons(submit: Str, is_destructive: Bool = false, on.cancel) {
  <footer>
    <button type="button" on.click={on.cancel()}>"Cancel"</button>
    <button class={if is_destructive { "danger" } else { "primary" }}>
      {submit}
    </button>
  </footer>
}

pub view ReasonField() {
  <Field
    label="Reason"
    name="reason"
    placeholder="This goes in the log"
    required
    autocomplete="off"
  />
}
