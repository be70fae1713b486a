// The forms that put the record right. Each has its loans as they were when it was opened, or last
// refused as outdated, so that the server can tell if someone else has changed them since.
import calls { CallError }
import widgets/toasts
import ../../src/corrections
import ../../src/loan_list { ShownLoan }
import ./form_dialog { Buttons, FormDialog, ReasonField, dialog_link }
import ./layout { Field }
import ./times { TimeField }
import ./worker_picker { WorkerPicker }

pub type Correction =
  | add_missed
  | correct(ShownLoan)
  | strike_out(ShownLoan)
  | swap(ShownLoan, ShownLoan)

// This is none if a loan has been struck out.
pub fn Correction.up_to_date(self) -> Correction? {
  match self {
    :add_missed => :add_missed
    :correct(loan) => :correct(try await Server.loan_list.find(loan.id))
    :strike_out(loan) => :strike_out(try await Server.loan_list.find(loan.id))
    :swap(first, second) =>
      :swap(try await Server.loan_list.find(first.id), try await Server.loan_list.find(second.id))
  }
}

pub view CorrectionDialog(correction: Correction, on.close, on.refuse: CallError) {
  live dialog = dialog_link(on.close: on.close(), on.refuse: await on.refuse(value))

  match correction {
    :add_missed => <MissedLoanDialog on.close={on.close()}/>
    :correct(loan) => <CorrectDialog key={loan.id} loan={loan} dialog={@dialog}/>
    :strike_out(loan) => <StrikeOutDialog loan={loan} dialog={@dialog}/>
    :swap(first, second) => <SwapDialog first={first} second={second} dialog={@dialog}/>
  }
}

fn describe(loan: ShownLoan) -> Text {
  "Badge {loan.badge}, {loan.worker.name}, {times.period(loan.out_at, loan.ended_at)}."
}

fn say_saved() {
  toasts.show("The record has been corrected.", kind: :success)
}

// This has no record that could be outdated, so its screen isn't told of a refusal.
view MissedLoanDialog(on.close) {
  var is_still_out = false

  <FormDialog
    title="A missed loan"
    detail="For a badge that went out and was never entered, even if it hadn't been cleared."
    on.close={on.close()}
  >
    <form
      on.submit={
        await Server.corrections.add_missed(form) catch refusal { fail times.localized(refusal) }
        say_saved()
        on.close()
      }
    >
      <WorkerPicker/>
      <Field label="Badge number" name="number" inputmode="numeric" required/>
      <TimeField label="Handed out at" name="out_at"/>
      <label><input type="checkbox" checked={edit @is_still_out}/>"It hasn't come back"</label>
      if not @is_still_out { <TimeField label="Returned at" name="ended_at"/> }
      <ReasonField/>
      <Buttons submit="Add the loan" on.cancel={on.close()}/>
    </form>
  </FormDialog>
}

view CorrectDialog(loan: ShownLoan, dialog: dialog_link) {
  live decision = calls.deciding_on(loan)

  <FormDialog title="Correct a loan" detail={describe(loan)} on.close={dialog.close()}>
    <form
      on.submit={
        await Server.corrections.correct(@decision.seen, form) catch e { await dialog.refuse(e) }
        say_saved()
        dialog.close()
      }
    >
      // A field starts over if someone else has changed it, so that saving doesn't undo their
      // change.
      <WorkerPicker key={loan.worker} initial={loan.worker}/>
      <TimeField key={loan.out_at} label="Handed out at" name="out_at" initial={loan.out_at}/>
      <EndingFields key={(loan.outcome, loan.ended_at)} loan={loan}/>
      <ReasonField/>
      <Buttons submit="Save the correction" on.cancel={dialog.close()}/>
    </form>
  </FormDialog>
}

view EndingFields(loan: ShownLoan) {
  var is_still_out = loan.outcome is :still_out

  if loan.outcome is :returned {
    <label><input type="checkbox" checked={edit @is_still_out}/>"It hasn't come back"</label>
  }
  if not @is_still_out {
    <TimeField
      key={loan.id}
      label={if loan.outcome is :lost { "Lost at" } else { "Returned at" }}
      name="ended_at"
      initial={loan.ended_at}
    />
  }
}

view StrikeOutDialog(loan: ShownLoan, dialog: dialog_link) {
  live decision = calls.deciding_on(loan)

  <FormDialog title="Strike out a loan" detail={describe(loan)} on.close={dialog.close()}>
    <form
      on.submit={
        await Server.corrections.strike_out(@decision.seen, form) catch e { await dialog.refuse(e) }
        say_saved()
        dialog.close()
      }
    >
      <p>"Do this only if it never happened. It will no longer count, but it stays in the log."</p>
      <ReasonField/>
      <Buttons submit="Strike it out" is_destructive={true} on.cancel={dialog.close()}/>
    </form>
  </FormDialog>
}

view SwapDialog(first: ShownLoan, second: ShownLoan, dialog: dialog_link) {
  live on_first = calls.deciding_on(first)
  live on_second = calls.deciding_on(second)

  <FormDialog
    title="Swap two workers"
    detail="The record will then say this."
    on.close={dialog.close()}
  >
    <form
      on.submit={
        await Server.corrections.swap_workers(@on_first.seen, @on_second.seen, form) catch e {
          await dialog.refuse(e)
        }
        say_saved()
        dialog.close()
      }
    >
      <ul>
        <li>{describe(ShownLoan { ..first, worker: second.worker })}</li>
        <li>{describe(ShownLoan { ..second, worker: first.worker })}</li>
      </ul>
      <ReasonField/>
      <Buttons submit="Swap them" on.cancel={dialog.close()}/>
    </form>
  </FormDialog>
}
