// The forms that report a loss, and that take a report back.
import calls
import time
import widgets/toasts
import ../../src/cards { Card }
import ../../src/losses
import ./form_dialog { Buttons, ReasonField, dialog_link }
import ./layout { Field }
import ./times { WhenField }

pub view LossForm(card: Card, dialog: dialog_link) {
  live decision = calls.deciding_on(card)

  <form
    on.submit={
      await Server.losses.report(@decision.seen, form) catch e { await dialog.refuse(e) }
      toasts.show("Badge {card.number} is reported lost.", kind: :warning)
      dialog.close()
    }
  >
    <p>"It won't be offered again, even if it turns up. When did it go missing?"</p>
    <WhenField/>
    if card.status is not :out and card.last_holder is some(worker) {
      <label>
        <input type="checkbox" name="never_returned"/>"{worker.name} lost it, and never returned it"
      </label>
    }
    <Field label="Note for security" name="note" placeholder="Optional" autocomplete="off"/>
    <Buttons
      submit="Report badge {card.number} lost"
      is_destructive={true}
      on.cancel={dialog.close()}
    />
  </form>
}

pub view WithdrawLossForm(card: Card, dialog: dialog_link) {
  live decision = calls.deciding_on(card)
  live return_time = Server.losses.return_time(card.number)

  <form
    on.submit={
      await Server.losses.withdraw(@decision.seen, form) catch e { await dialog.refuse(e) }
      dialog.close()
    }
  >
    <p>
      "If it was never lost, you can withdraw the report. A badge that has been found stays retired."
    </p>
    if card.lost_by is some(worker) {
      <fieldset name="was_returned">
        <legend>"What really happened?"</legend>
        <label>
          <input type="radio" name="was_returned" value="false" required/>
          "{worker.name} still has it"
        </label>
        if @return_time is some(some(at)) {
          <label>
            <input type="radio" name="was_returned" value="true" required/>
            "{worker.name} returned it {times.short(at)}"
          </label>
          <input type="hidden" name="named_at" form-value={time.format(at)}/>
        }
      </fieldset>
    } else {
      <input type="hidden" name="was_returned" value="false"/>
    }
    <ReasonField/>
    <Buttons submit="Withdraw the report" is_destructive={true} on.cancel={dialog.close()}/>
  </form>
}
