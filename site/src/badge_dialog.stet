// What someone can do with a badge that they've picked at the desk.
import calls { CallError }
import widgets/toasts
import ../../share/badges { Status }
import ../../src/access { Action }
import ../../src/cards { Card }
import ../../src/desk
import ../../src/last_door
import ./badge_card
import ./form_dialog { Buttons, FormDialog, dialog_link }
import ./loss_forms { LossForm, WithdrawLossForm }
import ./times { WhenField }
import ./worker_picker { WorkerPicker }

table Step      | title: Str {
  hand_out      | "Hand out"
  take_back     | "Take back"
  report_loss   | "Report lost"
  withdraw_loss | "Withdraw the loss"
}

fn steps_for(status: Status, may: [Action]) -> List<Step> {
  Step.all.filter(step => match step {
    :hand_out => status is :ready and may.has(:record)
    :take_back => status is :out and may.has(:record)
    :report_loss => status is not :lost
    :withdraw_loss => status is :lost and may.has(:secure)
  })
}

// `card` is as it was when it was picked, or last refused as outdated, so that the server can tell
// if it has changed since.
pub view BadgeDialog(card: Card, may: [Action], on.close, on.refuse: CallError) {
  live steps = steps_for(card.status, may)

  // A form about a loss never opens by itself, where a stray Enter would send it.
  var chosen: Step? = @steps.first_where(step => step is :hand_out | :take_back)

  // If that no longer applies, no form takes its place, where a second press would send it.
  live current = @steps.first_where(step => step == @chosen)

  <FormDialog title="Badge {card.number}" detail={badge_card.describe(card)} on.close={on.close()}>
    if may.has(:investigate) and card.status is :out | :lost {
      <LastDoorLine number={card.number}/>
    }
    if @current is some(step) {
      <StepForm
        key={step}
        step={step}
        card={card}
        on.close={on.close()}
        on.refuse={await on.refuse(value)}
      />
    }
    <div class="row other-steps">
      for step in @steps.filter(it => it != @current) key step {
        <button class="link" on.click={@chosen = step}>{step.title}</button>
      }
      if may.has(:record) and card.last_holder is not none {
        <a href="/loans?badge={card.number}">"Correct a loan"</a>
      }
      if may.has(:investigate) { <a href="/badges/{card.number}">"See its timeline"</a> }
      if @current is none {
        <button class="end" autofocus on.click={on.close()}>"Close"</button>
      }
    </div>
  </FormDialog>
}

// Each step gets its own, so that a slow save doesn't close the form that has taken its place.
view StepForm(step: Step, card: Card, on.close, on.refuse: CallError) {
  live dialog = dialog_link(on.close: on.close(), on.refuse: await on.refuse(value))

  match step {
    :hand_out => <HandOutForm card={card} dialog={@dialog}/>
    :take_back => <ReturnForm card={card} dialog={@dialog}/>
    :report_loss => <LossForm card={card} dialog={@dialog}/>
    :withdraw_loss => <WithdrawLossForm card={card} dialog={@dialog}/>
  }
}

// A clerk is refused this query, so it's in a view that they don't draw.
view LastDoorLine(number: Int) {
  live found = Server.last_door.of_badge(number)

  <p class="last-door door">
    match @found {
      some(:swiped(swipe)) => {
        "Last door: {swipe.door}, {times.short(swipe.at)}"
        if swipe.was_lost { " (after it was lost)" }
      }
      some(:none_on_record) => "No door on record"
      some(:not_shown) | none => {}
    }
  </p>
}

view HandOutForm(card: Card, dialog: dialog_link) {
  <form
    on.submit={
      await Server.desk.hand_out(card.number, form) catch e { await dialog.refuse(e) }
      toasts.show("Badge {card.number} handed out.", kind: :success)
      dialog.close()
    }
  >
    <WorkerPicker only_free={true}/>
    <WhenField/>
    <Buttons submit="Hand out badge {card.number}" on.cancel={dialog.close()}/>
  </form>
}

view ReturnForm(card: Card, dialog: dialog_link) {
  live decision = calls.deciding_on(card)

  <form
    on.submit={
      await Server.desk.take_back(@decision.seen, form) catch e { await dialog.refuse(e) }
      toasts.show("Badge {card.number} is back, and waiting to be cleared.", kind: :success)
      dialog.close()
    }
  >
    <p>"When did it come back?"</p>
    <WhenField/>
    <Buttons submit="Take back badge {card.number}" on.cancel={dialog.close()}/>
  </form>
}
