// What someone can do with a badge that they've picked at the desk.
import calls { Seen }
import widgets/toasts
import ../../src/access { Action }
import ../../src/cards { Card }
import ../../src/desk
import ./badge_card
import ./form_dialog { Buttons, FormDialog }
import ./times { WhenField }
import ./worker_picker { WorkerPicker }

// `card` is as it was when it was picked, so that the server can tell if it has changed since.
pub view BadgeDialog(card: Card, may: [Action], on.close) {
  <FormDialog title="Badge {card.number}" detail={badge_card.describe(card)} on.close={on.close()}>
    if may.has(:record) and card.status is :ready {
      <HandOutForm card={card} on.close={on.close()}/>
    } else if may.has(:record) and card.status is :out {
      <ReturnForm card={card} on.close={on.close()}/>
    } else {
      <button on.click={on.close()}>"Close"</button>
    }
  </FormDialog>
}

view HandOutForm(card: Card, on.close) {
  <form
    on.submit={
      await Server.desk.hand_out(card.number, form) catch refusal { fail times.localized(refusal) }
      toasts.show("Badge {card.number} handed out.", kind: :success)
      on.close()
    }
  >
    <WorkerPicker only_free={true}/>
    <WhenField/>
    <Buttons submit="Hand out badge {card.number}" on.cancel={on.close()}/>
  </form>
}

view ReturnForm(card: Card, on.close) {
  <form
    on.submit={
      await Server.desk.take_back(Seen.of(card), form) catch refusal {
        fail times.localized(refusal)
      }
      toasts.show("Badge {card.number} is back, and waiting to be cleared.", kind: :success)
      on.close()
    }
  >
    <p>"When did it come back?"</p>
    <WhenField/>
    <Buttons submit="Take back badge {card.number}" on.cancel={on.close()}/>
  </form>
}
