// The officer's queue of badges that may still open doors.
import calls
import icons { Icon }
import widgets/relative_time { RelativeTime }
import widgets/toasts
import ../../src/access { Action }
import ../../src/account
import ../../src/cards { Card }
import ../../src/security
import ./badge_card { BadgeRow }
import ./clearances { Clearances }
import ./holder_changes { HolderChanges }
import ./lapses { Lapses }
import ./layout { Shell }
import ./times

view ClearingScreen() at "/clearing" in Shell {
  live me = await Server.account.me()
  live all_cards = await Server.cards.all()

  // A lost badge is the more urgent, since anyone may have it. Then the longest wait goes first.
  live waiting = @all_cards
    .filter(card => card.needs_clearing)
    .sorted_by(card => (card.status is not :lost, card.since else Moment.epoch()))

  <title>"Clearing"</title>
  <hgroup>
    <h1>"Clearing"</h1>
    <p>"An officer removes each badge from the door system, and then confirms it here."</p>
  </hgroup>
  <div class="columns">
    <section class="wide waiting" tabindex="-1">
      <h2>"May still open doors"</h2>
      if @waiting.is_empty() {
        <p class="empty"><Icon name={icons.shield_check}/>"Nothing is waiting."</p>
      }
      <ul class="list">
        for card in @waiting {
          <WaitingRow card={card} may={@me.may}/>
        }
      </ul>
    </section>
    <section class="cleared">
      <Clearances cards={@all_cards} may={@me.may}/>
    </section>
  </div>
  if @me.may.has(:investigate) {
    <HolderChanges may_check={@me.may.has(:secure)}/>
    <Lapses/>
  }
}

view WaitingRow(card: Card, may: [Action]) {
  live decision = calls.deciding_on(card)

  <BadgeRow card={card} is_linked={may.has(:investigate)}>
    <div>
      match (card.status, card.last_holder) {
        (:lost, _) => <strong class="danger">
          {card.lost_by.map(it => "Lost by {it.label()}") else "Lost at the desk"}
        </strong>
        _ if card.opened_door => <strong class="warning">"Opened a door"</strong>
        (_, some(holder)) => "Returned by {holder.label()}"
        (_, none) => "Its record was corrected"
      }
      if card.since is some(at) {
        <small>"{times.short(at)} · " <RelativeTime at={at} is_past={true}/></small>
      }
      // This comes last, or the time of the loss would read as that of the swipe.
      if card.status is :lost and card.opened_door {
        <strong class="warning">"Opened a door"</strong>
      }
    </div>
    if may.has(:secure) {
      <button
        aria-label="Confirm cleared: badge {card.number}"
        on.click={
          await Server.security.confirm_cleared(@decision.seen)
          toasts.show("Badge {card.number} is cleared.", kind: :success)
        }
      >
        <Icon name={icons.shield_check}/>"Confirm cleared"
      </button>
    }
  </BadgeRow>
}
