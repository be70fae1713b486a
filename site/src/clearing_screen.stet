// The officer's queue of badges that may still open doors.
import calls { CallError }
import icons { Icon }
import widgets/relative_time { RelativeTime }
import widgets/toasts
import ../../src/access { Action }
import ../../src/account
import ../../src/cards { Card }
import ../../src/security { Withdrawable }
import ./badge_card { BadgeRow }
import ./form_dialog { Buttons, FormDialog, ReasonField, is_outdated }
import ./holder_changes { HolderChanges }
import ./lapses { Lapses }
import ./layout { Shell }
import ./times

view ClearingScreen() at "/clearing" in Shell {
  live me = await Server.account.me()
  live all_cards = await Server.cards.all()

  // A lost badge is the more urgent, since anyone may have it. Then the longest wait goes first.
  live waiting = @all_cards
    .filter(card => card.needs_clearing)
    .sorted_by(card => (card.status is not :lost, card.since else Moment.epoch()))
  live cleared = @all_cards
    .filter(card => card.cleared_at is not none)
    .sorted_by(card => card.cleared_at else Moment.epoch())
    .reversed()

  <title>"Clearing"</title>
  <hgroup>
    <h1>"Clearing"</h1>
    <p>"An officer removes each badge from the door system, and then confirms it here."</p>
  </hgroup>
  <div class="columns">
    <section class="wide waiting" tabindex="-1">
      <h2>"May still open doors"</h2>
      if @waiting.is_empty() {
        <p class="empty"><Icon name={icons.shield_check}/>"Nothing is waiting."</p>
      }
      <ul class="list">
        for card in @waiting {
          <WaitingRow card={card} may={@me.may}/>
        }
      </ul>
    </section>
    <section class="cleared">
      <h2>"Cleared, and not used since"</h2>
      if @cleared.is_empty() { <p class="muted">"None right now."</p> }
      if @me.may.has(:clear) {
        <Withdrawals/>
      } else {
        <ul class="list">
          for card in @cleared {
            cleared_at = card.cleared_at else continue
            <BadgeRow card={card} is_linked={@me.may.has(:investigate)}>
              <Standing card={card} cleared_at={cleared_at}/>
            </BadgeRow>
          }
        </ul>
      }
    </section>
  </div>
  if @me.may.has(:investigate) {
    <HolderChanges may_check={@me.may.has(:clear)}/>
    <Lapses/>
  }
}

view WaitingRow(card: Card, may: [Action]) {
  live decision = calls.deciding_on(card)

  <BadgeRow card={card} is_linked={may.has(:investigate)}>
    <div>
      match (card.status, card.last_holder) {
        (:lost, _) => <strong class="danger">
          {card.lost_by.map(it => "Lost by {it.label()}") else "Lost at the desk"}
        </strong>
        _ if card.opened_door => <strong class="warning">"Opened a door"</strong>
        (_, some(holder)) => "Returned by {holder.label()}"
        (_, none) => "Its record was corrected"
      }
      if card.since is some(at) {
        <small>"{times.short(at)} · " <RelativeTime at={at} is_past={true}/></small>
      }
      // This comes last, or the time of the loss would read as that of the swipe.
      if card.status is :lost and card.opened_door {
        <strong class="warning">"Opened a door"</strong>
      }
    </div>
    if may.has(:clear) {
      <button
        aria-label="Confirm cleared: badge {card.number}"
        on.click={
          await Server.security.confirm_cleared(@decision.seen)
          toasts.show("Badge {card.number} is cleared.", kind: :success)
        }
      >
        <Icon name={icons.shield_check}/>"Confirm cleared"
      </button>
    }
  </BadgeRow>
}

view Standing(card: Card, cleared_at: Moment) {
  <div>{card.status.title}<small>"Cleared {times.short(cleared_at)}"</small></div>
}

// Anyone but an officer is refused this query, so it's in a view that they don't draw.
view Withdrawals() {
  live found = Server.security.withdrawable()
  live in_force = (@found else []).filter(it => not it.card.needs_clearing)
  live overtaken = (@found else []).filter(it => it.card.needs_clearing)
  var withdrawing: Withdrawable? = none

  if @withdrawing is some(shown) {
    <WithdrawDialog
      clearance={shown}
      on.close={@withdrawing = none}
      on.refuse={
        // If it has gone, the one before it doesn't take its place, where a second press would
        // withdraw that too.
        if is_outdated(value) {
          @withdrawing = (@found else []).first_where(
            it => it.card.number == shown.card.number and it.id >= shown.id
          )
        }
      }
    />
  }
  <WithdrawableList clearances={@in_force} on.pick={@withdrawing = value}/>
  if not @overtaken.is_empty() {
    <h2>"Cleared earlier, and waiting again"</h2>
    <WithdrawableList clearances={@overtaken} on.pick={@withdrawing = value}/>
  }
}

view WithdrawableList(clearances: [Withdrawable], on.pick: Withdrawable) {
  <ul class="list">
    for clearance in clearances {
      <BadgeRow card={clearance.card} is_linked={true}>
        <Standing card={clearance.card} cleared_at={clearance.at}/>
        <button
          class="ghost small"
          aria-label="Withdraw the clearance of badge {clearance.card.number}"
          on.click={on.pick(clearance)}
        >
          "Withdraw"
        </button>
      </BadgeRow>
    }
  </ul>
}

view WithdrawDialog(clearance: Withdrawable, on.close, on.refuse: CallError) {
  live decision = calls.deciding_on(clearance.card)

  <FormDialog
    title="Wasn't badge {clearance.card.number} cleared?"
    detail="This withdraws its clearance of {times.short(clearance.at)}. It then waits to be cleared, and isn't offered meanwhile."
    on.close={on.close()}
  >
    <form
      on.submit={
        await Server.security.withdraw_clearance(@decision.seen, form) catch refusal {
          await on.refuse(refusal)
          fail refusal
        }
        on.close()
      }
    >
      <ReasonField/>
      <Buttons submit="Withdraw the clearance" is_destructive={true} on.cancel={on.close()}/>
    </form>
  </FormDialog>
}
