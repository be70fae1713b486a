// The badges that have been cleared, and an officer's way to withdraw a clearance.
import calls { CallError }
import ../../share/outdated { is_outdated }
import ../../src/access { Action }
import ../../src/cards { Card }
import ../../src/security { Withdrawable }
import ./badge_card { BadgeRow }
import ./form_dialog { Buttons, FormDialog, ReasonField, dialog_link }
import ./times

pub view Clearances(cards: [Card], may: [Action]) {
  if may.has(:secure) {
    <WithWithdrawals cards={cards}/>
  } else {
    <Lists rows={rows_of(cards, [])} is_linked={may.has(:investigate)}/>
  }
}

// Anyone but an officer is refused this query, so it's in a view that they don't draw.
view WithWithdrawals(cards: [Card]) {
  live found = Server.security.withdrawable()
  var withdrawing: Withdrawable? = none

  <Lists rows={rows_of(cards, @found else [])} is_linked={true} on.withdraw={@withdrawing = value}>
    if @withdrawing is some(shown) {
      <WithdrawDialog
        clearance={shown}
        on.close={@withdrawing = none}
        on.refuse={
          // If it has gone, the one before it doesn't take its place, where a second press would
          // withdraw that too.
          if is_outdated(value) {
            @withdrawing = (@found else []).first_where(
              it => it.card.number == shown.card.number and it.id >= shown.id
            )
          }
        }
      />
    }
  </Lists>
}

data Row { card: Card, cleared_at: Moment, withdrawable: Withdrawable? }

// Newest first. A badge that's waiting again only has a row if its clearance can be withdrawn.
fn rows_of(cards: [Card], offered: [Withdrawable]) -> List<Row> {
  by_badge = Map.of(offered, it => (it.card.number, it))
  rows = cards.filter_map(card => {
    withdrawable = by_badge.get(card.number)
    Row { card, cleared_at: withdrawable?.at else try card.cleared_at, withdrawable }
  })

  rows.sorted_by(row => row.cleared_at).reversed()
}

// `children` is for a dialog, which would move the page behind it if it came first or last.
view Lists(rows: [Row], is_linked: Bool, on.withdraw: Withdrawable, children: view()) {
  live in_force = rows.filter(row => not row.card.needs_clearing)
  live overtaken = rows.filter(row => row.card.needs_clearing)

  <h2>"Cleared, and not used since"</h2>
  if @in_force.is_empty() { <p class="muted">"None right now."</p> }
  children()
  <Rows rows={@in_force} is_linked={is_linked} on.withdraw={on.withdraw(value)}/>
  if not @overtaken.is_empty() {
    <h2>"Cleared earlier, and waiting again"</h2>
    <Rows rows={@overtaken} is_linked={is_linked} on.withdraw={on.withdraw(value)}/>
  }
}

view Rows(rows: [Row], is_linked: Bool, on.withdraw: Withdrawable) {
  <ul class="list">
    // An earlier clearance gets a new row, so that it doesn't take over a withdrawn one's button.
    for row in rows key (row.card.number, row.withdrawable?.id) {
      <BadgeRow card={row.card} is_linked={is_linked}>
        <div>{row.card.status.title}<small>"Cleared {times.short(row.cleared_at)}"</small></div>
        if row.withdrawable is some(clearance) {
          <button
            class="ghost small"
            aria-label="Withdraw the clearance of badge {row.card.number}"
            on.click={on.withdraw(clearance)}
          >
            "Withdraw"
          </button>
        }
      </BadgeRow>
    }
  </ul>
}

view WithdrawDialog(clearance: Withdrawable, on.close, on.refuse: CallError) {
  live dialog = dialog_link(on.close: on.close(), on.refuse: await on.refuse(value))
  live decision = calls.deciding_on(clearance.card)

  <FormDialog
    title="Wasn't badge {clearance.card.number} cleared?"
    detail="This withdraws its clearance of {times.short(clearance.at)}. It then waits to be cleared, and isn't offered meanwhile."
    on.close={on.close()}
  >
    <form
      on.submit={
        await Server.security.withdraw_clearance(@decision.seen, form) catch e {
          await @dialog.refuse(e)
        }
        on.close()
      }
    >
      <ReasonField/>
      <Buttons submit="Withdraw the clearance" is_destructive={true} on.cancel={on.close()}/>
    </form>
  </FormDialog>
}
