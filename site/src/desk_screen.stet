// The first screen: every badge, in a tray for its status.
import text_search
import widgets/toasts
import ../../share/badges { Status }
import ../../share/outdated { is_outdated }
import ../../src/account
import ../../src/cards { Card }
import ../../src/stock
import ./badge_card { BadgeCard }
import ./badge_dialog { BadgeDialog }
import ./form_dialog { Buttons, FormDialog }
import ./layout { Field, Shell }

view DeskScreen(edit search: Text = "") at "/" in Shell {
  live me = await Server.account.me()
  live all_cards = await Server.cards.all()
  var picked: Card? = none
  var is_adding = false

  <header>
    <hgroup><h1>"Desk"</h1><p>"Pick a badge to record what happened to it."</p></hgroup>
    <input
      class="search"
      type="search"
      aria-label="Find a badge"
      placeholder="Badge number or worker"
      value={edit @search}
    />
    if @me.may.has(:manage) { <button on.click={@is_adding = true}>"Add badges"</button> }
  </header>
  if @all_cards.is_empty() {
    <p class="empty">"There are no badges yet. A supervisor adds them here, by their numbers."</p>
  } else {
    <div class="trays">
      for status in Status.all key status {
        <Tray
          status={status}
          held={@all_cards.filter(card => card.status == status)}
          search={@search.trim()}
          on.pick={@picked = value}
        />
      }
    </div>
  }
  if @picked is some(card) {
    <BadgeDialog
      key={card.number}
      card={card}
      may={@me.may}
      on.close={@picked = none}
      on.refuse={
        if is_outdated(value) {
          @picked = @all_cards.first_where(it => it.number == card.number)
        }
      }
    />
  }
  if @is_adding { <StockDialog on.close={@is_adding = false}/> }
}

view Tray(status: Status, held: [Card], search: Str, on.pick: Card) {
  live shown = held.filter(card => matches(card, search))

  <div class="tray is-{status.name}" role="region" aria-label={status.title} tabindex="-1">
    <hgroup>
      <h2>{status.title} <span class="count">"{held.size}"</span></h2>
      <p>{hint(status)}</p>
    </hgroup>
    if @shown.is_empty() {
      <p class="muted">
        if held.is_empty() { "None right now." } else { "None of these match." }
      </p>
    }
    <div class="rack">
      for card in @shown { <BadgeCard card={card} on.open={on.pick(card)}/> }
    </div>
  </div>
}

table hint(status: Status) -> Str {
  :ready    => "Safe to hand out."
  :out      => "With a worker now."
  :to_clear => "Back, but may still open doors."
  :lost     => "Never offered again."
}

fn matches(card: Card, search: Str) -> Bool {
  if "{card.number}".contains(search) { return true }
  worker = match card.status {
    :out | :to_clear => card.last_holder
    :lost => card.lost_by
    :ready => none
  }

  worker is some(named) and text_search.contains(named.label(), search)
}

view StockDialog(on.close) {
  <FormDialog
    title="New badges"
    detail="They're ready at once, so add only cards that open no doors yet."
    on.close={on.close()}
  >
    <form
      on.submit={
        count = await Server.stock.add(form)
        toasts.show("{count.with_noun("badge", "badges")} added.", kind: :success)
        on.close()
      }
    >
      <Field label="First number" name="first" inputmode="numeric" required autofocus/>
      <Field
        label="Last number"
        name="last"
        inputmode="numeric"
        placeholder="Leave blank for one badge"
      />
      <Buttons submit="Add to stock" on.cancel={on.close()}/>
    </form>
  </FormDialog>
}
