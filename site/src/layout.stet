// The frames that go around the screens.
import avatar { Avatar }
import icons { Icon }
import router
import widgets/toasts
import widgets/tooltips
import ../../src/account
import ../../src/cards
import ../../src/checks
import ../../src/swipe_list
import ./sign_in { SignInAgain }

// Goes around every screen.
pub view Layout(children: view()) {
  <title>"Badge desk"</title>
  if Server.session_ended { <SignInAgain/> }

  // An invisible screen keeps its typing and its scroll position.
  <div class.signed-out={Server.session_ended}>children()</div>
  <toasts.ToastList/>
  <tooltips.Tooltips/>

  // The last title wins, and the screen's may be private.
  if Server.session_ended { <title>"Sign in again"</title> }
}

// Goes around the screens that need no account.
pub view Lobby(children: view()) in Layout {
  <main class="stack lobby">children()</main>
}

// Goes around the screens that need one.
pub view Shell(children: view()) in Layout {
  live me = await Server.account.me()
  live all_cards = await Server.cards.all()
  live waiting = @all_cards.count(card => card.needs_clearing)

  task live { await Server.follow_changes() }

  <div class="shell">
    <header>
      <a class="brand" href="/"><Icon name={icons.id_card_lanyard}/>"Badge desk"</a>
      <nav>
        <a href="/" aria-current={if is_at("") { "page" }}>
          <Icon name={icons.layout_grid}/>"Desk"
        </a>
        <a href="/clearing" aria-current={if is_at("clearing") { "page" }}>
          <Icon name={icons.shield_check}/>"Clearing"
          if @me.may.has(:investigate) {
            <CountWithChecks waiting={@waiting}/>
          } else {
            <Count count={@waiting}/>
          }
        </a>
        <a href="/loans" aria-current={if is_at("loans") { "page" }}>
          <Icon name={icons.arrow_left_right}/>"Loans"
        </a>
        <a href="/workers" aria-current={if is_at("workers") { "page" }}>
          <Icon name={icons.users}/>"Workers"
        </a>
        if @me.may.has(:investigate) {
          <a href="/doors" aria-current={if is_at("doors") { "page" }}>
            <Icon name={icons.door_open}/>"Doors"<SwipeCount/>
          </a>
          <a href="/lookup" aria-current={if is_at("lookup") { "page" }}>
            <Icon name={icons.search}/>"Look up"
          </a>
          <a href="/log" aria-current={if is_at("log") { "page" }}>
            <Icon name={icons.scroll_text}/>"Log"
          </a>
        }
        if @me.may.has(:manage) {
          <a href="/people" aria-current={if is_at("people") { "page" }}>
            <Icon name={icons.key_round}/>"Accounts"
          </a>
        }
      </nav>
      <div class="row">
        <a class="me" href="/account" aria-label="Your account">
          <Avatar name={@me.name}/>
          <span class="wide-only">{@me.name}<small>{@me.role.title}</small></span>
        </a>
        <button
          class="ghost icon"
          aria-label="Sign out"
          data-tip="Sign out"
          on.click={Server.sign_out("/")}
        >
          <Icon name={icons.log_out}/>
        </button>
      </div>
    </header>
    <main class="flow">children()</main>
  </div>
}

// A clerk is refused these queries, so each is in a view that they don't draw.
view CountWithChecks(waiting: Int) {
  live to_check = Server.checks.count()

  <Count count={waiting + (@to_check else 0)}/>
}

view SwipeCount() {
  live to_review = Server.swipe_list.count()

  <Count count={@to_review else 0}/>
}

view Count(count: Int) {
  if count > 0 {
    <span class="count is-to_clear">{count.with_commas()}</span>
  }
}

fn is_at(section: Str) -> Bool { (router.segments().first() else "") == section }

// An input and its label. If what's typed is refused, Stet puts the reason after the label, inside
// the div.
pub view Field(label: Str, ...input) {<div><label>{label} <input .../></label></div>}
