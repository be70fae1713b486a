// One badge's history, newest first.
import icons { Icon }
import locale
import ../../share/entries { Kind }
import ../../src/timeline { Event }
import ./badge_card
import ./layout { Shell }
import ./times

// A shorter delay than this is just a queue at the desk.
const counts_as_late = 15m

view TimelineScreen(number: Int) at "/badges/{number}" in Shell {
  live history = await Server.timeline.of_badge(number)
  live events = @history.events.reversed()

  <title>"Badge {number}"</title>
  <header>
    <hgroup><h1>"Badge {number}"</h1><p>{badge_card.describe(@history.card)}</p></hgroup>
    <a class="button" href="/lookup?badge={number}"><Icon name={icons.search}/>"Look up a time"</a>
    <a class="button" href="/log?badge={number}"><Icon name={icons.scroll_text}/>"Its log"</a>
  </header>
  if @events.is_empty() { <p class="empty">"Nobody has had this badge yet."</p> }
  <ol class="timeline">
    for i, event in @events key i {
      day = locale.moment_date(event.at, :full)
      if i == 0 or locale.moment_date(@events[i - 1].at, :full) != day {
        <li class="day"><h2>{day}</h2></li>
      }
      <EventRow event={event}/>
    }
  </ol>
}

view EventRow(event: Event) {
  delay = event.entered_at.round_down(1m) - event.at

  <li class="event {class_for(event.kind)}">
    <time>{locale.moment_time(event.at)}</time>
    <span class="marker"><KindIcon kind={event.kind}/></span>
    <div>
      <p class="row">
        <strong>{headline(event)}</strong>
        if event.is_lapse { <span class="badge danger">"Not cleared first"</span> }
        if event.is_corrected {
          <span class="badge warning">"Corrected"</span>
        } else if delay >= counts_as_late {
          <span class="badge">"Entered {locale.duration(delay)} later"</span>
        }
      </p>
      <small class="muted">
        "{event.by}, {times.short(event.entered_at)}"
        if not event.note.is_empty() { ": “{event.note}”" }
      </small>
    </div>
  </li>
}

fn headline(event: Event) -> Text {
  match (event.kind, event.worker) {
    (:handed_out, some(worker)) => "Handed out to {worker.label()}"
    (kind, some(worker)) => "{kind.title} by {worker.label()}"
    (:lost, none) => "Lost at the desk"
    (kind, none) => kind.title
  }
}

view KindIcon(kind: Kind) {
  match kind {
    :handed_out => <Icon name={icons.arrow_up_right}/>
    :returned => <Icon name={icons.arrow_down_left}/>
    :lost => <Icon name={icons.triangle_alert}/>
    else => <Icon name={icons.shield_check}/>
  }
}

table class_for(kind: Kind) -> Literal {
  :handed_out => "is-out"
  :returned   => "is-to_clear"
  :lost       => "is-lost"
  else        => "is-ready"
}
