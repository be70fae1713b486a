// A badge, drawn as the card that it is.
import ../../src/cards { Card }
import ./times

pub view BadgeCard(card: Card, on.open) {
  <button
    class="plain badge-card is-{card.status.name}"
    aria-label="Badge {card.number}"
    data-tip={describe(card)}
    on.click={on.open()}
  >
    <strong>"{card.number}"</strong>
    <span>{caption(card)}</span>
    if card.status is :lost or not card.opened_door {
      <small>{card.since.map(at => times.short(at)) else "Never used"}</small>
    }
  </button>
}

// A row of a list. It begins with the badge's number, which may be a link to its timeline.
pub view BadgeRow(card: Card, is_linked: Bool, children: view()) {
  <li>
    if is_linked {
      <a class="tag is-{card.status.name}" href="/badges/{card.number}" data-tip="See its timeline">
        "{card.number}"
      </a>
    } else {
      <span class="tag is-{card.status.name}">"{card.number}"</span>
    }
    children()
  </li>
}

fn caption(card: Card) -> Text {
  name = card.last_holder?.name else "the desk"
  match card.status {
    :ready => if card.since is none { "New" } else { "Cleared" }
    :out => name
    :to_clear => if card.opened_door { "Opened a door" } else { "From {name}" }
    :lost => if card.lost_by is some(worker) { "Lost by {worker.name}" } else { "Lost at the desk" }
  }
}

pub fn describe(card: Card) -> Text {
  name = card.last_holder?.name else "nobody"
  match (card.status, card.since.map(at => times.short(at))) {
    (:ready, none) => "New, and ready to hand out."
    (:ready, some(when)) => "Cleared {when}, and ready to hand out."
    (:out, some(when)) => "With {name} since {when}."
    (:to_clear, _) if card.opened_door => "Opened a door, and waiting to be cleared."
    (:to_clear, some(when)) => "Returned by {name} {when}, and waiting to be cleared."
    (:lost, some(when)) => "Lost {when}. It won't be offered again."
    (status, none) => "{status.title}."
  }
}
