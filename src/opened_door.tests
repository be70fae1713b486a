// When a badge's card says "Opened a door".
import test_tabs { css }
import server/scenarios
import ./helpers { center_with_three_loans }
import ./main { play }

with scenarios

// README.md has this among its known limits.
test "moving a loss away and back is a newer end for its clearance, but not for its card"
    with test_tabs {
  play(() => {
    center = center_with_three_loans()
    center.lose(3)
    center.clear(3)
    center.swipe(3, "18:00")
    is_moved = each(true, false)
    if is_moved {
      for clock in ["17:30", "18:00"] { center.correct(center.loan(3, "C"), "C", "16:00", clock) }
    }

    center.withdraw_loss(3, was_returned: true)
    tab = center.officer.open_tab("/")
    expect tab.texts(css(".badge-card.is-to_clear")) == ["3 Opened a door"]
    tab.visit("/clearing")
    expect tab.is_visible("Cleared earlier, and waiting again") == not is_moved
    expect tab.texts(css(".cleared li"))[1..].join(" | ")
      == if is_moved { "" } else { "3 Waiting to be cleared Cleared Mar 1, 6:00 PM Withdraw" }
  })
}
