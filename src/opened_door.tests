// When an import sends a badge back, and when its card says "Opened a door".
import test_tabs { css }
import server/scenarios { wait }
import ./helpers { at, center_with_three_loans, door_center }
import ./main { play }
import ./screen_helpers { rows }

with scenarios

test "a ready badge that opened a door since it was cleared has to be cleared again"
    with test_tabs {
  play(() => {
    center = door_center()
    card = center.card(1)
    center.swipe(1, "14:59")
    expect center.card(1) == card and card.status is :ready

    desk = center.clerk.open_tab("/")
    desk.click("Badge 1")
    desk.type("Worker", "C")
    desk.press("enter")
    file = "badge,time,door\n1,2027-03-01 15:00,Dock\n3,2027-03-01 11:00,Dock"
    _ = center.import_file(file)
    wait(3s)
    desk.click("Hand out badge 1")
    expect desk.screen().contains("Badge 1 opened a door, and is waiting to be cleared.")
    expect center.hand_out(3, "C") fails e and e.kind is :invalid
    desk.click("Close")
    expect desk.texts(css(".badge-card.is-to_clear")) == ["1 Opened a door", "3 Opened a door"]
    desk.visit("/clearing")
    expect desk.texts(css(".waiting li"))[1..] == ["1 Opened a door", "3 Opened a door"]

    expect rows(center.officer.open_tab("/log?filter=kind:opened_door")) == [
      "Opened a door 3 Swiped Mar 1, 11:00 AM, so it has to be cleared otto Mar 1, 6:00 PM",
      "Opened a door 1 Swiped Mar 1, 3:00 PM, so it has to be cleared otto Mar 1, 6:00 PM",
    ]
    expect center.whereabouts(1, at("16:00")) == :nobody

    for number in [1, 3] { center.clear(number) }
    _ = center.import_file(file)
    expect center.status(1) is :ready and center.status(3) is :ready
  })
}

test "a swipe leaves a badge that's out, or already waiting, just as it was" {
  play(() => {
    center = door_center()
    center.hand_out(3, "C", "16:00")
    center.lend(4, "A", "16:00", "17:00")
    for number in 2..=4 {
      card = center.card(number)
      center.swipe(number, "18:00")
      expect center.card(number) == card
    }

    center.strike_out(center.loan(3, "C"))
    expect center.status(3) is :to_clear
  })
}

test "a lost badge that opened a door since it was cleared has to be cleared again" with test_tabs {
  play(() => {
    center = door_center()
    center.clear(2)
    wait(1h)
    center.swipe(2, "17:59")
    tab = center.officer.open_tab("/clearing")
    expect tab.is_visible("Nothing is waiting.")

    center.swipe(2, "18:00")
    wait(3s)
    expect tab.texts(css(".waiting li"))
      == ["2 Lost by Bo (B) Mar 1, 2:00 PM · 5 hours ago Opened a door Confirm cleared"]
    expect tab.texts(css(`nav [href="/clearing"] .count`)) == ["1"]
    expect center.clerk.open_tab("/").texts(css(".badge-card.is-lost"))
      == ["2 Lost by Bo Mar 1, 2:00 PM"]

    tab.click("Confirm cleared: badge 2")
    center.swipe(2, "18:00")
    card = center.card(2)
    expect (card.status, card.since) == (:lost, at("14:00"))
    expect not card.needs_clearing and not card.opened_door
    expect rows(center.officer.open_tab("/log?filter=kind:opened_door"))
      == ["Opened a door 2 Swiped Mar 1, 6:00 PM, so it has to be cleared otto Mar 1, 7:00 PM"]
  })
}

test "a lost badge that's already waiting is listed as before, and nothing is logged"
    with test_tabs {
  play(() => {
    center = door_center()
    center.swipe(2, "16:00")
    expect center.officer.open_tab("/clearing").texts(css(".waiting li"))
      == ["2 Lost by Bo (B) Mar 1, 2:00 PM · 4 hours ago Confirm cleared"]
    expect center.log_count(:opened_door) == 0
  })
}

test "a lost badge only says that it opened a door if it was sent back after the report" {
  play(() => {
    center = door_center()
    center.swipe(1, "16:00")
    center.lose(1, "13:00")
    expect not center.card(1).opened_door
    center.clear(1)
    center.swipe(1, "18:00")
    expect center.card(1).opened_door
    center.clear(1)
    center.withdraw_clearance(1)
    expect center.card(1).opened_door
    center.withdraw_loss(1)
    expect center.card(1).opened_door and center.status(1) is :to_clear
    center.lose(1)
    expect not center.card(1).opened_door
  })
}

test "a badge says that it opened a door until it's cleared, or has a newer return" {
  play(() => {
    center = door_center()
    center.swipe(1, "15:30")
    center.correct(center.loan(1, "A"), "A", "08:00", "12:00")
    expect center.card(1).opened_door
    center.clear(1)
    expect not center.card(1).opened_door
    center.withdraw_clearance(1)
    expect center.card(1).opened_door
    center.add_missed(1, "C", "15:10", "16:00")
    expect not center.card(1).opened_door and center.card(1).since == at("16:00")
  })
}

test "within a minute, a card shows whichever of a return and a swipe was saved last"
    with test_tabs {
  play(() => {
    center = door_center()
    center.hand_out(3, "C", "16:00")
    center.clear(2)
    center.swipe(2, "18:00")
    center.withdraw_loss(2)
    center.take_back(2)

    center.take_back(3)
    center.clear(3)
    center.swipe(3, "18:00")

    tab = center.clerk.open_tab("/")
    expect tab.texts(css(".badge-card.is-to_clear"))
      == ["2 From Bo Mar 1, 6:00 PM", "3 Opened a door"]
    tab.visit("/clearing")
    expect tab.texts(css(".waiting li"))
      == ["3 Opened a door", "2 Returned by Bo (B) Mar 1, 6:00 PM · now"]
  })
}

test "a change to a loan that ends in that minute is only a newer return if it gave that end" {
  play(() => {
    center = door_center()
    center.lend(3, "C", "16:00", "18:00")
    for number in [2, 3] {
      center.clear(number)
      center.swipe(number, "18:00")
    }

    center.correct(center.loan(3, "C"), "A", "17:00", "18:00")
    expect center.card(3).opened_door
    center.add_missed(3, "C", "18:00", "18:00")
    expect not center.card(3).opened_door
    center.strike_out(center.loan(3, "C"))
    expect center.card(3).opened_door

    // Ann's return comes back as it stood, but Bo's gets the loss's new time.
    center.lose_instead_of_return(3, "17:30")
    center.correct(center.loan(3, "A"), "A", "17:00", "18:00")
    center.correct(center.loan(2, "B"), "B", "10:00", "18:00")
    for number in [2, 3] { center.withdraw_loss(number, was_returned: true) }
    expect center.card(3).opened_door and not center.card(2).opened_door
  })
}

// README.md has this among its known limits.
test "moving a loss away and back is a newer end for its clearance, but not for its card"
    with test_tabs {
  play(() => {
    center = center_with_three_loans()
    center.lose(3)
    center.clear(3)
    center.swipe(3, "18:00")
    is_moved = each(true, false)
    if is_moved {
      for clock in ["17:30", "18:00"] { center.correct(center.loan(3, "C"), "C", "16:00", clock) }
    }

    center.withdraw_loss(3, was_returned: true)
    tab = center.officer.open_tab("/")
    expect tab.texts(css(".badge-card.is-to_clear")) == ["3 Opened a door"]
    tab.visit("/clearing")
    expect tab.is_visible("Cleared earlier, and waiting again") == not is_moved
    expect tab.texts(css(".cleared li"))[1..].join(" | ")
      == if is_moved { "" } else { "3 Waiting to be cleared Cleared Mar 1, 6:00 PM Withdraw" }
  })
}
