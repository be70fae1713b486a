import test_tabs { css }
import server/scenarios { wait }
import ./helpers { center_with_three_loans, open_center }
import ./main { play }

with scenarios

test "the timeline goes by when things happened, and marks what came late" with test_tabs {
  play(() => {
    center = open_center()
    center.lend(1, "A", "05:00", "06:00")
    center.clear(1)
    center.hand_out(1, "B")
    wait(24h)
    center.lose(1, note: "On the bus")
    center.add_missed(1, "C", "07:00", "08:00")
    center.correct(center.loan(1, "A"), "A", "05:00", "06:30")

    tab = center.officer.open_tab("/")
    tab.click("Badge 1")
    tab.click("See its timeline")
    expect tab.texts(css(".timeline li")) == [
      "Tuesday, March 2, 2027",
      "9:00 AM Lost by Bo (B) cleo, Mar 2, 9:00 AM: “On the bus”",
      "Monday, March 1, 2027",
      "9:00 AM Handed out to Bo (B) cleo, Mar 1, 9:00 AM",
      "9:00 AM Cleared from the doors otto, Mar 1, 9:00 AM",
      "8:00 AM Returned by Cy (C) Corrected cleo, Mar 2, 9:00 AM: “On paper”",
      "7:00 AM Handed out to Cy (C) Not cleared first Corrected cleo, Mar 2, 9:00 AM: “On paper”",
      "6:30 AM Returned by Ann (A) Corrected cleo, Mar 2, 9:00 AM: “Misread”",
      "5:00 AM Handed out to Ann (A) Entered 4h later cleo, Mar 1, 9:00 AM",
    ]
  })
}

test "events in one minute keep their order, and what's withdrawn or struck out is left out" {
  play(() => {
    center = open_center()
    center.lend(1, "A", "09:00", "09:00")
    center.clear(1)
    center.lend(1, "B", "09:00", "09:00")
    center.clear(1)
    center.withdraw_clearance(1)
    center.add_missed(1, "C", "07:00", "08:00")
    center.strike_out(center.loan(1, "C"))
    center.lose(1)
    center.withdraw_loss(1)
    center.lose(1)
    center.clear(1)

    expect center.officer.send(Server.timeline.of_badge(1)).events.map(event => event.kind)
      == [:handed_out, :returned, :cleared, :handed_out, :returned, :lost, :cleared]
    expect center.clerk.send(Server.timeline.of_badge(1)) fails e and e.kind is :forbidden
    expect center.officer.send(Server.timeline.of_badge(9)) fails e and e.kind is :not_found
  })
}

test "a loss at the desk is a badge's only event, and an entry is late from 15 minutes"
    with test_tabs {
  play(() => {
    center = center_with_three_loans()
    tab = center.officer.open_tab("/badges/4")
    expect tab.is_visible("Nobody has had this badge yet.")
    center.lose(4, "17:45")
    center.take_back(3, "17:46")

    tab.reload()
    expect tab.texts(css(".event p")) == ["Lost at the desk Entered 15m later"]
    tab.click("Its log")
    expect tab.is_visible("Missing since Mar 1, 5:45 PM")
    tab.visit("/badges/3")
    expect tab.texts(css(".event p"))[0] == "Returned by Cy (C)"
  })
}
