import test_tabs { BrowserTab, css }
import server/scenarios { wait }
import ./helpers { at, center_with_three_loans, tab_in_new_york }
import ./main { play }
import ./reviews

with scenarios

// Opens the badge's dialog, reads its line if it has one, and closes it.
fn line_of(tab: BrowserTab, number: Int) -> List<Text> {
  tab.click("Badge {number}")
  lines = tab.texts(css("dialog .last-door"))
  tab.press("escape")
  lines
}

test "the line has the latest swipe by time, and then by door, in the device's zone"
    with test_tabs {
  play(() => {
    center = center_with_three_loans()
    tab = center.officer.open_tab("/")
    _ = center.import_file("badge,time,door\n3,2027-03-01 17:30,Hall\n3,2027-03-01 16:10,Dock")
    expect line_of(tab, 3) == ["Last door: Hall, Mar 1, 5:30 PM"]
    center.swipe(3, "17:00", "Gate")
    center.swipe(2, "17:50", "Attic")
    center.swipe(4, "17:50", "Attic")
    expect line_of(tab, 3) == ["Last door: Hall, Mar 1, 5:30 PM"]
    center.swipe(3, "17:30", "cage")
    expect line_of(tab, 3) == ["Last door: cage, Mar 1, 5:30 PM"]
    expect line_of(tab_in_new_york("admin", "/"), 3) == ["Last door: cage, Mar 1, 12:30 PM"]
    center.swipe(3, "17:30", "Área 2")
    expect line_of(tab, 3) == ["Last door: Área 2, Mar 1, 5:30 PM"]
  })
}

test "for a badge that's out, only the swipes since its loan began count" with test_tabs {
  play(() => {
    center = center_with_three_loans()
    tab = center.officer.open_tab("/")
    center.swipe(1, "11:00")
    expect center.status(1) is :ready and line_of(tab, 1) == []
    center.hand_out(1, "A", "17:00")
    wait(3s)
    expect line_of(tab, 1) == ["No door on record"]
    center.swipe(1, "17:00", "Gate")
    expect line_of(tab, 1) == ["Last door: Gate, Mar 1, 5:00 PM"]
    center.correct(center.loan(1, "A"), "A", "17:01", none)
    expect line_of(tab, 1) == ["No door on record"]
  })
}

test "for a lost badge they all count, and the line says if that was after the loss"
    with test_tabs {
  play(() => {
    center = center_with_three_loans()
    tab = center.officer.open_tab("/")
    expect line_of(tab, 2) == ["No door on record"]
    center.swipe(2, "09:00", "Yard")
    expect line_of(tab, 2) == ["Last door: Yard, Mar 1, 9:00 AM"]
    center.swipe(2, "13:59")
    expect line_of(tab, 2) == ["Last door: Dock, Mar 1, 1:59 PM"]
    center.swipe(2, "14:00", "Hall")
    expect line_of(tab, 2) == ["Last door: Hall, Mar 1, 2:00 PM (after it was lost)"]
    center.officer.send(Server.reviews.accept(2, [((2, at("14:00"), "hall"), :lost)], "Seen"))
    expect line_of(tab, 2) == ["Last door: Hall, Mar 1, 2:00 PM (after it was lost)"]
    center.correct(center.loan(2, "B"), "B", "10:00", "14:30")
    expect line_of(tab, 2) == ["Last door: Hall, Mar 1, 2:00 PM"]
  })
}

test "a new swipe shows in an open dialog, and doesn't get its next press refused" with test_tabs {
  play(() => {
    center = center_with_three_loans()
    tab = center.boss.open_tab("/")
    tab.click("Badge 3")
    center.swipe(3, "17:45")
    has_heard = each(false, true)
    if has_heard {
      wait(3s)
      expect tab.is_visible("Last door: Dock, Mar 1, 5:45 PM")
    }

    tab.click("Take back badge 3")
    expect center.status(3) is :to_clear and tab.count(css("dialog")) == 0
    expect line_of(tab, 3) == []
  })
}

test "a clerk, who may not see swipes, gets no line and can use the dialog" with test_tabs {
  play(() => {
    center = center_with_three_loans()
    for number in [2, 3] { center.swipe(number, "17:45") }
    expect center.clerk.send(Server.last_door.of_badge(3)) fails e and e.kind is :forbidden
    tab = center.clerk.open_tab("/")
    expect line_of(tab, 2) == [] and line_of(tab, 3) == []
    tab.click("Badge 3")
    tab.click("Take back badge 3")
    expect center.status(3) is :to_clear
  })
}
