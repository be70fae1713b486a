import test_tabs { css }
import server/scenarios { wait }
import ./helpers { at, center_with_three_loans, door_center, mixed_file, tab_in_new_york }
import ./main { play }
import ./screen_helpers { column, pick_file, rows }

with scenarios

test "the screen opens on the swipes to review, newest first, and can show all" with test_tabs {
  play(() => {
    center = door_center()
    tab = center.officer.open_tab("/doors")
    expect tab.is_visible("There's nothing to review.")
    pick_file(tab, mixed_file)
    expect tab.is_visible("Imported: 5 added, 1 repeated and 2 skipped.")
    expect column(tab, 2) == ["Mar 1, 2:00 PM", "Mar 1, 12:01 PM", "Mar 1, 8:59 AM"]
    expect tab.texts(css("[href='/doors'] .count")) == ["3"]
    expect center.status(1) is :ready

    watching = center.boss.open_tab("/doors")
    expect not watching.is_visible("Import a CSV file")
    watching.click("All swipes")
    expect rows(watching) == [
      "2 Mar 1, 2:00 PM Dock Lost To review",
      "1 Mar 1, 12:01 PM Dock Returned by Ann (A), and not cleared To review",
      "1 Mar 1, 12:00 PM Hall, east With Ann (A)",
      "1 Mar 1, 9:00 AM Dock With Ann (A)",
      "1 Mar 1, 8:59 AM Dock At the desk To review",
    ]
    watching.type(css("input[type=search]"), "hall")
    wait(1s)
    expect rows(watching) == ["1 Mar 1, 12:00 PM Hall, east With Ann (A)"]
  })
}

test "a file is read in the device's zone, and the screen says why one is refused" with test_tabs {
  play(() => {
    center = door_center()
    tab = tab_in_new_york("otto", "/doors")
    pick_file(tab, "badge,time,door\n3,2027-03-01 05:00,Dock\n4,2026-11-01 01:30,Dock")
    expect tab.screen().contains("Line 3: The clocks showed that time twice")
    pick_file(tab, "badge,time,door\n3,2027-03-01 05:00,Dock\n4,2026-11-01 01:30-05:00,Dock")
    expect not tab.screen().contains("Line 3")
    expect center.officer.send(Server.swipe_list.page(Query {}, :to_review)).rows.map(it => it.at)
      == [at("10:00"), at("06:30") - 24h * 120]
  })
}

test "a file has up to 1,000,000 bytes" with test_tabs {
  set_time_limit(2m)
  play(() => {
    tab = door_center().officer.open_tab("/doors")
    full = "badge,time,door\n3,2027-03-01 05:00,Dock".pad_end(1_000_000)
    pick_file(tab, full + " ")
    expect tab.screen().contains("doors.csv is too large. A file can be up to 1 MB.")
    pick_file(tab, full)
    expect tab.is_visible("Imported: 1 added, 0 repeated and 0 skipped.")
  })
}

test "a clerk has no Doors in the menu, and is refused the list and its number" with test_tabs {
  play(() => {
    clerk = door_center().clerk
    expect clerk.open_tab("/").count(css("[href='/doors']")) == 0
    expect clerk.open_tab("/doors")
      .is_visible("Only a security officer or a supervisor can see that.")
    expect clerk.send(Server.swipe_list.count()) fails e and e.kind is :forbidden
  })
}

test "a correction puts a swipe on the list, and correcting it back takes it off" with test_tabs {
  play(() => {
    center = door_center()
    center.swipe(1, "10:00")
    tab = center.boss.open_tab("/doors")
    expect tab.is_visible("There's nothing to review.")
    center.correct(center.loan(1, "A"), "C", "09:00", "12:00")
    wait(3s)
    expect rows(tab) == ["1 Mar 1, 10:00 AM Dock With Cy (C) Was: With Ann (A) To review"]
    center.correct(center.loan(1, "C"), "A", "09:00", "12:00")
    wait(3s)
    expect tab.is_visible("There's nothing to review.")
    expect tab.count(css("[href='/doors'] .count")) == 0
  })
}

test "a search finds a badge, a worker or a door, and a number has to match whole" {
  play(() => {
    center = door_center()
    center.swipe(1, "10:00", "Dock 12")
    center.swipe(2, "11:00", "Entrée")
    center.swipe(3, "12:00", "Gate 2")
    center.correct(center.loan(1, "A"), "C", "09:00", "12:00")
    searches: List<(Text, List<Int>)> = [
      ("001", [1]),
      ("2", [3, 2]),
      ("gate 2", [3]),
      ("12", [1]),
      ("ENTREE", [2]),
      ("bo", [2]),
      ("cy", [1]),
      ("ann", [1]),
      ("bo dock", []),
    ]
    for (search, badges) in searches {
      found = center.officer.send(Server.swipe_list.page(Query { search }, :every_swipe)).rows
      expect found.map(it => it.badge) == badges
    }
  })
}

test "a page outlasts a reload, and showing all swipes goes back to the first" with test_tabs {
  play(() => {
    center = center_with_three_loans()
    at_dock = List.filled_by(30, i => "3,2027-03-01 15:{10 + i},Dock")
    _ = center.import_file("badge,time,door\n{at_dock.join("\n")}\n3,2027-03-01 17:00,Hall")
    tab = center.officer.open_tab("/doors")
    expect tab.is_visible("1–25 of 30") and column(tab, 2)[0] == "Mar 1, 3:39 PM"

    last_five = [14, 13, 12, 11, 10].map(minute => "Mar 1, 3:{minute} PM")
    tab.click("Next page")
    expect column(tab, 2) == last_five
    tab.reload()
    expect column(tab, 2) == last_five

    tab.click("All swipes")
    expect tab.is_visible("1–25 of 31")
    expect rows(tab)[0] == "3 Mar 1, 5:00 PM Hall With Cy (C)"
  })
}
