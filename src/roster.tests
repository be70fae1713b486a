import test_tabs { BrowserTab, css }
import server/scenarios { wait }
import ./helpers { at, center_with_three_loans, open_center }
import ./main { play }
import ./people { invited }
import ./screen_helpers { column, kinds, rows }

fn rename_by_form(tab: BrowserTab, from: Str, to: Str) {
  tab.click("Rename {from}")
  tab.type("New name", to)
  tab.click("Save")
}

test "a clerk adds workers, renames one and marks one as having left" with scenarios, test_tabs {
  play(() => {
    tab = invited("cleo").0.open_tab("/workers")
    expect tab.is_visible("No workers have been added yet.")
    for (name, staff_number) in [("Bo", "w1"), (" Ann ", " W2 "), ("Cy", "W1")] {
      tab.type("Full name", name)
      tab.type("Their staff number", staff_number)
      tab.click("Add worker")
    }

    expect tab.is_visible("Bo already has that staff number.")
    expect column(tab, 2) == ["W2", "W1"]
    rename_by_form(tab, "Ann", "Zoe")
    tab.click("Mark as left: Bo")
    expect column(tab, 1) == ["Bo Left", "Zoe"]
  })
}

test "no correction, swap or withdrawn loss gives a badge to someone who has left" with scenarios {
  play(() => {
    center = open_center()
    center.lend(1, "A", "02:00", "03:00")
    is_lost = each(true, false)
    if is_lost { center.lose_instead_of_return(1, "03:00") }

    center.hand_out(2, "B", "06:00")
    center.clerk.send(Server.roster.set_left("A", true))

    (over, open, refusal) =
      (center.loan(1, "A"), center.loan(2, "B"), "Ann is marked as having left.")
    expect center.correct(open, "A", "06:00", none) fails e and e.message == refusal
    expect center.swap(over, open) fails e and e.message == refusal
    expect center.swap(open, over) fails e and e.message == refusal
    if is_lost {
      expect center.withdraw_loss(1) fails e and e.message == refusal
      center.withdraw_loss(1, was_returned: true)
    } else {
      expect center.correct(over, "A", "02:00", none) fails e and e.message == refusal
    }

    // Her past can still be put right.
    center.add_missed(3, "A", "04:00", "05:00")
    center.correct(open, "A", "06:00", "07:00")
  })
}

test "a rename is logged once, in its place, and is found by either name"
    with scenarios, test_tabs {
  play(() => {
    center = open_center()
    center.hand_out(1, "B")
    workers = center.clerk.open_tab("/workers")
    wait(5m)
    rename_by_form(workers, "Bo", "Robert")
    for same in ["Robert", " Robert "] { rename_by_form(workers, "Robert", same) }
    center.take_back(1)
    expect center.loan(1, "B").value.worker.name == "Robert"

    tab = center.officer.open_tab("/log")
    expect kinds(tab)[..3] == ["Returned", "Worker renamed", "Handed out"]
    for query in ["search=bo", "search=robert&filter=kind:renamed", "filter=kind:renamed"] {
      tab.visit("/log?{query}")
      expect rows(tab) == ["Worker renamed Bo (B) was renamed Robert cleo Mar 1, 9:05 AM"]
    }
  })
}

test "each rename keeps its own two names, whatever is in them" with scenarios, test_tabs {
  play(() => {
    center = open_center()
    tab = center.clerk.open_tab("/workers")
    rename_by_form(tab, "Bo", "Temp 12")
    rename_by_form(tab, "Temp 12", "Zoë O'Neil")
    for (search, found) in [
      ("Bo", 1), ("Temp 12", 2), ("Zoë O'Neil", 1), ("zoe", 1), ("Ann", 0), ("3", 0),
    ] {
      expect center.log_count(:renamed, search: search) == found
    }
  })
}

// Leaves badge 4's dialog open.
fn offered_badge_4(tab: BrowserTab) -> List<Text> {
  tab.click("Desk")
  tab.click("Badge 4")
  tab.press_in("Worker", "down")
  tab.texts(css("[role=option]"))
}

test "someone who has left isn't offered a badge until they're rehired" with scenarios, test_tabs {
  play(() => {
    center = center_with_three_loans()
    tab = center.clerk.open_tab("/workers")
    tab.click("Mark as left: Ann")
    expect offered_badge_4(tab) == ["Bo (B)"]

    tab.visit("/workers")
    tab.click("Rehire: Ann")
    expect offered_badge_4(tab) == ["Ann (A)", "Bo (B)"]
    tab.type("Worker", "ann")
    tab.press("enter")
    tab.click("Hand out badge 4")
    expect center.status(4) is :out and center.card(4).last_holder?.name == "Ann"
  })
}
