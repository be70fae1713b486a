// The Loans screen, and its forms for corrections.
import test_tabs { BrowserTab, css }
import server/scenarios { wait }
import ./helpers { Center, center_with_three_loans, open_center }
import ./main { play }
import ./screen_helpers { badges, rows }

with scenarios

fn busy_center() -> Center {
  center = open_center()
  center.lend(1, "B", "06:00", "08:00")
  center.hand_out(2, "C", "05:00")
  center.hand_out(3, "A", "07:00")
  center.lose(3, "07:30")
  center
}

// Without the buttons or the day.
fn short_rows(tab: BrowserTab) -> List<Text> {
  rows(tab).map(row => row.replace(" Swap Correct Strike out", "").replace("Mar 1, ", ""))
}

test "loans are listed newest first, and can be searched, sorted, filtered and paged"
    with test_tabs {
  play(() => {
    tab = busy_center().officer.open_tab("/loans")
    expect short_rows(tab) == [
      "Ann A 3 7:00 AM 7:30 AM Lost",
      "Bo B 1 6:00 AM 8:00 AM Returned",
      "Cy C 2 5:00 AM Still out",
    ]
    expect tab.count(css("tbody button")) == 0
    for (query, numbers) in [
      ("search=2", "2"), ("search=bo", "1"), ("sort=badge", "1 2 3"), ("sort=-worker", "2 1 3"),
      ("sort=-ended_at", "2 1 3"), ("filter=outcome:lost", "3"), ("page=2&page_size=2", "2"),
    ] {
      tab.visit("/loans?{query}")
      expect badges(tab).join(" ") == numbers
    }
  })
}

fn swap_both(tab: BrowserTab) {
  tab.click("Swap Bo's loan of badge 1")
  tab.click("Swap Cy's loan of badge 2")
  tab.click("Swap workers")
  tab.type("Reason", "Mixed up")
  tab.click("Swap them")
}

test "a clerk makes each kind of correction" with test_tabs {
  play(() => {
    center = busy_center()
    tab = center.clerk.open_tab("/loans")
    tab.click("Strike out Ann's loan of badge 3")
    tab.type("Reason", "Never collected")
    tab.click("Strike it out")

    tab.click("Correct Bo's loan of badge 1")
    tab.type("Reason", "Wrong card")
    tab.click("Save the correction")
    expect tab.is_visible("That's what the record already says.")
    tab.type("Handed out at", "2027-03-01T06:15")
    tab.click("It hasn't come back")
    tab.click("Save the correction")
    expect short_rows(tab) == ["Bo B 1 6:15 AM Still out", "Cy C 2 5:00 AM Still out"]

    swap_both(tab)
    expect tab.has_text(css("dialog"), "Bo gave up badge 1 on Mar 1, 8:00 AM.")
    tab.click("Cancel")
    center.take_back(1)
    wait(2s)
    swap_both(tab)

    tab.click("Add a missed loan")
    tab.type(css("dialog [name=worker]"), "Ann (A)")
    tab.type("Badge number", "4")
    tab.type("Handed out at", "2027-03-01T01:00")
    tab.type("Returned at", "2027-03-01T02:00")
    tab.type("Reason", "On paper")
    tab.click("Add the loan")
    expect short_rows(tab) == [
      "Cy C 1 6:15 AM 9:00 AM Returned",
      "Bo B 2 5:00 AM Still out",
      "Ann A 4 1:00 AM 2:00 AM Returned",
    ]
  })
}

test "a form that was opened before a return can't undo it" with test_tabs {
  play(() => {
    center = busy_center()
    tab = center.clerk.open_tab("/loans")
    tab.click("Correct Cy's loan of badge 2")
    center.take_back(2)
    tab.type("Handed out at", "2027-03-01T05:15")
    tab.type("Reason", "Misread")
    tab.click("Save the correction")
    expect tab.has_text(css("dialog"), "Someone else has just changed this loan.")
    expect center.status(2) is :to_clear
  })
}

fn find_and_tick(tab: BrowserTab, name: Str) {
  tab.type("Search", name)
  wait(2s)
  tab.click(css("tbody input[type=checkbox]"))
}

test "two loans that are found by separate searches can be swapped" with test_tabs {
  play(() => {
    tab = busy_center().clerk.open_tab("/loans")
    for name in ["bo", "cy"] { find_and_tick(tab, name) }
    expect tab.is_visible("Swap workers")
    tab.click("Swap Cy's loan of badge 2")
    tab.click("Untick 1 loan")
    find_and_tick(tab, "ann")
    expect not tab.is_visible("Swap workers")
  })
}

test "a loan's box is named for the loan" with test_tabs {
  play(() => {
    tab = busy_center().clerk.open_tab("/loans?search=bo")
    expect tab.name_of(css("tbody input[type=checkbox]")).contains("Bo's loan of badge 1")
  })
}

test "the loans that are swapped are the two that were ticked, whatever the list shows meanwhile"
    with test_tabs {
  play(() => {
    center = open_center()
    center.hand_out(1, "A", "06:00")
    center.hand_out(2, "B", "07:00")
    tab = center.clerk.open_tab("/loans?page_size=1")
    box = css("tbody input[type=checkbox]")
    tab.click(box)
    match each("page", "sort", "search", "new loan") {
      "page" => tab.click("Next page")
      "sort" => tab.click("Badge")
      "search" => tab.type("Search", "ann")
      else => {
        center.hand_out(3, "C")
        wait(2s)
        tab.click("Page 3")
      }
    }

    wait(2s)
    expect not tab.is_checked(box) and not tab.is_visible("Swap workers")
    tab.click(box)
    tab.click("Swap workers")
    tab.type("Reason", "Mixed up")
    tab.click("Swap them")
    expect center.card(1).last_holder?.name == "Bo" and center.card(2).last_holder?.name == "Ann"
    expect not tab.is_checked(box)
  })
}

test "loans sort by outcome, and two of one worker's can't be swapped" with test_tabs {
  play(() => {
    center = center_with_three_loans()
    center.lend(4, "A", "16:00", "17:00")
    tab = center.clerk.open_tab("/loans")
    tab.click("Outcome")
    expect badges(tab) == ["3", "1", "4", "2"]

    for number in [1, 4] { tab.click("Swap Ann's loan of badge {number}") }
    tab.click("Swap workers")
    tab.type("Reason", "Mixed up")
    tab.click("Swap them")
    expect tab.texts(css("dialog .form-error")) == ["Both loans are to the same worker."]
    expect center.status(1) is :ready
  })
}
