import test_tabs { css }
import server/scenarios
import ./helpers { at, open_center }
import ./main { play }
import ./people { invited }
import ./losses

test "a clerk adds workers, renames one and marks one as having left" with scenarios, test_tabs {
  play(() => {
    tab = invited("cleo").0.open_tab("/workers")
    expect tab.is_visible("No workers have been added yet.")
    for (name, staff_number) in [("Bo", "w1"), (" Ann ", " W2 "), ("Cy", "W1")] {
      tab.type("Full name", name)
      tab.type("Their staff number", staff_number)
      tab.click("Add worker")
    }

    expect tab.is_visible("Bo already has that staff number.")
    expect tab.texts(css("tbody tr > :nth-child(2)")) == ["W2", "W1"]
    tab.click("Rename Ann")
    tab.type("New name", "Zoe")
    tab.click("Save")
    tab.click("Mark as left: Bo")
    expect tab.texts(css("tbody tr > :first-child")) == ["Bo Left", "Zoe"]
  })
}

test "no correction, swap or withdrawn loss gives a badge to someone who has left" with scenarios {
  play(() => {
    center = open_center()
    center.lend(1, "A", "02:00", "03:00")
    is_lost = each(true, false)
    if is_lost {
      center.clerk.send(Server.losses.report(center.seen(1), at("03:00"), "", never_returned: true))
    }

    center.hand_out(2, "B", "06:00")
    center.clerk.send(Server.roster.set_left("A", true))

    (over, open, refusal) =
      (center.loan(1, "A"), center.loan(2, "B"), "Ann is marked as having left.")
    expect center.correct(open, "A", "06:00", none) fails e and e.message == refusal
    expect center.swap(over, open) fails e and e.message == refusal
    expect center.swap(open, over) fails e and e.message == refusal
    if is_lost {
      expect center.withdraw_loss(1) fails e and e.message == refusal
      center.withdraw_loss(1, was_returned: true)
    } else {
      expect center.correct(over, "A", "02:00", none) fails e and e.message == refusal
    }

    // Her past can still be put right.
    center.add_missed(3, "A", "04:00", "05:00")
    center.correct(open, "A", "06:00", "07:00")
  })
}
