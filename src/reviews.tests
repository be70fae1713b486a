import calls { Edit }
import tasks
import test_tabs { css }
import extra/data_table { Query }
import server/scenarios { kill, start, wait }
import ./helpers { Center, at, door_center, mixed_file }
import ./main { play }
import ./people { invited }
import ./roster
import ./screen_helpers { rows }
import ./swipe_list

with scenarios

// Each has its time, its finding, and what that was.
fn listed(center: Center) -> List<(Moment, Finding, Finding?)> {
  center.officer.send(Server.swipe_list.page(Query {}, :to_review)).rows
    .map(row => (row.at, row.finding.found, row.was?.found))
}

test "a review is logged, and lasts until the kind or the worker changes" with test_tabs {
  play(() => {
    center = door_center()
    center.swipe(3, "11:00")
    center.add_missed(3, "C", "10:30", none)
    expect listed(center) == [(at("11:00"), :held("C"), :at_desk)]

    (card, loan) = (center.card(3), center.loan(3, "C"))
    tab = center.officer.open_tab("/doors")
    expect tab.texts(css("[href='/clearing'] .count")) == ["2"]
    tab.click("Review badge 3 at Dock, Mar 1, 11:00 AM")
    tab.type("Note", "Cy confirms it")
    tab.click("Review 1 swipe")
    expect tab.is_visible("There's nothing to review.")
    expect center.card(3) == card and center.loan(3, "C").value == loan.value
    tab.visit("/log?search=confirms")
    expect rows(tab)
      == ["Swipes reviewed 3 1 swipe, Mar 1, 11:00 AM “Cy confirms it” otto Mar 1, 6:00 PM"]

    _ = center.clerk.send(Server.roster.rename("C", Edit.of("Cy", "Cyril")))
    center.correct(center.loan(3, "C"), "C", "11:00", none)
    expect listed(center).is_empty()
    center.correct(center.loan(3, "C"), "C", "11:01", none)
    expect listed(center) == [(at("11:00"), :at_desk, :held("C"))]
  })
}

test "a reviewed swipe of a lost badge comes back when the loss is withdrawn" {
  play(() => {
    center = door_center()
    center.swipe(2, "16:00")
    center.review(2, "16:00", :lost)
    expect listed(center).is_empty()
    center.withdraw_loss(2)
    expect listed(center) == [(at("16:00"), :held("B"), :lost)]
  })
}

test "a review clears no badge, and a clearance reviews no swipe" {
  play(() => {
    center = door_center()
    for (number, clock) in [(1, "14:59"), (1, "15:00"), (3, "11:00")] {
      center.swipe(number, clock)
    }

    center.review(3, "11:00", :at_desk)
    expect center.status(3) is :to_clear
    for number in [1, 3] { center.clear(number) }
    expect listed(center) == [(at("15:00"), :at_desk, none), (at("14:59"), :uncleared("A"), none)]
  })
}

test "a form that's outdated shows its own swipes as they are, and reviews no others"
    with test_tabs {
  play(() => {
    center = door_center()
    for clock in ["10:00", "12:30", "13:30"] { center.swipe(1, clock) }
    tab = center.officer.open_tab("/doors")
    tab.click(css("tbody tr:first-child button", text: "All of badge 1"))
    tab.type("Note", " ")
    tab.click("Review 2 swipes")
    expect tab.is_visible("Write a note, in up to 500 characters.")

    tab.type("Note", "Asked Ann")
    center.correct(center.loan(1, "A"), "A", "09:00", "13:00")
    wait(each(0s, 3s))
    tab.click("Review 2 swipes")
    expect tab.screen().contains("A finding has just changed") and listed(center).size == 2

    Center { ..center, officer: invited("olga", :officer).0 }.swipe(1, "14:00")
    wait(3s)
    expect rows(tab, within: "dialog") == [
      "Mar 1, 1:30 PM Dock Returned by Ann (A), and not cleared",
      "Mar 1, 12:30 PM Dock With Ann (A) Was: Returned by Ann (A), and not cleared",
    ]
    tab.click("Review 2 swipes")
    expect listed(center) == [(at("14:00"), :uncleared("A"), none)]
  })
}

test "a form leaves out the swipes that someone else has reviewed" with test_tabs {
  play(() => {
    center = door_center()
    for clock in ["15:00", "16:00"] { center.swipe(2, clock) }
    tab = center.officer.open_tab("/doors")
    tab.click(css("tbody tr:first-child button", text: "All of badge 2"))
    tab.type("Note", "Called the police")
    for (clock, button) in [("15:00", "Review 2 swipes"), ("16:00", "Review 1 swipe")] {
      center.review(2, clock, :lost)
      wait(3s)
      tab.click(button)
      expect tab.screen().contains("Someone else has just reviewed one of these.")
    }

    expect tab.count(css("dialog .badge")) == 2 and tab.count(css("dialog form")) == 0
  })
}

test "only an officer reviews, and only one badge's swipes that are listed" {
  play(() => {
    center = door_center()
    _ = center.import_file(mixed_file)
    lost: (SwipeKey, Finding) = ((2, at("14:00"), "dock"), :lost)
    for other in [center.clerk, center.boss] {
      expect other.send(Server.reviews.accept(2, [lost], "Seen")) fails e and e.kind is :forbidden
    }

    for (number, copies) in [(1, 1), (2, 0), (2, 2)] {
      call = Server.reviews.accept(number, List.filled(copies, lost), "Seen")
      expect center.officer.send(call) fails e and e.kind is :invalid
    }

    expect center.review(1, "09:00", :held("A")) fails e and e.kind is :invalid
    expect listed(center).size == 3
  })
}

test "of two officers who review a swipe together, one is logged, and that outlasts a restart" {
  play(() => {
    center = door_center()
    officers = [copy center.officer, invited("olga", :officer).0]
    _ = center.import_file(mixed_file)
    call = Server.reviews.accept(2, [((2, at("14:00"), "dock"), :lost)], "Seen")
    simulate(only: [], () => {
      replies = tasks.map_index(2, i => officers[i].post_call(call))
      expect replies.count(reply => reply.status() == 200) == 1
      expect replies.count(reply => reply.contains("has just reviewed")) == 1
    })

    kill()
    start([])
    expect listed(center).map(row => row.0) == [at("12:01"), at("08:59")]
    expect center.officer.send(Server.swipe_list.page(Query {}, :every_swipe)).total == 5
    expect center.log_count(:reviewed) == 1
  })
}
