import tasks
import test_tabs { css }
import server/scenarios { wait }
import ./helpers { Center, at, door_center, open_center }
import ./main { play }
import ./people { invited }

with scenarios

test "an officer works through the queue, oldest first, and withdraws a slip" with test_tabs {
  play(() => {
    center = open_center()
    center.lend(1, "A", "06:00", "08:00")
    center.lend(2, "B", "06:00", "07:00")
    center.hand_out(3, "C")
    expect center.clerk.open_tab("/clearing").count(css("main button")) == 0

    tab = center.officer.open_tab("/clearing")
    expect tab.texts(css(".waiting .tag")) == ["2", "1"] and tab.texts(css("nav .count")) == ["2"]
    tab.click("Confirm cleared: badge 1")
    expect tab.texts(css(".cleared li")) == ["1 Ready Cleared Mar 1, 9:00 AM Withdraw"]
    expect center.status(1) is :ready and center.status(2) is :to_clear

    tab.click("Withdraw the clearance of badge 1")
    tab.type("Reason", "Wrong row")
    tab.click("Withdraw the clearance")
    expect tab.texts(css(".waiting .tag")) == ["2", "1"] and center.status(1) is :to_clear
  })
}

test "each return needs its own clearance, even within one minute" {
  play(() => {
    center = open_center()
    for worker in ["A", "B", "A"] {
      center.lend(1, worker, "09:00", "09:00")
      expect center.status(1) is :to_clear and center.card(1).last_holder?.staff_number == worker
      center.clear(1)
    }
  })
}

test "a hand-out can't be backdated to before the clearance" {
  play(() => {
    center = open_center()
    center.lend(1, "A", "06:00", "08:00")
    center.clear(1)
    wait(1h)
    expect center.hand_out(1, "B", "08:59") fails e and e.message.contains("wasn't cleared until")
    center.hand_out(1, "B", "09:00")
  })
}

test "a screen that shows an earlier return can't clear a later one" {
  play(() => {
    center = open_center()
    center.lend(1, "A", "09:00", "09:00")
    outdated = center.seen(1)
    center.clear(1)
    center.lend(1, "A", "09:00", "09:00")
    expect center.officer.send(Server.security.confirm_cleared(outdated)) fails e
      and e.code == "changed_elsewhere"
  })
}

test "only an officer clears, and not while the badge is out" {
  play(() => {
    center = open_center()
    other = each(copy center.clerk, copy center.boss)
    center.lend(1, "A", "06:00", "08:00")
    expect other.send(Server.security.confirm_cleared(center.seen(1))) fails e
      and e.message == "Only a security officer can do that."
    center.clear(1)
    expect other.send(Server.security.withdraw_clearance(center.seen(1), "No")) fails e
      and e.kind is :forbidden

    center.hand_out(1, "B")
    expect center.clear(1) fails e and e.message == "There's nothing to clear. Badge 1 is with Bo."
    expect center.withdraw_clearance(1) fails e
      and e.message.starts_with("There's no clearance to withdraw.")
  })
}

fn expect_uncleared_at_four(center: Center) {
  expect center.officer.open_tab("/lookup?badge=1&at=2027-03-01T16:00:00Z")
    .screen()
    .contains("Nobody, but it hadn't been cleared")
}

test "a badge that opened a door has its clearances withdrawn in turn, and still says so"
    with test_tabs {
  play(() => {
    center = door_center()
    center.swipe(1, "16:00")
    center.clear(1)
    tab = center.officer.open_tab("/clearing")
    for time in ["6:00 PM", "3:00 PM"] {
      tab.click("Withdraw the clearance of badge 1")
      expect tab.has_text(css("dialog"), "Mar 1, {time}")
      tab.type("Reason", "Wrong row")
      tab.click("Withdraw the clearance")
      expect tab.texts(css(".waiting li"))[1..] == ["1 Opened a door Confirm cleared"]
    }

    expect not tab.is_visible("Withdraw the clearance of badge 1")
    expect center.log_count(:clearance_withdrawn) == 2

    expect_uncleared_at_four(center)
    expect center.officer.open_tab("/doors")
      .screen()
      .contains("Returned by Ann (A), and not cleared")
  })
}

test "an officer withdraws the clearance of a badge that's lost, and it stays lost" with test_tabs {
  play(() => {
    center = door_center()
    center.lose(1, "17:00")
    for other in [center.clerk, center.boss] {
      expect not other.open_tab("/clearing").is_visible("Withdraw the clearance of badge 1")
      expect other.send(Server.security.withdraw_clearance(center.seen(1), "No")) fails e
        and e.kind is :forbidden
    }

    center.withdraw_clearance(1)
    card = center.card(1)
    expect (card.status, card.since) == (:lost, at("17:00")) and card.needs_clearing
    expect_uncleared_at_four(center)
  })
}

fn expect_none_to_withdraw(center: Center) {
  expect not center.officer.open_tab("/clearing").is_visible("Withdraw the clearance of badge 1")
  expect center.withdraw_clearance(1) fails e
    and e.message.starts_with("There's no clearance to withdraw.")
}

test "a clearance can't be withdrawn if a loan is still out, or ended after it" with test_tabs {
  play(() => {
    center = door_center()
    center.hand_out(1, "A", "17:00")
    expect_none_to_withdraw(center)
    center.take_back(1, "17:30")
    expect_none_to_withdraw(center)
    center.clear(1)
    center.withdraw_clearance(1)
    expect_none_to_withdraw(center)
  })
}

test "within a minute, a clearance can be withdrawn if every return was saved before it"
    with test_tabs {
  play(() => {
    center = open_center()
    center.lend(1, "A", "09:00", "09:00")
    center.clear(1)
    center.add_missed(1, "B", "08:00", "09:00")
    expect_none_to_withdraw(center)
    center.strike_out(center.loan(1, "B"))
    center.withdraw_clearance(1)
  })
}

test "two officers who withdraw one clearance together leave the one before it" {
  play(() => {
    center = door_center()
    center.swipe(1, "16:00")
    center.clear(1)
    (officers, seen) = ([copy center.officer, invited("olga", :officer).0], center.seen(1))
    simulate(only: [], () => {
      statuses = tasks.map_index(2, i => {
        officers[i].post_call(Server.security.withdraw_clearance(seen, "Wrong row")).status()
      })

      expect statuses.count(status => status == 200) == 1
    })

    expect center.officer.send(Server.security.withdrawable()).map(it => it.at) == [at("15:00")]
  })
}
