import test_tabs { css }
import server/scenarios { wait }
import ./helpers { open_center }
import ./main { play }

with scenarios

test "an officer works through the queue, oldest first, and withdraws a slip" with test_tabs {
  play(() => {
    center = open_center()
    center.lend(1, "A", "06:00", "08:00")
    center.lend(2, "B", "06:00", "07:00")
    center.hand_out(3, "C")
    expect center.clerk.open_tab("/clearing").count(css("main button")) == 0

    tab = center.officer.open_tab("/clearing")
    expect tab.texts(css(".waiting .tag")) == ["2", "1"] and tab.texts(css("nav .count")) == ["2"]
    tab.click("Confirm cleared: badge 1")
    expect tab.texts(css(".cleared li")) == ["1 Ready Cleared Mar 1, 9:00 AM Withdraw"]
    expect center.status(1) is :ready and center.status(2) is :to_clear

    tab.click("Withdraw the clearance of badge 1")
    tab.type("Reason", "Wrong row")
    tab.click("Withdraw the clearance")
    expect tab.texts(css(".waiting .tag")) == ["2", "1"] and center.status(1) is :to_clear
  })
}

test "each return needs its own clearance, even within one minute" {
  play(() => {
    center = open_center()
    for worker in ["A", "B", "A"] {
      center.lend(1, worker, "09:00", "09:00")
      expect center.status(1) is :to_clear and center.card(1).last_holder?.staff_number == worker
      center.clear(1)
    }
  })
}

test "a hand-out can't be backdated to before the clearance" {
  play(() => {
    center = open_center()
    center.lend(1, "A", "06:00", "08:00")
    center.clear(1)
    wait(1h)
    expect center.hand_out(1, "B", "08:59") fails e and e.message.contains("wasn't cleared until")
    center.hand_out(1, "B", "09:00")
  })
}

test "a screen that shows an earlier return can't clear a later one" {
  play(() => {
    center = open_center()
    center.lend(1, "A", "09:00", "09:00")
    outdated = center.seen(1)
    center.clear(1)
    center.lend(1, "A", "09:00", "09:00")
    expect center.officer.send(Server.security.confirm_cleared(outdated)) fails e
      and e.code == "changed_elsewhere"
  })
}

test "only an officer clears, and not while the badge is out" {
  play(() => {
    center = open_center()
    other = each(copy center.clerk, copy center.boss)
    center.lend(1, "A", "06:00", "08:00")
    expect other.send(Server.security.confirm_cleared(center.seen(1))) fails e
      and e.message == "Only a security officer can do that."
    center.clear(1)
    expect other.send(Server.security.withdraw_clearance(center.seen(1), "No")) fails e
      and e.kind is :forbidden

    center.hand_out(1, "B")
    expect center.clear(1) fails e and e.message == "There's nothing to clear. Badge 1 is with Bo."
    expect center.officer.send(Server.security.withdraw_clearance(center.seen(1), "No")) fails e
      and e.message.starts_with("There's no clearance to withdraw.")
  })
}
