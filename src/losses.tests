import test_tabs { BrowserTab, css }
import server/scenarios { wait }
import ./helpers { Center, at, open_center }
import ./main { play }
import ./screen_helpers { trays }

with scenarios

test "a loss frees the worker, and heads the officer's queue" with test_tabs {
  play(() => {
    center = open_center()
    center.lend(1, "B", "05:00", "06:00")
    center.hand_out(2, "A", "06:00")
    tab = center.clerk.open_tab("/")
    tab.click("Badge 2")
    tab.click("Report lost")
    tab.click("Report badge 2 lost")
    expect trays(tab) == ["3 4", "", "1", "2"]
    expect tab.texts(css(".badge-card.is-lost")) == ["2 Lost by Ann Mar 1, 9:00 AM"]
    expect tab.texts(css("nav .count")) == ["2"]
    center.hand_out(3, "A")
    expect center.officer.open_tab("/clearing").texts(css(".waiting .tag")) == ["2", "1"]
  })
}

test "a lost badge is never handed out, wherever it was lost, and even once it's cleared" {
  play(() => {
    center = open_center()
    center.hand_out(2, "A", "06:00")
    center.lend(3, "B", "06:00", "07:00")
    for number in [1, 2, 3] {
      center.lose(number)
      center.clear(number)
      expect center.hand_out(number, "C") fails e and e.message.contains("has been reported lost")
      expect center.lose(number) fails e and e.message.contains("already reported lost")
    }
  })
}

test "a loss can't be backdated to before the badge was last seen" {
  play(() => {
    center = open_center()
    center.hand_out(1, "A", "06:00")
    center.lend(2, "B", "06:00", "07:00")
    expect center.lose(1, "05:59") fails e and e.message.contains("before the badge was handed out")
    expect center.lose(2, "06:59") fails e
      and e.message.contains("can't have been lost before then")
    expect center.lose(3, "09:01") fails e and e.message == "That time hasn't come yet."
  })
}

test "an officer withdraws a mistaken report, and says what really happened" with test_tabs {
  play(() => {
    center = open_center()
    center.hand_out(1, "A", "06:00")
    center.lose(1)
    center.lose(2)
    (number, choice, expected) = each(
      (1, "Ann still has it", ["3 4", "1", "", "2"]),
      (1, "Ann returned it Mar 1, 9:00 AM", ["3 4", "", "1", "2"]),
      (2, "", ["3 4", "", "2", "1"]),
    )
    tab = center.officer.open_tab("/")
    tab.click("Badge {number}")
    tab.click("Withdraw the loss")
    if not choice.is_empty() { tab.click(choice) }
    tab.type("Reason", "Wrong number")
    tab.click("Withdraw the report")
    expect trays(tab).join("|") == expected.join("|")
  })
}

test "withdrawing a loss takes an officer, and can't give a worker two badges" {
  play(() => {
    center = open_center()
    center.hand_out(1, "A", "06:00")
    center.lose(1, "07:00")
    center.hand_out(2, "A", "08:00")
    withdrawing = Server.losses.withdraw(center.seen(1), "Wrong number", false)
    expect each(center.clerk, center.boss).send(withdrawing) fails e and e.kind is :forbidden
    expect center.officer.send(withdrawing) fails e and e.message.contains("two badges at once")
    expect center.status(1) is :lost
  })
}

test "a return that was really a loss is put right, though the worker has a new badge"
    with test_tabs {
  play(() => {
    center = open_center()
    if each(true, false) {
      center.lend(1, "A", "06:00", "08:00")
    } else {
      center.add_missed(1, "A", "06:00", "08:00")
    }

    center.hand_out(2, "A", "08:00")
    tab = center.clerk.open_tab("/")
    tab.click("Badge 1")
    tab.click("Report lost")
    tab.click("Earlier")
    tab.type("When it happened", "2027-03-01T07:30")
    tab.click("Ann lost it, and never returned it")
    tab.click("Report badge 1 lost")
    expect tab.texts(css(".badge-card.is-lost")) == ["1 Lost by Ann Mar 1, 7:30 AM"]
  })
}

test "withdrawing a report that replaced a return brings back the return's time" {
  play(() => {
    center = open_center()
    wait(9h)
    center.lend(1, "A", "09:00", "12:00")
    center.lose_instead_of_return(1, "15:00")
    center.withdraw_loss(1, was_returned: true)
    loan = center.loan(1, "A").value
    expect loan.out_at == at("09:00") and loan.ended_at == at("12:00")
    expect center.whereabouts(1, at("13:00")) is some(:uncleared(_, _))
      and center.status(1) is :to_clear
  })
}

test "once a mistaken report is withdrawn, every lookup says what it said before" {
  set_time_limit(2m)
  play(() => {
    center = open_center()
    wait(3h)
    center.lend(1, "A", "09:00", "12:00")
    match each("returned", "cleared in that minute", "moved", "undone") {
      "cleared in that minute" => center.clear(1)
      "moved" => center.correct(center.loan(1, "A"), "A", "09:00", "11:30")
      "undone" => center.correct(center.loan(1, "A"), "A", "09:00", none)
      else => {}
    }

    wait(6h)
    half_hours = List.filled_by(20, i => at("08:00") + 30m * i)
    before = half_hours.map(when => center.whereabouts(1, when))
    was_returned = center.status(1) is not :out
    for lost_at in ["15:00", "11:00", "12:00"] {
      for is_corrected in [false, true] {
        center.lose_instead_of_return(1, lost_at)
        if is_corrected { center.correct(center.loan(1, "A"), "A", "09:00", "16:00") }
        center.withdraw_loss(1, was_returned)
        expect half_hours.map(when => center.whereabouts(1, when)) == before
      }
    }
  })
}

fn start_withdrawal(center: Center) -> BrowserTab {
  tab = center.officer.open_tab("/")
  tab.click("Badge 1")
  tab.click("Withdraw the loss")
  tab.type("Reason", "Wrong number")
  tab
}

test "the form names the time that it saves, which is the loss's if the return no longer fits"
    with test_tabs {
  play(() => {
    center = open_center()
    wait(9h)
    center.lend(1, "A", "09:00", "12:00")
    (lost_at, since, named, saved) = each(
      ("15:00", "nothing", "12:00 PM", "12:00"),
      ("11:00", "nothing", "12:00 PM", "12:00"),
      ("11:00", "a new badge", "11:00 AM", "11:00"),
      ("11:00", "another holder", "11:00 AM", "11:00"),
      ("15:00", "a later start", "3:00 PM", "15:00"),
    )
    center.lose_instead_of_return(1, lost_at)
    match since {
      "a new badge" => center.hand_out(2, "A", "11:30")
      "another holder" => center.add_missed(1, "B", "11:00", "11:00")
      "a later start" => center.correct(center.loan(1, "A"), "A", "12:01", "15:00")
      else => {}
    }

    tab = start_withdrawal(center)
    tab.click("Ann returned it Mar 1, {named}")
    tab.click("Withdraw the report")
    loan = center.loan(1, "A").value
    expect loan.outcome is :returned and loan.ended_at == at(saved)
  })
}

test "a time that the form didn't name isn't saved" with test_tabs {
  play(() => {
    center = open_center()
    center.lend(1, "A", "05:00", "08:00")
    center.lose_instead_of_return(1, "07:00")
    tab = start_withdrawal(center)
    tab.click("Ann returned it Mar 1, 8:00 AM")
    tab.set_network(:late_request(2s))
    tab.click("Withdraw the report")
    center.hand_out(2, "A", "07:30")
    tab.set_network(:ok)
    wait(10s)
    expect tab.has_text(css("dialog"), "the return would now be on Mar 1, 7:00 AM.")
    expect center.status(1) is :lost and tab.is_checked("Ann returned it Mar 1, 7:00 AM")
    tab.click("Withdraw the report")
    expect center.loan(1, "A").value.ended_at == at("07:00")
  })
}
