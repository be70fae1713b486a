// Every dialog that acts on a badge or a loan, when someone else changes that while it's open. The
// first press saves nothing and says why, and then the dialog is as if it had just been opened.
import test_tabs { BrowserTab, css }
import server/scenarios { wait }
import ../share/badges { Status }
import ./cards
import ./helpers { Center, at, door_center, open_center }
import ./losses
import ./main { play }

with scenarios

fn expect_refused(center: Center, tab: BrowserTab, button: Str, reason: Str) {
  before = center.clerk.send(Server.cards.all())
  wait(each(0s, 3s))  // The page may or may not have heard of the change.
  tab.click(button)
  expect center.clerk.send(Server.cards.all()) == before
  expect tab.screen().contains(reason)
}

test "once a press is refused, the dialog shows who has the badge now, and can take it back"
    with test_tabs {
  play(() => {
    center = open_center()
    center.hand_out(1, "A")
    wait(9h)
    tab = center.boss.open_tab("/")
    tab.click("Badge 1")
    center.correct(center.loan(1, "A"), "B", "09:00", none)
    corrected = center.card(1)
    tab.click("Take back badge 1")
    expect center.card(1) == corrected
    expect tab.is_visible("Someone else has just changed this. Badge 1 is with Bo.")
    expect tab.texts(css("dialog hgroup p")) == ["With Bo since Mar 1, 9:00 AM."]
    tab.click("Take back badge 1")
    expect center.loan(1, "B").value.ended_at == at("18:00")
  })
}

test "a badge's dialog goes on from the badge as it is now" with test_tabs {
  set_time_limit(2m)
  play(() => {
    center = open_center()
    center.hand_out(1, "A", "06:00")
    center.hand_out(2, "B", "06:00")
    center.lose(2, "07:00")
    (number, step, button, status) = each(
      (1, "Report lost", "Report badge 1 lost", Status.lost),
      (2, "Withdraw the loss", "Withdraw the report", Status.to_clear),
    )
    tab = center.officer.open_tab("/")
    tab.click("Badge {number}")
    tab.click(step)
    if number == 1 {
      center.correct(center.loan(1, "A"), "C", "06:00", none)
    } else {
      tab.click("Bo returned it Mar 1, 7:00 AM")
      tab.type("Reason", "Wrong number")
      center.correct(center.loan(2, "B"), "C", "06:00", "07:00")
    }

    expect_refused(center, tab, button, "Someone else has just changed this.")
    expect tab.has_text(css("dialog"), "Cy")
    tab.click(button)
    expect center.status(number) == status and tab.count(css("dialog")) == 0
  })
}

test "an import that sends a lost badge back doesn't outdate its dialog, or hide another change"
    with test_tabs {
  set_time_limit(2m)
  play(() => {
    center = door_center()
    center.clear(2)
    tab = center.officer.open_tab("/")
    tab.click("Badge 2")
    tab.click("Withdraw the loss")
    tab.click("Bo still has it")
    tab.type("Reason", "Wrong number")
    (is_imported, is_corrected) = each((true, false), (true, true), (false, true))
    if is_imported { center.swipe(2, "18:00") }
    if is_corrected {
      center.correct(center.loan(2, "B"), "B", "10:30", "14:00")
      expect_refused(center, tab, "Withdraw the report", "Someone else has just changed this.")
    }

    wait(each(0s, 3s))
    tab.click("Withdraw the report")
    expect center.status(2) is :out and tab.count(css("dialog")) == 0
  })
}

test "an import that sends a lost badge back doesn't hide a change that came before it" {
  play(() => {
    center = door_center()
    seen = center.seen(2)
    center.clear(2)
    center.swipe(2, "18:00")
    expect center.officer.send(Server.losses.withdraw(seen, "Wrong number", false)) fails e
      and e.code == "changed_elsewhere"
  })
}

test "a step that no longer applies goes, and no other form takes its place" with test_tabs {
  set_time_limit(2m)
  play(() => {
    center = open_center()
    center.hand_out(1, "A", "06:00")
    (number, button, reason, standing, steps) = each(
      (
        1,
        "Take back badge 1",
        "Badge 1 is back",
        "Returned by Ann Mar 1, 9:00 AM, and waiting to be cleared.",
        "Report lost, Close",
      ),
      (
        2,
        "Hand out badge 2",
        "Badge 2 is with Bo.",
        "With Bo since Mar 1, 9:00 AM.",
        "Take back, Report lost, Close",
      ),
    )
    tab = center.boss.open_tab("/")
    tab.click("Badge {number}")
    if number == 2 {
      tab.type("Worker", "cy")
      tab.press("enter")
    }

    center.take_back(1)
    center.hand_out(2, "B")
    expect_refused(center, tab, button, reason)
    expect tab.texts(css("dialog hgroup p")) == [standing]
    expect tab.texts(css("dialog .stack button")).join(", ") == steps
    tab.click("Report lost")
    tab.click("Report badge {number} lost")
    expect center.status(number) is :lost
  })
}

test "a hand-out from an outdated dialog is accepted if the badge is ready again" with test_tabs {
  play(() => {
    center = open_center()
    tab = center.clerk.open_tab("/")
    tab.click("Badge 1")
    tab.type("Worker", "ann")
    tab.press("enter")
    center.lend(1, "B", "09:00", "09:00")
    center.clear(1)
    wait(each(0s, 3s))
    tab.click("Hand out badge 1")
    expect center.card(1).last_holder?.name == "Ann" and tab.count(css("dialog")) == 0
  })
}

test "the dialog that withdraws a clearance goes on, or closes if there's none left"
    with test_tabs {
  set_time_limit(2m)
  play(() => {
    center = open_center()
    center.lend(1, "A", "06:00", "07:00")
    center.clear(1)
    tab = center.officer.open_tab("/clearing")
    tab.click("Withdraw the clearance of badge 1")
    tab.type("Reason", "Wrong row")
    is_out = each(false, true)
    if is_out { center.hand_out(1, "B") } else { center.add_missed(1, "B", "04:00", "05:00") }
    expect_refused(center, tab, "Withdraw the clearance", "Someone else has just changed this.")
    if not is_out { tab.click("Withdraw the clearance") }
    expect tab.count(css("dialog")) == 0
    expect center.status(1) == if is_out { Status.out } else { Status.to_clear }
  })
}

test "that dialog goes on after an import, but never to the clearance before its own"
    with test_tabs {
  set_time_limit(2m)
  play(() => {
    center = door_center()
    center.swipe(1, "16:00")
    center.clear(1)
    tab = center.officer.open_tab("/clearing")
    tab.click("Withdraw the clearance of badge 1")
    tab.type("Reason", "Wrong row")
    is_gone = each(false, true)
    if is_gone { center.withdraw_clearance(1) } else { center.swipe(1, "18:00") }
    expect_refused(center, tab, "Withdraw the clearance", "Someone else has just changed this.")
    if not is_gone { tab.click("Withdraw the clearance") }
    expect tab.count(css("dialog")) == 0
    expect tab.texts(css(".cleared li"))
      == ["1 Waiting to be cleared Cleared Mar 1, 3:00 PM Withdraw"]
  })
}

test "a loan's dialog goes on from the loan as it is now, and doesn't undo the other change"
    with test_tabs {
  set_time_limit(2m)
  play(() => {
    center = open_center()
    center.hand_out(1, "A", "06:00")
    center.lend(2, "B", "04:00", "05:00")
    tab = center.clerk.open_tab("/loans?page_size=1")
    button = each("Save the correction", "Strike it out", "Swap them")
    match button {
      "Save the correction" => {
        tab.click("Correct Ann's loan of badge 1")
        tab.type("Handed out at", "2027-03-01T06:15")
      }
      "Strike it out" => tab.click("Strike out Ann's loan of badge 1")
      else => for target in [
        "Swap Ann's loan of badge 1",
        "Next page",
        "Swap Bo's loan of badge 2",
        "Swap workers",
      ] {
        tab.click(target)
      }
    }

    tab.type("Reason", "Misread")
    center.correct(center.loan(1, "A"), "C", "06:00", "08:00")
    expect_refused(center, tab, button, "Someone else has just changed this loan.")
    expect tab.has_text(css("dialog"), "Mar 1, 6:00 AM to 8:00 AM")
    tab.click(button)
    expect tab.count(css("dialog")) == 0
    match button {
      "Save the correction" => expect center.loan(1, "C").value.out_at == at("06:15")
        and center.card(1).since == at("08:00")
      "Strike it out" => expect center.card(1).last_holder is none
      else =>
        expect center.card(1).last_holder?.name == "Bo" and center.card(2).last_holder?.name == "Cy"
    }
  })
}

test "a loan's dialog closes if the loan has been struck out" with test_tabs {
  play(() => {
    center = open_center()
    center.hand_out(1, "A", "06:00")
    tab = center.clerk.open_tab("/loans")
    tab.click("Correct Ann's loan of badge 1")
    tab.type("Reason", "Misread")
    center.strike_out(center.loan(1, "A"))
    expect_refused(center, tab, "Save the correction", "That loan has been struck out.")
    expect tab.count(css("dialog")) == 0
  })
}

test "a slow save or refusal doesn't close the form that has taken its place" with test_tabs {
  play(() => {
    center = open_center()
    center.hand_out(1, "A", "06:00")
    tab = center.clerk.open_tab("/")
    tab.click("Badge 1")
    tab.set_network(:late_request(2s))
    tab.click("Take back badge 1")
    tab.click("Report lost")
    is_overtaken = each(false, true)
    if is_overtaken { center.correct(center.loan(1, "A"), "B", "06:00", none) }
    tab.set_network(:ok)
    wait(5s)
    expect center.status(1) == if is_overtaken { Status.out } else { Status.to_clear }
    expect tab.is_visible("Report badge 1 lost")
    expect tab.texts(css("dialog hgroup p"))
      == ["With {if is_overtaken { "Bo" } else { "Ann" }} since Mar 1, 6:00 AM."]
  })
}
