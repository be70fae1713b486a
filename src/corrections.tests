import tasks
import test_tabs { css }
import server/scenarios { wait }
import ./helpers { at, open_center }
import ./main { play }
import ./desk
import ./losses
import ./overview
import ./roster

with scenarios

test "a missed loan fits in a gap, but not over anyone else's" {
  play(() => {
    center = open_center()
    center.hand_out(1, "A", "07:00")
    expect center.add_missed(1, "B", "06:00", "07:01") fails e
      and e.message.contains("two holders at once")
    expect center.add_missed(2, "A", "06:00", "07:01") fails e
      and e.message.contains("two badges at once")
    expect center.add_missed(2, "B", "08:00", "09:01") fails e
      and e.message == "That time hasn't come yet."
    expect center.add_missed(2, "Z", "06:00", "07:00") fails e and e.kind is :not_found
    expect center.add_missed(9, "B", "06:00", "07:00") fails e and e.kind is :not_found
    center.add_missed(1, "B", "06:00", "07:00")
    expect center.card(1).last_holder?.name == "Ann"
  })
}

test "a badge that went out before its clearance is entered as a missed loan, and flagged"
    with test_tabs {
  play(() => {
    center = open_center()
    wait(6h)
    center.lend(1, "A", "09:00", "12:00")
    center.clear(1)
    wait(1h)
    expect center.hand_out(1, "B", "13:00") fails e and e.message.contains("add a missed loan")

    tab = center.clerk.open_tab("/loans")
    tab.click("Add a missed loan")
    tab.type(css("dialog [name=worker]"), "Bo (B)")
    tab.type("Badge number", "1")
    tab.type("Handed out at", "2027-03-01T13:00")
    tab.type("Reason", "On paper")
    tab.click("Add the loan")

    // A return that's left blank doesn't mean that it's still out.
    expect center.status(1) is :ready
    tab.click("It hasn't come back")
    tab.click("Add the loan")
    tab.click("Desk")
    expect tab.texts(css(".badge-card.is-out")) == ["1 Bo Mar 1, 1:00 PM"]
    tab.close()
    expect center.whereabouts(1, at("14:00")) is some(:held(worker, _, _)) and worker.name == "Bo"
    expect center.officer.send(Server.overview.lapses()).map(it => it.out_at) == [at("13:00")]
    expect center.to_check() == ["1: nobody to Bo"]

    wait(1h)
    center.take_back(1, "14:30")
    expect center.status(1) is :to_clear and center.to_check() == ["1: nobody to Bo"]
  })
}

test "a missed loan can't be still out over another loan, a loss or a leaver" {
  play(() => {
    center = open_center()
    wait(9h)
    center.lend(1, "A", "09:00", "12:00")
    center.hand_out(2, "B", "10:00")
    center.lose(3, "16:00")
    center.clerk.send(Server.roster.set_left("C", true))
    for (number, worker, from, reason) in [
      (1, "A", "11:59", "two holders at once"),
      (1, "B", "13:00", "two badges at once"),
      (3, "A", "13:00", "has been lost since"),
      (4, "C", "13:00", "marked as having left"),
    ] {
      expect center.add_missed(number, worker, from, none) fails e and e.message.contains(reason)
    }

    expect center.to_check().is_empty()
    center.add_missed(4, "A", "12:00", none)
    expect center.to_check() == ["4: nobody to Ann"]
    expect center.officer.send(Server.overview.lapses()).is_empty()
  })
}

test "a missed loan is reopened like any other, and so only for its own worker" with test_tabs {
  play(() => {
    center = open_center()
    center.lend(1, "A", "05:00", "06:00")
    center.add_missed(1, "B", "07:00", "08:00")
    for (worker, from) in [("C", "07:00"), ("B", "08:01")] {
      expect center.correct(center.loan(1, "B"), worker, from, none) fails e
        and e.message.contains("Bo gave up badge 1")
    }

    tab = center.clerk.open_tab("/loans")
    tab.click("Correct Bo's loan of badge 1")
    tab.click("It hasn't come back")
    tab.type("Reason", "Wrong card")
    tab.click("Save the correction")
    expect center.status(1) is :out and center.to_check() == ["1: nobody to Bo"]
    center.lose(1)
    center.withdraw_loss(1)
    expect center.status(1) is :out
  })
}

const only_for_ann = "Ann gave up badge 1 on 2027-03-01T05:00:00.000Z."

test "a returned loan can't be corrected into a new hand-out" {
  play(() => {
    center = open_center()
    center.lend(1, "A", "02:00", "05:00")
    for (worker, from) in [("B", "07:00"), ("B", "02:00"), ("A", "05:01")] {
      expect center.correct(center.loan(1, "A"), worker, from, none) fails e
        and e.message.contains(only_for_ann)
    }

    expect center.status(1) is :to_clear
  })
}

test "a loan can't pass to someone else once its return is undone" {
  play(() => {
    center = open_center()
    center.lend(1, "A", "02:00", "05:00")
    center.hand_out(2, "B", "02:00")
    center.correct(center.loan(1, "A"), "A", "02:00", none)
    (reopened, other) = (center.loan(1, "A"), center.loan(2, "B"))
    expect center.correct(reopened, "C", "07:00", none) fails e and e.message.contains(only_for_ann)
    expect center.swap(reopened, other) fails e and e.message.contains(only_for_ann)
    expect center.swap(other, reopened) fails e and e.message.contains(only_for_ann)

    // Once the card is back, the record can say who really had it.
    center.correct(reopened, "C", "07:00", "08:00")
  })
}

test "a loan that was given to someone else after its return can't be reopened" {
  play(() => {
    center = open_center()
    center.lend(1, "A", "02:00", "05:00")
    if each(true, false) {
      center.correct(center.loan(1, "A"), "B", "07:00", "08:00")
    } else {
      center.lend(2, "B", "02:00", "05:00")
      center.swap(center.loan(1, "A"), center.loan(2, "B"))
    }

    expect center.correct(center.loan(1, "B"), "B", "02:00", none) fails e
      and e.message.contains(only_for_ann)
    center.clerk.send(Server.losses.report(center.seen(1), none, "", never_returned: true))
    expect center.withdraw_loss(1) fails e and e.message.contains(only_for_ann)
  })
}

test "a return that moves past the clearance needs a new one, even if it's moved back" {
  play(() => {
    center = open_center()
    center.lend(1, "A", "06:00", "08:00")
    center.clear(1)
    wait(1h)
    center.correct(center.loan(1, "A"), "A", "06:00", "08:59")
    expect center.status(1) is :ready
    center.correct(center.loan(1, "A"), "A", "06:00", each("09:00", "09:30"))
    expect center.status(1) is :to_clear
    center.correct(center.loan(1, "A"), "A", "06:00", "08:00")
    expect center.status(1) is :to_clear
  })
}

test "a mistaken return is undone, unless the badge has moved on" {
  play(() => {
    center = open_center()
    center.lend(1, "A", "06:00", "08:00")
    center.correct(center.loan(1, "A"), "A", "06:00", none)
    expect center.status(1) is :out
    center.take_back(1)
    center.clear(1)
    center.hand_out(1, "B")
    expect center.correct(center.loan(1, "A"), "A", "06:00", none) fails e
      and e.message.starts_with("Bo has had badge 1 since")
  })
}

test "striking out a loan frees the worker, but doesn't make the badge ready" {
  play(() => {
    center = open_center()
    center.hand_out(1, "A", "06:00")
    center.hand_out(2, "B", "06:00")
    center.lose(2)
    for seen in [center.loan(1, "A"), center.loan(2, "B")] {
      center.strike_out(seen)
      expect center.strike_out(seen) fails e and e.message == "That loan has been struck out."
    }

    expect center.status(1) is :to_clear and center.status(2) is :lost
    center.hand_out(3, "A", "06:00")
  })
}

test "striking out a loan leaves a ready badge ready, whenever it was cleared" {
  play(() => {
    center = open_center()
    center.lend(1, "A", "06:00", each("08:59", "09:00"))
    center.clear(1)
    center.strike_out(center.loan(1, "A"))
    expect center.status(1) is :ready
  })
}

test "a loss moves with its loan, and nothing runs past it" {
  play(() => {
    center = open_center()
    center.hand_out(1, "A", "06:00")
    center.lose(1, "07:00")
    center.correct(center.loan(1, "A"), "A", "06:00", "07:30")
    expect center.card(1).since == at("07:30")
    expect center.add_missed(1, "B", "08:00", "08:30") fails e
      and e.message.contains("has been lost since")
    center.add_missed(1, "B", "04:00", "05:00")
    expect center.correct(center.loan(1, "A"), "A", "02:00", "03:00") fails e
      and e.message.contains("can't have been lost before then")
    expect center.correct(center.loan(1, "A"), "A", "06:00", none) fails e
      and e.message == "Only a security officer can withdraw a loss."
  })
}

test "two workers are swapped in one step, unless that gives one of them two badges" {
  play(() => {
    center = open_center()
    center.lend(3, "C", "05:00", "06:30")
    center.hand_out(1, "A", "06:00")
    center.hand_out(2, "B", "06:05")
    center.hand_out(4, "C", "07:00")
    (first, second) =
      each((center.loan(1, "A"), center.loan(4, "C")), (center.loan(4, "C"), center.loan(1, "A")))
    expect center.swap(first, second) fails e and e.message.starts_with("Cy had badge 3")
    center.swap(center.loan(1, "A"), center.loan(2, "B"))
    expect center.card(1).last_holder?.name == "Bo" and center.card(2).last_holder?.name == "Ann"
  })
}

test "a correction doesn't overwrite one that it hasn't seen" {
  play(() => {
    center = open_center()
    center.hand_out(1, "A", "06:00")
    (loan, card) = (center.loan(1, "A"), center.seen(1))
    center.correct(loan, "B", "06:00", none)
    expect center.correct(loan, "A", "05:00", none) fails e and e.code == "changed_elsewhere"
    expect center.strike_out(loan) fails e and e.code == "changed_elsewhere"
    expect center.clerk.send(Server.desk.take_back(card, none)) fails e
      and e.message == "Someone else has just changed this. Badge 1 is with Bo."
  })
}

test "of two clerks who fill the same gap together, one succeeds" {
  play(() => {
    center = open_center()
    ended_at = each<Moment?>(at("07:00"), none)
    simulate(only: [], () => {
      clerks = [(copy center.clerk, "A"), (copy center.boss, "B")]
      replies = tasks.map_index(
        2,
        i => clerks[i].0.post_call(
          Server.corrections.add_missed(1, clerks[i].1, at("06:00"), ended_at, "On paper")
        ),
      )
      expect replies.count(reply => reply.status() == 200) == 1
      expect replies.count(reply => reply.contains("two holders at once")) == 1
    })
  })
}
