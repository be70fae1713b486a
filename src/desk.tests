import tasks
import time
import server/scenarios { anonymous, kill, start, wait }
import ./corrections
import ./helpers { at, open_center }
import ./losses
import ./main { play }
import ./roster

with scenarios

test "a badge goes out, comes back, and then isn't offered" {
  play(() => {
    center = open_center()
    center.hand_out(1, "A", "07:00")
    expect center.status(1) is :out and center.card(1).since == at("07:00")
    expect center.hand_out(1, "B") fails e and e.message == "Badge 1 is with Ann. Choose another."
    center.take_back(1)
    expect center.status(1) is :to_clear and center.card(1).since == at("09:00")
    expect center.hand_out(1, "B") fails e and e.message.contains("waiting to be cleared")
    expect center.take_back(1) fails e and e.message == "Nobody has badge 1."
  })
}

test "a worker gets no second badge, even by backdating" {
  play(() => {
    center = open_center()
    center.hand_out(1, "A", "07:00")
    expect center.hand_out(2, "A") fails e and e.message.contains("Ann has had badge 1 since")
    center.take_back(1, "08:00")
    for clock in ["06:00", "07:59"] {
      expect center.hand_out(2, "A", clock) fails e and e.message.contains("two badges at once")
    }

    center.hand_out(2, "A", "08:00")
  })
}

test "a clerk's slips are refused, and change nothing" {
  play(() => {
    center = open_center()
    center.hand_out(1, "A", "07:00")
    center.clerk.send(Server.roster.set_left("C", true))
    before = center.clerk.send(Server.cards.all())
    expect center.hand_out(2, "B", "09:01") fails e and e.message == "That time hasn't come yet."
    expect center.take_back(1, "09:01") fails e and e.message == "That time hasn't come yet."
    expect center.take_back(1, "06:59") fails e
      and e.message.contains("before the badge was handed out")
    expect center.hand_out(9, "B") fails e and e.message == "There's no badge 9."
    expect center.hand_out(2, "Z") fails e and e.message == "No worker has that staff number."
    expect center.hand_out(2, "C") fails e and e.message == "Cy is marked as having left."
    expect center.clerk.send(Server.roster.set_left("A", true)) fails e
      and e.message.contains("Ann still has badge 1")
    expect center.clerk.send(Server.cards.all()) == before
  })
}

test "an officer or a stranger can't hand out or take back" {
  play(() => {
    center = open_center()
    center.hand_out(1, "A")
    call = each(Server.desk.hand_out(2, "B", none), Server.desk.take_back(center.seen(1), none))
    expect center.officer.send(call) fails e and e.kind is :forbidden
    expect anonymous().send(call) fails e and e.kind is :signed_out
  })
}

test "of clerks who save together, one gets the badge, and one gets the worker" {
  play(() => {
    center = open_center()
    simulate(only: [], () => {
      tries = [(1, "A"), (1, "B"), (2, "C"), (3, "C")]
      clerks = [copy center.clerk, copy center.boss]
      is_saved = tasks.map_index(tries.size, i => {
        clerks[i % 2].post_call(Server.desk.hand_out(tries[i].0, tries[i].1, none)).status() == 200
      })

      expect is_saved[0] != is_saved[1] and is_saved[2] != is_saved[3]
      expect center.clerk.send(Server.cards.all()).count(card => card.status is :out) == 2
    })
  })
}

test "a hand-out is saved once, through crashes, disk faults and a restart" {
  play(() => {
    center = open_center()
    same_call = center.clerk.with_header("idempotency-key", "first")
    _ = simulate(() => same_call.post_call(Server.desk.hand_out(1, "A", none)))
    same_call.send(Server.desk.hand_out(1, "A", none))
    kill()
    start([])
    expect center.card(1).last_holder?.name == "Ann" and center.card(1).revision == 2
  })
}

const too_old = "That's more than 180 days ago. Check the date."

test "a time can be entered for 180 days, and can be kept and looked up after that" {
  play(() => {
    center = open_center()
    wait(9h)
    oldest = time.parse("2026-09-02T18:00:00Z") else panic("not a time")
    for call in [
      Server.desk.hand_out(1, "A", oldest - 1m),
      Server.corrections.add_missed(1, "A", oldest - 1m, at("12:00"), "On paper"),
      Server.losses.report(center.seen(2), oldest - 1m, ""),
    ] {
      expect center.clerk.send(call) fails e and e.message == too_old
    }

    center.clerk.send(Server.desk.hand_out(1, "A", oldest))
    wait(7h)
    center.clerk.send(Server.corrections.correct(center.loan(1, "A"), "B", oldest, none, "Misread"))
    expect center.whereabouts(1, oldest) is some(:held(worker, _, _)) and worker.name == "Bo"
  })
}

test "each of an old loan's times can be kept or brought back, but not changed to another old one" {
  play(() => {
    center = open_center()
    (out_at, back_at, lost_at) =
      (at("09:00") - 24h * 180, at("09:10") - 24h * 180, at("09:20") - 24h * 180)
    center.clerk.send(Server.corrections.add_missed(1, "A", out_at, back_at, "On paper"))
    center.clerk.send(Server.losses.report(center.seen(1), lost_at, "", never_returned: true))
    center.clerk.send(Server.desk.hand_out(2, "C", out_at))
    wait(1h)

    loan = center.loan(1, "A")
    for call in [
      Server.corrections.correct(loan, "A", out_at + 1m, lost_at, "Misread"),
      Server.corrections.correct(loan, "A", out_at, out_at, "Misread"),
      Server.desk.take_back(center.seen(2), back_at),
    ] {
      expect center.clerk.send(call) fails e and e.message == too_old
    }

    center.clerk.send(Server.corrections.correct(loan, "B", out_at, lost_at, "Misread"))
    center.withdraw_loss(1, was_returned: true)
    expect center.loan(1, "B").value.ended_at == back_at
    center.clerk.send(
      Server.corrections.correct(center.loan(1, "B"), "B", out_at, at("08:00"), "Misread")
    )
  })
}
