import tasks
import test_tabs { css }
import server/scenarios { kill, start, wait }
import ./helpers { open_center }
import ./main { play }
import ./people { invited }
import ./screen_helpers { kinds, rows }

with scenarios

test "a correction that changes the holder is listed, until an officer marks it" with test_tabs {
  play(() => {
    center = open_center()
    center.hand_out(1, "A")
    wait(9h)
    center.correct(center.loan(1, "A"), "A", "08:30", none)
    expect center.to_check().is_empty()
    center.correct(center.loan(1, "A"), "B", "17:00", none)
    center.correct(center.loan(1, "B"), "A", "17:00", none)
    center.take_back(1)

    watching = center.boss.open_tab("/clearing")
    expect watching.count(css(".to-check tbody button")) == 0
    expect rows(watching, within: ".to-check") == [
      "1 From Ann (A) to Bo (B) Loan corrected “Misread” cleo Mar 1, 6:00 PM",
      "1 From Bo (B) to Ann (A) Loan corrected “Misread” cleo Mar 1, 6:00 PM",
    ]
    expect center.clerk.open_tab("/clearing").count(css(".to-check")) == 0
    expect center.clerk.send(Server.checks.list()) fails e and e.kind is :forbidden
    marking = Server.checks.mark(1, center.boss.send(Server.checks.list())[0].id)
    for other in [center.clerk, center.boss] {
      expect other.send(marking) fails e and e.kind is :forbidden
    }

    (card, loan) = (center.card(1), center.loan(1, "A"))
    tab = center.officer.open_tab("/clearing")
    wait(5m)
    tab.click("Mark checked: badge 1. From Ann (A) to Bo (B)")
    expect tab.texts(css(".to-check tbody strong")) == ["From Bo (B) to Ann (A)"]
    expect center.card(1) == card and card.status is :to_clear
    expect center.loan(1, "A").value == loan.value

    tab.click("Confirm cleared: badge 1")
    tab.visit("/log")
    expect kinds(tab)[..3] == ["Cleared from the doors", "Change checked", "Returned"]
    for query in ["search=otto+bo+1", "filter=kind:checked"] {
      tab.visit("/log?{query}")
      expect rows(tab) == [
        "Change checked 1 From Ann (A) to Bo (B) Loan corrected by cleo, Mar 1, 6:00 PM otto Mar 1, 6:05 PM",
      ]
    }
  })
}

test "a swap, a strike-out and an undone return each add a row for each badge" {
  play(() => {
    center = open_center()
    wait(2h)
    center.lend(1, "A", "09:00", "10:00")
    center.clear(1)
    wait(7h)
    center.hand_out(1, "B", "12:00")
    center.hand_out(2, "C", "12:00")
    center.swap(center.loan(1, "B"), center.loan(2, "C"))
    center.strike_out(center.loan(1, "C"))
    center.correct(center.loan(1, "A"), "A", "09:00", none)
    expect center.to_check()
      == ["1: Bo to Cy", "2: Cy to Bo", "1: Cy to nobody", "1: nobody to Ann"]
  })
}

test "a swap of two loans of one badge adds one row, and a loss or its withdrawal adds none" {
  play(() => {
    center = open_center()
    center.hand_out(1, "A", "08:00")
    center.add_missed(1, "B", "06:00", "07:00")
    center.swap(center.loan(1, "A"), center.loan(1, "B"))
    center.lose(1)
    center.withdraw_loss(1)
    expect center.to_check() == ["1: Ann to Bo"]
  })
}

test "of two officers who mark a row together, one is logged, and that outlasts a restart" {
  play(() => {
    center = open_center()
    officers = [copy center.officer, invited("olga", :officer).0]
    center.hand_out(1, "A")
    center.strike_out(center.loan(1, "A"))
    id = copy center.officer.send(Server.checks.list())[0].id
    simulate(only: [], () => {
      replies = tasks.map_index(2, i => officers[i].post_call(Server.checks.mark(1, id)))
      expect replies.count(reply => reply.status() == 200) == 1
      expect replies.count(reply => reply.contains("may have just checked it")) == 1
    })

    kill()
    start([])
    expect center.to_check().is_empty()
    expect center.log_count(:checked) == 1
  })
}

test "the number beside Clearing has the rows to check, for those who may see them" with test_tabs {
  play(() => {
    center = open_center()
    tabs = [center.officer, center.boss, center.clerk].map(person => person.open_tab("/"))
    center.lose(2)
    center.add_missed(3, "C", "08:30", none)
    wait(3s)
    expect tabs.flat_map(tab => tab.texts(css("nav .count"))) == ["2", "2", "1"]

    center.mark_checked(0)
    wait(3s)
    expect tabs.flat_map(tab => tab.texts(css("nav .count"))) == ["1", "1", "1"]
  })
}
