import test_tabs { css }
import server/scenarios { wait }
import ./helpers { open_center }
import ./main { play }

with scenarios

test "a correction that changes the holder is listed, and stays after the return" with test_tabs {
  play(() => {
    center = open_center()
    center.hand_out(1, "A")
    wait(9h)
    center.correct(center.loan(1, "A"), "A", "08:30", none)
    expect center.to_check().is_empty()
    center.correct(center.loan(1, "A"), "B", "17:00", none)
    center.correct(center.loan(1, "B"), "A", "17:00", none)
    center.take_back(1)

    expect center.boss.open_tab("/clearing").texts(css(".to-check tbody tr")) == [
      "1 From Ann (A) to Bo (B) Loan corrected “Misread” cleo Mar 1, 6:00 PM",
      "1 From Bo (B) to Ann (A) Loan corrected “Misread” cleo Mar 1, 6:00 PM",
    ]
    expect center.clerk.open_tab("/clearing").count(css(".to-check")) == 0
    expect center.clerk.send(Server.checks.list()) fails e and e.kind is :forbidden
  })
}

test "a swap, a strike-out and an undone return each add a row for each badge" {
  play(() => {
    center = open_center()
    wait(2h)
    center.lend(1, "A", "09:00", "10:00")
    center.clear(1)
    wait(7h)
    center.hand_out(1, "B", "12:00")
    center.hand_out(2, "C", "12:00")
    center.swap(center.loan(1, "B"), center.loan(2, "C"))
    center.strike_out(center.loan(1, "C"))
    center.correct(center.loan(1, "A"), "A", "09:00", none)
    expect center.to_check()
      == ["1: Bo to Cy", "2: Cy to Bo", "1: Cy to nobody", "1: nobody to Ann"]
  })
}

test "a swap of two loans of one badge adds one row, and a loss or its withdrawal adds none" {
  play(() => {
    center = open_center()
    center.hand_out(1, "A", "08:00")
    center.add_missed(1, "B", "06:00", "07:00")
    center.swap(center.loan(1, "A"), center.loan(1, "B"))
    center.lose(1)
    center.withdraw_loss(1)
    expect center.to_check() == ["1: Ann to Bo"]
  })
}
