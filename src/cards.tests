// The desk, through the page.
import test_tabs { BrowserTab, css }
import time
import server/scenarios { becomes_true, wait }
import ../share/workers { Named }
import ./account { signed_in }
import ./helpers { at, door_center, open_center, tab_in_new_york }
import ./main { play }
import ./roster
import ./desk
import ./screen_helpers { column, trays }
import ./stock

with scenarios

fn start_hand_out(tab: BrowserTab, number: Int, worker: Str, earlier: Str? = none) {
  tab.click("Badge {number}")
  tab.type("Worker", worker)
  tab.press("enter")
  if earlier is some(typed) {
    tab.click("Earlier")
    tab.type("When it happened", typed)
  }
}

test "a supervisor stocks an empty desk" with test_tabs {
  play(() => {
    tab = signed_in("admin").open_tab("/")
    expect tab.has_text(css(".empty"), "There are no badges yet.")
    tab.click("Add badges")
    tab.type("First number", "9")
    tab.type("Last number", "11")
    tab.click("Add to stock")
    expect tab.is_visible("3 badges added.") and trays(tab) == ["9 10 11", "", "", ""]
  })
}

test "the trays, their counts and the search follow what a clerk does" with test_tabs {
  play(() => {
    center = open_center()
    center.hand_out(4, "B", "08:00")
    (tab, watching) = (center.clerk.open_tab("/"), center.officer.open_tab("/"))
    start_hand_out(tab, 2, "ann", earlier: "2027-03-01T07:15")
    tab.click("Hand out badge 2")
    expect tab.texts(css(".badge-card.is-out")) == ["2 Ann Mar 1, 7:15 AM", "4 Bo Mar 1, 8:00 AM"]

    tab.click("Badge 2")
    tab.click("Take back badge 2")
    expect trays(tab) == ["1 3", "4", "2", ""]
      and tab.texts(css(".tray .count")) == ["2", "1", "1", "0"]
    expect becomes_true(2s, () => trays(watching) == trays(tab))
    tab.type("Find a badge", "bo")
    expect trays(tab) == ["", "4", "", ""]
    tab.click("Workers")
    expect column(tab, 3) == ["", "4", ""]
  })
}

test "a lost badge is found by whoever lost it, or else only by its number" with test_tabs {
  play(() => {
    center = door_center()
    center.hand_out(3, "C", "16:00")
    center.lose(1)
    tab = center.clerk.open_tab("/")
    for (search, lost) in [("Bo", "2"), ("Ann", ""), ("1", "1")] {
      tab.type("Find a badge", search)
      expect trays(tab) == ["", "", "", lost]
    }
  })
}

test "a worker's name or staff number finds just the cards that name them" with test_tabs {
  play(() => {
    center = open_center()
    _ = center.boss.send(Server.stock.add(5, 6))
    names: [Str] = ["Ulla", "Vic", "Wen", "Xia", "Yul", "Zed"]
    for i, name in names {
      center.clerk.send(Server.roster.add(name, "N-{i}"))
      center.hand_out(i + 1, "N-{i}", "06:00")
    }

    for number in 2..=5 { center.take_back(number, "07:00") }
    center.clear(3)
    center.lose(4)
    center.lose_instead_of_return(5, "07:00")
    center.lose(6)

    tab = center.clerk.open_tab("/")
    shown = tab.texts(css(".badge-card"))
    expect trays(tab) == ["3", "1", "2", "4 5 6"]
    for i, name in names {
      for search in [name.lower_ascii(), "N-{i}"] {
        tab.type("Find a badge", search)
        expect tab.texts(css(".badge-card")) == shown.filter(card => card.contains(name))
      }
    }
  })
}

test "only workers who need a badge are offered one" with test_tabs {
  play(() => {
    center = open_center()
    center.hand_out(4, "B")
    center.clerk.send(Server.roster.set_left("C", true))
    tab = center.clerk.open_tab("/")
    tab.click("Badge 1")
    tab.press_in("Worker", "down")
    expect tab.texts(css("[role=option]")) == ["Ann (A)"]
  })
}

test "times are typed, and refusals are worded, in the device's zone" with test_tabs {
  play(() => {
    center = open_center()
    center.lend(1, "A", "06:00", "08:00")
    tab = tab_in_new_york("cleo", "/")
    start_hand_out(tab, 2, "ann", earlier: "2027-03-01T02:30")
    tab.click("Hand out badge 2")
    expect tab.texts(css(".form-error")) == [
      "Ann had badge 1 from Mar 1, 1:00 AM to Mar 1, 3:00 AM. A worker can't have two badges at once.",
    ]
    tab.type("When it happened", "2027-03-01T03:30")
    tab.click("Hand out badge 2")
    expect center.card(2).since == at("08:30")
  })
}

test "either pass through the hour that repeats can be entered" with test_tabs {
  play(() => {
    center = open_center()
    tab = tab_in_new_york("cleo", "/")
    (is_second, utc) = each((false, "2026-11-01T05:30:00Z"), (true, "2026-11-01T06:30:00Z"))
    start_hand_out(tab, 1, "ann", earlier: "2026-11-01T01:30")
    if is_second { tab.click("After the clocks went back") }
    tab.click("Hand out badge 1")
    expect center.card(1).since == time.parse(utc)
  })
}

test "a clerk who is overtaken is told who got the badge" with test_tabs {
  play(() => {
    center = open_center()
    tab = center.clerk.open_tab("/")
    start_hand_out(tab, 1, "ann")
    center.hand_out(1, "B")
    wait(1s)
    tab.click("Hand out badge 1")
    expect tab.is_visible("Badge 1 is with Bo. Choose another.")
  })
}

test "a hand-out is saved once, whatever the network does" with test_tabs {
  play(() => {
    center = open_center()
    tab = center.clerk.open_tab("/")
    start_hand_out(tab, 1, "ann")
    tab.set_network(each(:lost_request(1), :lost_reply(1), :repeat(5s)))
    tab.click("Hand out badge 1")
    wait(45s)
    expect center.card(1).revision == 2 and tab.count(css("dialog")) == 0
  })
}

test "a time from another season shows its year" with test_tabs {
  play(() => {
    center = open_center()
    center.clerk.send(Server.desk.hand_out(1, "A", time.parse("2026-10-20T08:00:00Z")))
    expect center.clerk.open_tab("/").is_visible("Oct 20, 2026, 8:00 AM")
  })
}

test "a badge's dialog says where it stands, and offers what that person may do" with test_tabs {
  play(() => {
    center = open_center()
    center.hand_out(2, "A", "06:00")
    center.lend(3, "B", "06:00", "07:00")
    center.lose(4, "08:00")
    (clerk, officer) = (center.clerk.open_tab("/"), center.officer.open_tab("/"))
    for (number, standing, for_officer) in [
      (1, "New, and ready to hand out.", "Report lost"),
      (2, "With Ann since Mar 1, 6:00 AM.", "Report lost"),
      (3, "Returned by Bo Mar 1, 7:00 AM, and waiting to be cleared.", "Report lost"),
      (4, "Lost Mar 1, 8:00 AM. It won't be offered again.", "Withdraw the loss"),
    ] {
      for tab in [clerk, officer] { tab.click("Badge {number}") }
      expect clerk.texts(css("dialog hgroup p")) == [standing]
        and not clerk.is_visible("Withdraw the loss")
      expect clerk.is_visible("Hand out badge {number}") == (number == 1)
      expect officer.texts(css("dialog button")) == [for_officer, "Close"]
      for tab in [clerk, officer] { tab.press("escape") }
    }
  })
}

test "a whole staff number picks its worker, and not one whose number is longer" with test_tabs {
  play(() => {
    center = open_center()
    center.clerk.send(Server.roster.add("Zoe", "W1"))
    center.clerk.send(Server.roster.add("Dan", "W10"))
    tab = center.clerk.open_tab("/")
    start_hand_out(tab, 1, "W1")
    tab.click("Hand out badge 1")
    expect center.card(1).last_holder?.name == "Zoe"
  })
}

// Each name or number here is part of another.
const lookalikes: List<Named> = [
  Named { name: "Joanna", staff_number: "21" },
  Named { name: "Jo", staff_number: "121" },
  Named { name: "Jo", staff_number: "W12" },
  Named { name: "Marjorie", staff_number: "W1" },
]

test "Enter picks the worker who was meant or nobody, whoever else is listed or has a badge"
    with test_tabs {
  set_time_limit(2m)
  play(() => {
    center = open_center()
    for worker in lookalikes {
      center.clerk.send(Server.roster.add(worker.name, worker.staff_number))
    }

    holder = lookalikes[each(0..lookalikes.size)]
    center.hand_out(2, holder.staff_number)
    tab = center.clerk.open_tab("/")
    tab.click("Badge 1")
    for meant in lookalikes {
      for length in 2..=meant.name.size {
        typed = meant.name.first_bytes(length)
        picked = after_enter(tab, typed)
        expect picked == typed or picked == meant.label()
      }

      for typed in [meant.staff_number, " {meant.staff_number.lower_ascii()} "] {
        expect after_enter(tab, typed)
          == if meant == holder { typed.trim_start() } else { meant.label() }
      }
    }

    // A whole label is already a choice, so then Enter sends the form.
    chosen = lookalikes.first_where(worker => worker != holder) else panic("there are four")
    tab.type("Worker", chosen.label())
    tab.press("enter")
    expect center.card(1).last_holder == chosen
  })
}

fn after_enter(tab: BrowserTab, typed: Str) -> Text {
  tab.type("Worker", typed)
  tab.press("enter")
  tab.value("Worker")
}

test "once a press is refused, the dialog shows who has the badge now, and can take it back"
    with test_tabs {
  play(() => {
    center = open_center()
    center.hand_out(1, "A")
    wait(9h)
    tab = center.boss.open_tab("/")
    tab.click("Badge 1")
    center.correct(center.loan(1, "A"), "B", "09:00", none)
    corrected = center.card(1)
    tab.click("Take back badge 1")
    expect center.card(1) == corrected
    expect tab.is_visible("Someone else has just changed this. Badge 1 is with Bo.")
    expect tab.texts(css("dialog hgroup p")) == ["With Bo since Mar 1, 9:00 AM."]
    tab.click("Take back badge 1")
    expect center.loan(1, "B").value.ended_at == at("18:00")
  })
}
