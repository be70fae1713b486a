// The Desk's trays, its search and a badge's dialog, through the page.
import test_tabs { css }
import server/scenarios { becomes_true, wait }
import ./account { signed_in }
import ./helpers { door_center, open_center }
import ./main { play }
import ./roster
import ./screen_helpers { column, start_hand_out, trays }
import ./stock

with scenarios

test "a supervisor stocks an empty desk" with test_tabs {
  play(() => {
    tab = signed_in("admin").open_tab("/")
    expect tab.has_text(css(".empty"), "There are no badges yet.")
    tab.click("Add badges")
    tab.type("First number", "9")
    tab.type("Last number", "11")
    tab.click("Add to stock")
    expect tab.is_visible("3 badges added.") and trays(tab) == ["9 10 11", "", "", ""]
  })
}

test "the trays, their counts and the search follow what a clerk does" with test_tabs {
  play(() => {
    center = open_center()
    center.hand_out(4, "B", "08:00")
    (tab, watching) = (center.clerk.open_tab("/"), center.officer.open_tab("/"))
    start_hand_out(tab, 2, "ann", earlier: "2027-03-01T07:15")
    tab.click("Hand out badge 2")
    expect tab.texts(css(".badge-card.is-out")) == ["2 Ann Mar 1, 7:15 AM", "4 Bo Mar 1, 8:00 AM"]

    tab.click("Badge 2")
    tab.click("Take back badge 2")
    expect trays(tab) == ["1 3", "4", "2", ""]
      and tab.texts(css(".tray .count")) == ["2", "1", "1", "0"]
    expect becomes_true(2s, () => trays(watching) == trays(tab))
    tab.type("Find a badge", "bo")
    expect trays(tab) == ["", "4", "", ""]
    tab.click("Workers")
    expect column(tab, 3) == ["", "4", ""]
  })
}

test "a lost badge is found by whoever lost it, or else only by its number" with test_tabs {
  play(() => {
    center = door_center()
    center.hand_out(3, "C", "16:00")
    center.lose(1)
    tab = center.clerk.open_tab("/")
    for (search, lost) in [("Bo", "2"), ("Ann", ""), ("1", "1")] {
      tab.type("Find a badge", search)
      expect trays(tab) == ["", "", "", lost]
    }
  })
}

test "a worker's name or staff number finds just the cards that name them" with test_tabs {
  play(() => {
    center = open_center()
    _ = center.boss.send(Server.stock.add(5, 6))
    names: [Str] = ["Ulla", "Vic", "Wen", "Xia", "Yul", "Zed"]
    for i, name in names {
      center.clerk.send(Server.roster.add(name, "N-{i}"))
      center.hand_out(i + 1, "N-{i}", "06:00")
    }

    for number in 2..=5 { center.take_back(number, "07:00") }
    center.clear(3)
    center.lose(4)
    center.lose_instead_of_return(5, "07:00")
    center.lose(6)

    tab = center.clerk.open_tab("/")
    shown = tab.texts(css(".badge-card"))
    expect trays(tab) == ["3", "1", "2", "4 5 6"]
    for i, name in names {
      for search in [name.lower_ascii(), "N-{i}"] {
        tab.type("Find a badge", search)
        expect tab.texts(css(".badge-card")) == shown.filter(card => card.contains(name))
      }
    }
  })
}

test "a clerk who is overtaken is told who got the badge" with test_tabs {
  play(() => {
    center = open_center()
    tab = center.clerk.open_tab("/")
    start_hand_out(tab, 1, "ann")
    center.hand_out(1, "B")
    wait(1s)
    tab.click("Hand out badge 1")
    expect tab.is_visible("Badge 1 is with Bo. Choose another.")
  })
}

test "a hand-out is saved once, whatever the network does" with test_tabs {
  play(() => {
    center = open_center()
    tab = center.clerk.open_tab("/")
    start_hand_out(tab, 1, "ann")
    tab.set_network(each(:lost_request(1), :lost_reply(1), :repeat(5s)))
    tab.click("Hand out badge 1")
    wait(45s)
    expect center.card(1).revision == 2 and tab.count(css("dialog")) == 0
  })
}

test "a badge's dialog says where it stands, and offers what that person may do" with test_tabs {
  play(() => {
    center = open_center()
    center.hand_out(2, "A", "06:00")
    center.lend(3, "B", "06:00", "07:00")
    center.lose(4, "08:00")
    (clerk, officer) = (center.clerk.open_tab("/"), center.officer.open_tab("/"))
    for (number, standing, for_officer) in [
      (1, "New, and ready to hand out.", "Report lost"),
      (2, "With Ann since Mar 1, 6:00 AM.", "Report lost"),
      (3, "Returned by Bo Mar 1, 7:00 AM, and waiting to be cleared.", "Report lost"),
      (4, "Lost Mar 1, 8:00 AM. It won't be offered again.", "Withdraw the loss"),
    ] {
      for tab in [clerk, officer] { tab.click("Badge {number}") }
      expect clerk.texts(css("dialog hgroup p")) == [standing]
        and not clerk.is_visible("Withdraw the loss")
      expect clerk.is_visible("Hand out badge {number}") == (number == 1)
      expect officer.texts(css("dialog button")) == [for_officer, "Close"]
      for tab in [clerk, officer] { tab.press("escape") }
    }
  })
}
