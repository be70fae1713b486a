import test_tabs { css }
import server/scenarios
import ./helpers { door_center, open_center }
import ./main { play }
import ./roster
import ./screen_helpers { badges, kinds, rows }

test "the log keeps what was corrected or struck out, and can be searched"
    with scenarios, test_tabs {
  play(() => {
    center = open_center()
    center.lend(1, "A", "06:00", "08:00")
    center.correct(center.loan(1, "A"), "B", "06:00", "07:00")
    center.strike_out(center.loan(1, "B"))
    center.lose(2, "08:30", note: "Drawer count")

    tab = center.officer.open_tab("/badges/1")
    tab.click("Its log")
    expect rows(tab).map(row => row.replace("Mar 1, ", "")) == [
      "Loan struck out 1 Bo (B), 6:00 AM to 7:00 AM “Never happened” cleo 9:00 AM",
      "Loan corrected 1 Ann (A), 6:00 AM to 8:00 AM Bo (B), 6:00 AM to 7:00 AM “Misread” cleo 9:00 AM",
      "Returned 1 Ann (A), 6:00 AM to 8:00 AM cleo 9:00 AM",
      "Handed out 1 Ann (A), since 6:00 AM cleo 9:00 AM",
      "Added to stock 1 Admin 9:00 AM",
    ]
    expect tab.count(css("del")) == 2
    for (query, numbers) in [
      ("search=ann", "1 1 1"), ("search=drawer", "2"), ("filter=kind:added", "4 3 2 1"),
    ] {
      tab.visit("/log?{query}")
      expect badges(tab).join(" ") == numbers
    }
  })
}

test "a number finds the rows that show it whole" with scenarios, test_tabs {
  play(() => {
    center = door_center()
    center.clerk.send(Server.roster.add("Di", "1042"))
    center.clerk.send(Server.roster.add("Eve", "H-2041"))
    center.hand_out(3, "C", "16:00")
    center.correct(center.loan(3, "C"), "1042", "16:00", none)
    center.mark_checked(0)
    center.lose(3, note: "Police report 4411")
    center.hand_out(4, "H-2041")

    tab = center.officer.open_tab("/log")
    for (search, found) in [
      ("1042", "Lost, Change checked, Loan corrected"),
      ("Police report 4411", "Lost"),
      ("104", ""),
      ("441", ""),
      ("2041", "Handed out"),
    ] {
      tab.visit("/log?search={search.replace(" ", "+")}")
      expect kinds(tab).join(", ") == found
    }

    tab.visit("/loans?search=2041")
    expect rows(tab) == ["Eve H-2041 4 Mar 1, 6:00 PM Still out"]
  })
}

test "a list refuses a search, a filter or an order that's longer than anyone needs"
    with scenarios {
  play(() => {
    officer = open_center().officer
    long = List.filled_by(1000, n => "kind:{n}").join(", ")
    for query in [Query { search: long }, Query { filter: long }, Query { sort: long }] {
      expect officer.send(Server.log_list.page(query)) fails e and e.kind is :invalid
      expect officer.send(Server.loan_list.page(query)) fails e and e.kind is :invalid
    }
  })
}

test "the longest note can be searched for whole, with every kind ticked" with scenarios {
  play(() => {
    (center, note) = (open_center(), "📮".repeat(500))
    center.lose(1, note: note)
    query = Query { search: note, filter: Kind.all.map(kind => "kind:{kind.name}").join(",") }
    expect center.officer.send(Server.log_list.page(query)).rows.map(row => row.kind) == [:lost]
  })
}
