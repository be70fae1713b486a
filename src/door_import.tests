import tasks
import test_tabs { css }
import extra/data_table { Query }
import server/scenarios { kill, start, wait }
import ./helpers { Center, at, door_center, mixed_file, open_center, upload }
import ./log_list
import ./lookup
import ./main { play }
import ./people { invited }
import ./security
import ./swipe_list

with scenarios

test "an import counts its rows and logs that, and the same file again adds nothing"
    with test_tabs {
  play(() => {
    center = door_center()
    expect center.import_file(mixed_file) == RowCounts { added: 5, repeated: 1, skipped: 2 }
    kill()
    start([])
    expect center.import_file("\u{feff}{mixed_file.replace("\n", "\r\n")}")
      == RowCounts { added: 0, repeated: 6, skipped: 2 }
    expect center.officer.open_tab("/log?filter=kind:imported").texts(css("tbody tr")) == [
      "Door log imported 0 added, 6 repeated and 2 skipped otto Mar 1, 6:00 PM",
      "Door log imported 5 added, 1 repeated and 2 skipped otto Mar 1, 6:00 PM",
    ]
  })
}

test "a swipe is its badge, its minute and its door in any case" {
  play(() => {
    file = """
      badge,time,door
      1,2027-03-01 10:00,Entrée
      1,2027-03-01 11:00+01:00,ENTRÉE
      1,2027-03-01 10:00,Entree
      1,2027-03-01 10:01,Entrée
      2,2027-03-01 10:00,Entrée
      """
    expect door_center().import_file(file) == RowCounts { added: 4, repeated: 1, skipped: 0 }
  })
}

test "a file with a bad row saves and logs nothing" {
  play(() => {
    center = door_center()
    good = "badge,time,door\n3,2027-03-01 11:00,Dock\n"
    logged = center.officer.send(Server.log_list.page(Query {})).total
    for bad in [
      "2027-03-01 18:01,A", "2026-09-02 17:59,A", "2027-02-30 10:00,A", "2027-03-01 10:00,",
    ] {
      expect center.import_file("{good}4,{bad}") fails e and e.message.starts_with("Line 3: ")
    }

    expect center.officer.send(Server.log_list.page(Query {})).total == logged
    expect center.status(3) is :ready
    expect center.import_file("{good}4,2027-03-01 18:00:59,A\n4,2026-09-02 18:00,A").added == 3
  })
}

test "a line that ends inside quotes, or has a cell too many, refuses the file at that line" {
  play(() => {
    center = door_center()
    (open_quote, extra_cell) = (
      "That isn't valid CSV: a quote isn't closed.",
      "It has 4 cells, but the header has 3. A cell with a comma in it needs quotes.",
    )
    two_stray_quotes = """
      badge,time,door,note
      5001,2027-03-01 17:50,Dock,"tailgated
      1,2027-03-01 17:55,Hall,
      5002,2027-03-01 17:56,Gate,gap of 2"
      """
    later_quoted_cell = """
      badge,time,door
      1,2027-03-01 17:00,"Dock
      1,2027-03-01 17:01,Gate
      1,2027-03-01 17:02,"Hall, east"
      """
    (file, why) = each(
      (two_stray_quotes, open_quote),
      (later_quoted_cell, open_quote),
      ("door,badge,time\nHall, east,1,2027-03-01 17:55", extra_cell),
      ("badge,time,door\n1,2027-03-01 17:55,Hall,", extra_cell),
    )
    logged = center.officer.send(Server.log_list.page(Query {})).total
    expect center.import_file(file) fails e and e.message == "Line 2: {why}"
    expect center.officer.send(Server.log_list.page(Query {})).total == logged
    expect center.officer.send(Server.swipe_list.page(Query {}, :every_swipe)).total == 0
  })
}

test "short rows, commas within quotes and a quote in an unquoted cell are all read" {
  play(() => {
    center = door_center()
    center.hand_out(3, "C", "16:00")
    file = [
      "badge,time,door,note",
      `5001,2027-03-01 17:50,Dock,gap of 2"`,
      "",
      `1,2027-03-01 17:55,"Hall, east","said ""hi"""`,
      "3,2027-03-01 17:56,Gate",
    ].join("\n")
    expect center.import_file(file) == RowCounts { added: 2, repeated: 0, skipped: 1 }
    expect center.officer.send(Server.swipe_list.of_badge(1, :every_swipe)).map(it => it.door)
      == ["Hall, east"]
    expect center.status(1) is :to_clear
  })
}

test "only an officer imports" {
  play(() => {
    center = door_center()
    for other in [center.clerk, center.boss] {
      expect other.send(Server.door_import.add_file(upload(mixed_file), "UTC")) fails e
        and e.kind is :forbidden
    }
  })
}

test "two officers who import one file together add each swipe once" {
  play(() => {
    center = door_center()
    centers = [copy center, Center { ..center, officer: invited("olga", :officer).0 }]
    simulate(only: [], () => {
      replies = tasks.map_index(2, i => centers[i].import_file(mixed_file))
      expect replies.map(counts => counts.added).sorted() == [0, 5]
    })
  })
}

test "a ready badge that opened a door since it was cleared has to be cleared again"
    with test_tabs {
  play(() => {
    center = door_center()
    card = center.card(1)
    center.swipe(1, "14:59")
    expect center.card(1) == card and card.status is :ready

    desk = center.clerk.open_tab("/")
    desk.click("Badge 1")
    desk.type("Worker", "C")
    desk.press("enter")
    file = "badge,time,door\n1,2027-03-01 15:00,Dock\n3,2027-03-01 11:00,Dock"
    _ = center.import_file(file)
    wait(3s)
    desk.click("Hand out badge 1")
    expect desk.screen().contains("Badge 1 opened a door, and is waiting to be cleared.")
    expect center.hand_out(3, "C") fails e and e.kind is :invalid
    desk.click("Close")
    expect desk.texts(css(".badge-card.is-to_clear")) == ["1 Opened a door", "3 Opened a door"]
    desk.visit("/clearing")
    expect desk.texts(css(".waiting li"))[1..] == ["1 Opened a door", "3 Opened a door"]

    expect center.officer.open_tab("/log?filter=kind:opened_door").texts(css("tbody tr")) == [
      "Opened a door 3 Swiped Mar 1, 11:00 AM, so it has to be cleared otto Mar 1, 6:00 PM",
      "Opened a door 1 Swiped Mar 1, 3:00 PM, so it has to be cleared otto Mar 1, 6:00 PM",
    ]
    expect center.officer.send(Server.lookup.who_held(1, at("16:00")))?.finding == :nobody

    for number in [1, 3] { center.clear(number) }
    _ = center.import_file(file)
    expect center.status(1) is :ready and center.status(3) is :ready
  })
}

test "a swipe leaves a badge that's out, or already waiting, just as it was" {
  play(() => {
    center = door_center()
    center.hand_out(3, "C", "16:00")
    center.lend(4, "A", "16:00", "17:00")
    for number in 2..=4 {
      card = center.card(number)
      center.swipe(number, "18:00")
      expect center.card(number) == card
    }

    center.strike_out(center.loan(3, "C"))
    expect center.status(3) is :to_clear
  })
}

test "a lost badge that opened a door since it was cleared has to be cleared again" with test_tabs {
  play(() => {
    center = door_center()
    center.clear(2)
    wait(1h)
    center.swipe(2, "17:59")
    tab = center.officer.open_tab("/clearing")
    expect tab.is_visible("Nothing is waiting.")

    center.swipe(2, "18:00")
    wait(3s)
    expect tab.texts(css(".waiting li"))
      == ["2 Lost by Bo (B) Mar 1, 2:00 PM · 5 hours ago Opened a door Confirm cleared"]
    expect tab.texts(css(`nav [href="/clearing"] .count`)) == ["1"]
    expect center.clerk.open_tab("/").texts(css(".badge-card.is-lost"))
      == ["2 Lost by Bo Mar 1, 2:00 PM"]

    tab.click("Confirm cleared: badge 2")
    center.swipe(2, "18:00")
    card = center.card(2)
    expect (card.status, card.since) == (:lost, at("14:00"))
    expect not card.needs_clearing and not card.opened_door
    expect center.officer.open_tab("/log?filter=kind:opened_door").texts(css("tbody tr"))
      == ["Opened a door 2 Swiped Mar 1, 6:00 PM, so it has to be cleared otto Mar 1, 7:00 PM"]
  })
}

test "a lost badge that's already waiting is listed as before, and nothing is logged"
    with test_tabs {
  play(() => {
    center = door_center()
    center.swipe(2, "16:00")
    expect center.officer.open_tab("/clearing").texts(css(".waiting li"))
      == ["2 Lost by Bo (B) Mar 1, 2:00 PM · 4 hours ago Confirm cleared"]
    expect center.officer.send(Server.log_list.page(Query { filter: "kind:opened_door" })).total
      == 0
  })
}

test "a lost badge only says that it opened a door if it was sent back after the report" {
  play(() => {
    center = door_center()
    center.swipe(1, "16:00")
    center.lose(1, "13:00")
    expect not center.card(1).opened_door
    center.clear(1)
    center.swipe(1, "18:00")
    expect center.card(1).opened_door
    center.clear(1)
    center.officer.send(Server.security.withdraw_clearance(center.seen(1), "Wrong row"))
    expect center.card(1).opened_door
    center.withdraw_loss(1)
    expect center.card(1).opened_door and center.status(1) is :to_clear
    center.lose(1)
    expect not center.card(1).opened_door
  })
}

test "a badge says that it opened a door until it's cleared, or has a newer return" {
  play(() => {
    center = door_center()
    center.swipe(1, "15:30")
    center.correct(center.loan(1, "A"), "A", "08:00", "12:00")
    expect center.card(1).opened_door
    center.clear(1)
    expect not center.card(1).opened_door
    center.officer.send(Server.security.withdraw_clearance(center.seen(1), "Wrong row"))
    expect center.card(1).opened_door
    center.add_missed(1, "C", "15:10", "16:00")
    expect not center.card(1).opened_door and center.card(1).since == at("16:00")
  })
}

test "within a minute, a card shows whichever of a return and a swipe was saved last"
    with test_tabs {
  play(() => {
    center = door_center()
    center.hand_out(3, "C", "16:00")
    center.clear(2)
    center.swipe(2, "18:00")
    center.withdraw_loss(2)
    center.take_back(2)

    center.take_back(3)
    center.clear(3)
    center.swipe(3, "18:00")

    tab = center.clerk.open_tab("/")
    expect tab.texts(css(".badge-card.is-to_clear"))
      == ["2 From Bo Mar 1, 6:00 PM", "3 Opened a door"]
    tab.visit("/clearing")
    expect tab.texts(css(".waiting li"))
      == ["3 Opened a door", "2 Returned by Bo (B) Mar 1, 6:00 PM · now"]
  })
}

test "a change to a loan that ends in that minute is only a newer return if it gave that end" {
  play(() => {
    center = door_center()
    center.lend(3, "C", "16:00", "18:00")
    for number in [2, 3] {
      center.clear(number)
      center.swipe(number, "18:00")
    }

    center.correct(center.loan(3, "C"), "A", "17:00", "18:00")
    expect center.card(3).opened_door
    center.add_missed(3, "C", "18:00", "18:00")
    expect not center.card(3).opened_door
    center.strike_out(center.loan(3, "C"))
    expect center.card(3).opened_door

    // Ann's return comes back as it stood, but Bo's gets the loss's new time.
    center.lose_instead_of_return(3, "17:30")
    center.correct(center.loan(3, "A"), "A", "17:00", "18:00")
    center.correct(center.loan(2, "B"), "B", "10:00", "18:00")
    for number in [2, 3] { center.withdraw_loss(number, was_returned: true) }
    expect center.card(3).opened_door and not center.card(2).opened_door
  })
}

test "an import is saved whole and once, through crashes, disk faults and a restart" {
  set_time_limit(2m)
  play(() => {
    center = open_center()
    same_call = center.officer.with_header("idempotency-key", "first")
    file = upload("badge,time,door\n3,2027-03-01 07:00,Dock\n4,2027-03-01 08:00,Dock")
    _ = simulate(() => same_call.post_call(Server.door_import.add_file(file, "UTC")))
    expect same_call.send(Server.door_import.add_file(file, "UTC")).added == 2
    kill()
    start([])
    expect center.officer.send(Server.swipe_list.count()) == 2
    expect center.card(3).opened_door and center.card(4).opened_door
    expect center.officer.send(Server.log_list.page(Query { filter: "kind:imported" })).total == 1
  })
}
