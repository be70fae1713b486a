import tasks
import test_tabs
import extra/data_table { Query }
import server/scenarios { kill, start }
import ./helpers { Center, door_center, mixed_file, open_center, upload }
import ./main { play }
import ./people { invited }
import ./screen_helpers { rows }
import ./swipe_list

with scenarios

test "an import counts its rows and logs that, and the same file again adds nothing"
    with test_tabs {
  play(() => {
    center = door_center()
    expect center.import_file(mixed_file) == RowCounts { added: 5, repeated: 1, skipped: 2 }
    kill()
    start([])
    expect center.import_file("\u{feff}{mixed_file.replace("\n", "\r\n")}")
      == RowCounts { added: 0, repeated: 6, skipped: 2 }
    expect rows(center.officer.open_tab("/log?filter=kind:imported")) == [
      "Door log imported 0 added, 6 repeated and 2 skipped otto Mar 1, 6:00 PM",
      "Door log imported 5 added, 1 repeated and 2 skipped otto Mar 1, 6:00 PM",
    ]
  })
}

test "a swipe is its badge, its minute and its door in any case" {
  play(() => {
    file = """
      badge,time,door
      1,2027-03-01 10:00,Entrée
      1,2027-03-01 11:00+01:00,ENTRÉE
      1,2027-03-01 10:00,Entree
      1,2027-03-01 10:01,Entrée
      2,2027-03-01 10:00,Entrée
      """
    expect door_center().import_file(file) == RowCounts { added: 4, repeated: 1, skipped: 0 }
  })
}

test "a file with a bad row saves and logs nothing" {
  play(() => {
    center = door_center()
    good = "badge,time,door\n3,2027-03-01 11:00,Dock\n"
    logged = center.log_count()
    for bad in [
      "2027-03-01 18:01,A", "2026-09-02 17:59,A", "2027-02-30 10:00,A", "2027-03-01 10:00,",
    ] {
      expect center.import_file("{good}4,{bad}") fails e and e.message.starts_with("Line 3: ")
    }

    expect center.log_count() == logged
    expect center.status(3) is :ready
    expect center.import_file("{good}4,2027-03-01 18:00:59,A\n4,2026-09-02 18:00,A").added == 3
  })
}

test "a line that ends inside quotes, or has a cell too many, refuses the file at that line" {
  play(() => {
    center = door_center()
    (open_quote, extra_cell) = (
      "That isn't valid CSV: a quote isn't closed.",
      "It has 4 cells, but the header has 3. A cell with a comma in it needs quotes.",
    )
    two_stray_quotes = """
      badge,time,door,note
      5001,2027-03-01 17:50,Dock,"tailgated
      1,2027-03-01 17:55,Hall,
      5002,2027-03-01 17:56,Gate,gap of 2"
      """
    later_quoted_cell = """
      badge,time,door
      1,2027-03-01 17:00,"Dock
      1,2027-03-01 17:01,Gate
      1,2027-03-01 17:02,"Hall, east"
      """
    (file, why) = each(
      (two_stray_quotes, open_quote),
      (later_quoted_cell, open_quote),
      ("door,badge,time\nHall, east,1,2027-03-01 17:55", extra_cell),
      ("badge,time,door\n1,2027-03-01 17:55,Hall,", extra_cell),
    )
    logged = center.log_count()
    expect center.import_file(file) fails e and e.message == "Line 2: {why}"
    expect center.log_count() == logged
    expect center.officer.send(Server.swipe_list.page(Query {}, :every_swipe)).total == 0
  })
}

test "short rows, commas within quotes and a quote in an unquoted cell are all read" {
  play(() => {
    center = door_center()
    center.hand_out(3, "C", "16:00")
    file = [
      "badge,time,door,note",
      `5001,2027-03-01 17:50,Dock,gap of 2"`,
      "",
      `1,2027-03-01 17:55,"Hall, east","said ""hi"""`,
      "3,2027-03-01 17:56,Gate",
    ].join("\n")
    expect center.import_file(file) == RowCounts { added: 2, repeated: 0, skipped: 1 }
    expect center.officer.send(Server.swipe_list.of_badge(1, :every_swipe)).map(it => it.door)
      == ["Hall, east"]
    expect center.status(1) is :to_clear
  })
}

test "only an officer imports" {
  play(() => {
    center = door_center()
    for other in [center.clerk, center.boss] {
      expect other.send(Server.door_import.add_file(upload(mixed_file), "UTC")) fails e
        and e.kind is :forbidden
    }
  })
}

test "two officers who import one file together add each swipe once" {
  play(() => {
    center = door_center()
    centers = [copy center, Center { ..center, officer: invited("olga", :officer).0 }]
    simulate(only: [], () => {
      replies = tasks.map_index(2, i => centers[i].import_file(mixed_file))
      expect replies.map(counts => counts.added).sorted() == [0, 5]
    })
  })
}

test "an import is saved whole and once, through crashes, disk faults and a restart" {
  set_time_limit(2m)
  play(() => {
    center = open_center()
    same_call = center.officer.with_header("idempotency-key", "first")
    file = upload("badge,time,door\n3,2027-03-01 07:00,Dock\n4,2027-03-01 08:00,Dock")
    _ = simulate(() => same_call.post_call(Server.door_import.add_file(file, "UTC")))
    expect same_call.send(Server.door_import.add_file(file, "UTC")).added == 2
    kill()
    start([])
    expect center.officer.send(Server.swipe_list.count()) == 2
    expect center.card(3).opened_door and center.card(4).opened_door
    expect center.log_count(:imported) == 1
  })
}
