// A few busy days, to look at the screens with. README.md shows how.
import server/scenarios { wait }
import ./account { signed_in }
import ./helpers { Center }
import ./people { invited }
import ./roster
import ./stock

const names: List<Text> = [
  "Amara Okafor",
  "Ben Whitfield",
  "Carmen Ruiz",
  "Dmitri Volkov",
  "Esther Lindqvist",
  "Farid Haddad",
  "Grace Nakamura",
  "Héctor Villanueva-Castillo",
  "Imani Brooks",
  "Jonas Weber",
  "Keisha Turner",
  "Liam O'Connell",
  "Mei Chen",
  "Noor Rahman",
]

pub fn busy_season() -> Center {
  center = Center {
    boss: signed_in("admin"),
    clerk: invited("cleo").0,
    officer: invited("otto", :officer).0,
  }

  _ = center.boss.send(Server.stock.add(1, 18))
  for i, name in names { center.clerk.send(Server.roster.add(name, staff_number(i))) }

  center.lend(3, staff_number(0), "01:00", "05:30")
  center.clear(3)
  for day in 0..3 { work_a_shift(center, day) }
  for i in 0..10 {
    wait(7m)
    center.hand_out(i + 3, staff_number(i))
  }

  wait(5h)
  center.lose(5, note: "Came off the lanyard at dock 4")
  for number in [4, 8, 11] { center.take_back(number) }
  center.add_missed(3, staff_number(13), "06:00", "08:30")
  wait(25m)
  _ = center.import_file("""
    badge,time,door
    1,2027-03-01 10:15,Sorting hall
    2,2027-03-01 19:02,Loading dock 4
    3,2027-03-01 07:40,Sorting hall
    5,2027-03-04 15:20,"Registered mail cage, east"
    14,2027-03-04 02:47,Staff entrance
    """)
  center
}

fn staff_number(position: Int) -> Text { "H-{2041 + position % names.size}" }

fn work_a_shift(center: Center, day: Int) {
  first = 1 + day * 2
  for i in 0..10 {
    wait(6m)
    center.hand_out(first + i, staff_number(i + day * 5))
  }

  wait(8h)
  for i in 0..10 { center.take_back(first + i) }
  wait(3h)
  for i in 0..10 { center.clear(first + i) }
  wait(12h)
}
