// A small mail center for the scenes. Its clock starts on Monday 2027-03-01, at 09:00 UTC.
import calls { Seen }
import test_tabs { BrowserTab, open_blank_tab }
import time
import extra/data_table { Query }
import server/scenarios { TestClient, wait }
import ../share/badges { Status }
import ../share/entries { Kind }
import ../share/loans { Loan }
import ../share/swipes { Finding, RowCounts }
import ./account { sign_in_by_form, signed_in }
import ./cards { Card }
import ./checks
import ./desk
import ./door_import
import ./log_list
import ./lookup { Whereabouts }
import ./people { invited }
import ./reviews
import ./roster
import ./stock
import ./security
import ./losses
import ./corrections
import ./loan_list { ShownLoan }

pub data Center { boss: TestClient, clerk: TestClient, officer: TestClient }

// It has the badges 1 to 4, and the workers Ann (A), Bo (B) and Cy (C).
pub fn open_center() -> Center {
  boss = signed_in("admin")
  _ = boss.send(Server.stock.add(1, 4))
  for name in ["Ann", "Bo", "Cy"] { boss.send(Server.roster.add(name, name.first_bytes(1))) }
  Center { boss, clerk: invited("cleo").0, officer: invited("otto", :officer).0 }
}

// A time such as "08:30" on the first day.
pub fn at(clock: Str) -> Moment {
  time.parse("2027-03-01T{clock}:00Z") else panic("not a time")
}

pub fn Center.card(self, number: Int) -> Card { copy @clerk.send(Server.cards.all())[number - 1] }

pub fn Center.seen(self, number: Int) -> Seen<Card> { Seen.of(@card(number)) }

pub fn Center.status(self, number: Int) -> Status { @card(number).status }

pub fn Center.hand_out(self, number: Int, worker: Str, clock: Str? = none) {
  @clerk.send(Server.desk.hand_out(number, worker, clock.map(it => at(it))))
}

pub fn Center.take_back(self, number: Int, clock: Str? = none) {
  @clerk.send(Server.desk.take_back(@seen(number), clock.map(it => at(it))))
}

pub fn Center.clear(self, number: Int) {
  @officer.send(Server.security.confirm_cleared(@seen(number)))
}

pub fn Center.withdraw_clearance(self, number: Int, reason: Str = "Wrong row") {
  @officer.send(Server.security.withdraw_clearance(@seen(number), reason))
}

pub fn Center.lose(self, number: Int, clock: Str? = none, note: Str = "") {
  @clerk.send(Server.losses.report(@seen(number), clock.map(it => at(it)), note))
}

pub fn Center.lose_instead_of_return(self, number: Int, clock: Str) {
  @clerk.send(Server.losses.report(@seen(number), at(clock), "", never_returned: true))
}

pub fn Center.lend(self, number: Int, worker: Str, from: Str, to: Str) {
  @hand_out(number, worker, from)
  @take_back(number, to)
}

// The latest loan of that badge to that worker.
pub fn Center.loan(self, number: Int, worker: Str) -> Seen<ShownLoan> {
  rows = @clerk.send(Server.loan_list.page(Query {}, badge: number)).rows
  found = rows.first_where(row => row.worker.staff_number == worker)
  Seen.of(found else panic("no such loan"))
}

pub fn Center.add_missed(self, number: Int, worker: Str, from: Str, to: Str?) {
  @clerk.send(
    Server.corrections.add_missed(number, worker, at(from), to.map(it => at(it)), "On paper")
  )
}

pub fn Center.correct(self, seen: Seen<ShownLoan>, worker: Str, from: Str, to: Str?) {
  @clerk.send(Server.corrections.correct(seen, worker, at(from), to.map(it => at(it)), "Misread"))
}

pub fn Center.strike_out(self, seen: Seen<ShownLoan>) {
  @clerk.send(Server.corrections.strike_out(seen, "Never happened"))
}

pub fn Center.swap(self, first: Seen<ShownLoan>, second: Seen<ShownLoan>) {
  @clerk.send(Server.corrections.swap_workers(first, second, "Mixed up"))
}

pub fn Center.withdraw_loss(self, number: Int, was_returned: Bool = false) {
  @officer.send(Server.losses.withdraw(@seen(number), "Wrong number", was_returned))
}

// What a lookup says of that badge.
pub fn Center.whereabouts(self, number: Int, when: Moment) -> Whereabouts? {
  @officer.send(Server.lookup.who_held(number, when))?.finding
}

// How many entries the log has in all, or of one kind.
pub fn Center.log_count(self, kind: Kind? = none, search: Str = "") -> Int {
  filter = kind.map(it => "kind:{it.name}") else ""
  @officer.send(Server.log_list.page(Query { search, filter })).total
}

pub fn Center.to_check(self) -> List<Text> {
  @officer.send(Server.checks.list())
    .map(row => "{row.badge}: {row.from?.name else "nobody"} to {row.to?.name else "nobody"}")
}

pub fn Center.mark_checked(self, position: Int) {
  row = copy @officer.send(Server.checks.list())[position]
  @officer.send(Server.checks.mark(row.badge, row.id))
}

// Ann had badge 1 from 09:00 to 12:00, and it was cleared at 15:00. Bo had badge 2 from 10:00 until
// he lost it at 14:00. It's now 18:00.
pub fn door_center() -> Center {
  center = open_center()
  wait(6h)
  center.lend(1, "A", "09:00", "12:00")
  center.clear(1)
  center.hand_out(2, "B", "10:00")
  center.lose(2, "14:00")
  wait(3h)
  center
}

// The same, and Cy has had badge 3 since 16:00.
pub fn center_with_three_loans() -> Center {
  center = door_center()
  center.hand_out(3, "C", "16:00")
  center
}

pub const mixed_file = """
  Time,Door,Badge,Reader
  2027-03-01 08:59:59,Dock,1,r1
  2027-03-01 09:00,Dock,001,r1
  2027-03-01 09:00:40, dock ,1,r2
  2027-03-01 12:00:30,"Hall, east",1,r3
  2027-03-01 12:01,Dock,1,r1
  2027-03-01T15:00+01:00,Dock,2,r1
  2027-03-01 10:00,Dock,5001,r1
  yesterday,,P-77,r1
  """

pub fn upload(text: Str) -> calls.Upload<1_000_000> {
  calls.Upload { client_file_name: "doors.csv", client_content_type: "text/csv", bytes: text.bytes }
}

pub fn Center.import_file(self, text: Str) -> RowCounts {
  @officer.send(Server.door_import.add_file(upload(text), "UTC"))
}

pub fn Center.swipe(self, number: Int, clock: Str, door: Str = "Dock") {
  _ = @import_file("badge,time,door\n{number},{at(clock)},{door}")
}

pub fn Center.review(self, number: Int, clock: Str, finding: Finding) {
  @officer.send(Server.reviews.accept(number, [((number, at(clock), "dock"), finding)], "Seen"))
}

pub fn tab_in_new_york(name: Str, address: Str) -> BrowserTab {
  tab = open_blank_tab(browser: name)
  tab.set_time_zone("America/New_York")
  tab.visit(address)
  sign_in_by_form(tab, name, "a-password")
  tab
}

// These two are for tests that build their own rows, with no server.
pub fn hour(n: Int) -> Moment { Moment.epoch() + 1h * n }

pub fn loan_of(badge: Int, worker: Str, from: Int, to: Int? = none) -> Loan {
  Loan {
    badge,
    worker,
    out_at: hour(from),
    ending: if to is some(end) { :returned(hour(end)) } else { :still_out },
  }
}
