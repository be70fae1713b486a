// A small mail center for the scenes. Its clock starts on Monday 2027-03-01, at 09:00 UTC.
import calls { Seen }
import test_tabs { BrowserTab, open_blank_tab }
import time
import extra/data_table { Query }
import server/scenarios { TestClient }
import ../share/badges { Status }
import ./account { sign_in_by_form, signed_in }
import ./cards { Card }
import ./checks
import ./desk
import ./people { invited }
import ./roster
import ./stock
import ./security
import ./losses
import ./corrections
import ./loan_list { ShownLoan }

pub data Center { boss: TestClient, clerk: TestClient, officer: TestClient }

// It has the badges 1 to 4, and the workers Ann (A), Bo (B) and Cy (C).
pub fn open_center() -> Center {
  boss = signed_in("admin")
  _ = boss.send(Server.stock.add(1, 4))
  for name in ["Ann", "Bo", "Cy"] { boss.send(Server.roster.add(name, name.first_bytes(1))) }
  Center { boss, clerk: invited("cleo").0, officer: invited("otto", :officer).0 }
}

// A time such as "08:30" on the first day.
pub fn at(clock: Str) -> Moment {
  time.parse("2027-03-01T{clock}:00Z") else panic("not a time")
}

pub fn Center.card(self, number: Int) -> Card { copy @clerk.send(Server.cards.all())[number - 1] }

pub fn Center.seen(self, number: Int) -> Seen<Card> { Seen.of(@card(number)) }

pub fn Center.status(self, number: Int) -> Status { @card(number).status }

pub fn Center.hand_out(self, number: Int, worker: Str, clock: Str? = none) {
  @clerk.send(Server.desk.hand_out(number, worker, clock.map(it => at(it))))
}

pub fn Center.take_back(self, number: Int, clock: Str? = none) {
  @clerk.send(Server.desk.take_back(@seen(number), clock.map(it => at(it))))
}

pub fn Center.clear(self, number: Int) {
  @officer.send(Server.security.confirm_cleared(@seen(number)))
}

pub fn Center.lose(self, number: Int, clock: Str? = none, note: Str = "") {
  @clerk.send(Server.losses.report(@seen(number), clock.map(it => at(it)), note))
}

pub fn Center.lose_instead_of_return(self, number: Int, clock: Str) {
  @clerk.send(Server.losses.report(@seen(number), at(clock), "", never_returned: true))
}

pub fn Center.lend(self, number: Int, worker: Str, from: Str, to: Str) {
  @hand_out(number, worker, from)
  @take_back(number, to)
}

// The latest loan of that badge to that worker.
pub fn Center.loan(self, number: Int, worker: Str) -> Seen<ShownLoan> {
  rows = @clerk.send(Server.loan_list.page(Query { search: "{number}" })).rows
  Seen.of(rows.first_where(row => row.worker.staff_number == worker) else panic("no such loan"))
}

pub fn Center.add_missed(self, number: Int, worker: Str, from: Str, to: Str?) {
  @clerk.send(
    Server.corrections.add_missed(number, worker, at(from), to.map(it => at(it)), "On paper")
  )
}

pub fn Center.correct(self, seen: Seen<ShownLoan>, worker: Str, from: Str, to: Str?) {
  @clerk.send(Server.corrections.correct(seen, worker, at(from), to.map(it => at(it)), "Misread"))
}

pub fn Center.strike_out(self, seen: Seen<ShownLoan>) {
  @clerk.send(Server.corrections.strike_out(seen, "Never happened"))
}

pub fn Center.swap(self, first: Seen<ShownLoan>, second: Seen<ShownLoan>) {
  @clerk.send(Server.corrections.swap_workers(first, second, "Mixed up"))
}

pub fn Center.withdraw_loss(self, number: Int, was_returned: Bool = false) {
  @officer.send(Server.losses.withdraw(@seen(number), "Wrong number", was_returned))
}

pub fn Center.to_check(self) -> List<Text> {
  @officer.send(Server.checks.list())
    .map(row => "{row.badge}: {row.from?.name else "nobody"} to {row.to?.name else "nobody"}")
}

pub fn Center.mark_checked(self, position: Int) {
  row = copy @officer.send(Server.checks.list())[position]
  @officer.send(Server.checks.mark(row.badge, row.id))
}

pub fn tab_in_new_york(name: Str, address: Str) -> BrowserTab {
  tab = open_blank_tab(browser: name)
  tab.set_time_zone("America/New_York")
  tab.visit(address)
  sign_in_by_form(tab, name, "a-password")
  tab
}
