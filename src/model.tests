// Random mornings at the desk, compared with a plain model that shares no code with the server.
// Times are in minutes from 09:00, and are close together so that many of them tie.
import calls { Seen }
import random
import extra/data_table { Query }
import server/scenarios { wait }
import ./cards
import ./helpers { Center, at, open_center }
import ./loan_list { ShownLoan }
import ./lookup
import ./main { play }
import ./timeline

const forever = 99
const earliest = -20

data Held { badge: Int, worker: Text, from: Int, to: Int }

data Model {
  now: Int = 0,
  loans: List<Held> = [],
  lost: Map<Int, Int> = Map(),
  cleared: Map<Int, Int> = Map(),
}

type Step = pass_time | hand_out | take_back | lose | clear | add_missed | correct | strike_out

test "the server saves just what's possible, and then answers as the model does" with scenarios {
  set_time_limit(5m)
  seed = each(0..8)
  play(() => {
    center = open_center()
    var model = Model {}, rng = random.new(seed)
    for _ in 0..150 {
      step = Step.all[rng.below(Step.all.size)]
      if step is :lose | :strike_out and rng.below(4) > 0 { continue }  // Or nothing would be left.
      from = model.now + 1 - rng.below(if rng.below(2) == 0 { 4 } else { -earliest })
      drawn = Held {
        badge: 1 + rng.below(4),
        worker: ["A", "B", "C"][rng.below(3)],
        from,
        to: from + rng.below(6) - 1,
      }

      was_ready = ready_badges(center)
      take_step(center, edit model, step, drawn)
      for badge in ready_badges(center) {
        expect model.may_offer(badge) and (was_ready.has(badge) or step is :clear)
      }
    }

    for badge in 1..=4 { compare_history(center, model, badge) }
  })
}

fn take_step(center: Center, edit model: Model, step: Step, drawn: Held) {
  Held { badge, worker, from, to } = drawn
  open = model.loans.find_where(loan => loan.badge == badge and loan.to == forever)
  status = center.status(badge)
  var next = copy model, is_allowed = true, is_refused = false
  match step {
    :pass_time => {
      wait(1m)
      next.now += 1
    }
    :hand_out => {
      next.loans.push(Held { ..drawn, to: forever })
      is_allowed = status is :ready and from >= (model.cleared.get(badge) else earliest)
      is_refused = center.hand_out(badge, worker, clock(from)) fails _
    }
    :take_back => {
      if open is some(i) { next.loans[i].to = from } else { is_allowed = false }
      is_refused = center.take_back(badge, clock(from)) fails _
    }
    :lose => {
      if open is some(i) { next.loans[i].to = from }
      next.lost[badge] = from
      is_allowed = not model.lost.has(badge) and from <= model.now
      is_refused = center.lose(badge, clock(from)) fails _
    }
    :clear => {
      if status is not :to_clear { return }
      next.cleared[badge] = model.now
      center.clear(badge)
      expect center.status(badge) is :ready
    }
    :add_missed => {
      next.loans.push(drawn)
      is_refused = center.add_missed(badge, worker, clock(from), clock(to)) fails _
    }
    :correct => {
      i = model.loans.find_last_where(loan => loan.badge == badge) else return
      seen = find_loan(center, model.loans[i])
      next.loans[i] = drawn
      if seen.value.outcome is :lost { next.lost[badge] = to }
      is_allowed = drawn != model.loans[i]
      is_refused = center.correct(seen, worker, clock(from), clock(to)) fails _
    }
    :strike_out => {
      i = model.loans.find_last_where(loan => loan.badge == badge) else return
      center.strike_out(find_loan(center, next.loans.remove(i)))
    }
  }

  expect is_refused != (is_allowed and next.is_possible())
  if not is_refused { model = next }
}

fn Model.is_possible(self) -> Bool {
  for i, loan in @loans {
    if loan.from > min(loan.to, @now) or @now < loan.to < forever { return false }
    if loan.to > (@lost.get(loan.badge) else forever) { return false }
    rivals = @loans[..i].filter(other => other.badge == loan.badge or other.worker == loan.worker)
    if rivals.any(other => other.from < loan.to and loan.from < other.to) { return false }
  }

  true
}

fn Model.may_offer(self, badge: Int) -> Bool {
  not @lost.has(badge)
    and @loans.all(
      loan => loan.badge != badge or (@cleared.get(badge) is some(cleared) and loan.to <= cleared)
    )
}

fn compare_history(center: Center, model: Model, badge: Int) {
  history = model.loans.filter(loan => loan.badge == badge).sorted_by(loan => (loan.from, loan.to))
  for minute in earliest..=model.now {
    answer = center.officer.send(Server.lookup.who_held(badge, moment(minute)))
    holder = if answer?.finding is some(:held(worker, _, _)) {
      some(worker.staff_number)
    } else {
      none
    }

    expect holder == history.first_where(loan => loan.from <= minute < loan.to)?.worker
  }

  events = center.officer.send(Server.timeline.of_badge(badge)).events
  expect events.filter(it => it.kind is :handed_out).map(it => it.at)
    == history.map(loan => moment(loan.from))
  expect events.first_where(it => it.kind is :lost)?.at
    == model.lost.get(badge).map(it => moment(it))
  expect events.count(it => it.kind is :lost) <= 1
}

fn ready_badges(center: Center) -> List<Int> {
  center.clerk.send(Server.cards.all())
    .filter(card => card.status is :ready)
    .map(card => card.number)
}

fn find_loan(center: Center, held: Held) -> Seen<ShownLoan> {
  rows = center.clerk.send(Server.loan_list.page(Query { search: "{held.badge}" })).rows
  Seen.of(
    rows.first_where(
      row => row.worker.staff_number == held.worker
        and row.out_at == moment(held.from)
        and (row.ended_at else moment(forever)) == moment(held.to)
    ) else panic("the server doesn't have that loan")
  )
}

fn moment(minute: Int) -> Moment { at(clock(minute)) }

fn clock(minute: Int) -> Text {
  "{(9 + minute.floor_div(60)).zero_pad(2)}:{minute.floor_mod(60).zero_pad(2)}"
}
