// Random mornings at the desk, compared with a plain model that shares no code with the server, and
// asks it nothing. Times are in minutes from 09:00, and are close together so that many of them
// tie.
import calls { Seen }
import random
import extra/data_table { Query }
import server/scenarios { wait }
import ../share/badges { Status }
import ../share/swipes { Finding }
import ./cards
import ./checks
import ./helpers { Center, at, open_center }
import ./last_door { LastDoor, LastSwipe }
import ./loan_list { ShownLoan }
import ./log_list
import ./lookup
import ./main { play }
import ./overview
import ./roster
import ./security
import ./swipe_list
import ./timeline

const forever = 99
const earliest = -20
const mornings = 20

type Step =
  | pass_time
  | hand_out
  | take_back
  | lose
  | lose_instead_of_return
  | withdraw_loss
  | clear
  | withdraw_clearance
  | add_missed
  | add_missed_still_out
  | correct
  | correct_to_open
  | undo_return
  | strike_out
  | swap
  | mark_left
  | mark_back
  | mark_checked
  | import_swipe
  | review

// A step uses only the fields that it needs. `loan` and `other` are positions in the model's loans.
data Action {
  step: Step,
  badge: Int,
  worker: Text,
  from: Int,
  to: Int,
  loan: Int,
  other: Int,
  was_returned: Bool,
}

test "the server saves just what's possible, and then answers as the model does" with scenarios {
  set_time_limit(5m)
  seed = each(0..mornings)
  play(() => {
    center = open_center()
    var model = Model {}
    for action in morning(seed) {
      if model.after(action) is some(next) {
        perform(center, model, action)
        model = next
        compare_loans(center, model)
      } else {
        // A broken rule would refuse it too, but not in a clerk's words.
        expect perform(center, model, action) fails e and e.kind is :invalid
      }

      compare_cards(center, model)
      compare_withdrawable(center, model)
      compare_checks(center, model)
      compare_swipes(center, model)
      compare_last_doors(center, model)
    }

    for badge in 1..=4 {
      compare_own_loans(center, model, badge)
      compare_lookups(center, model, badge)
      compare_timeline(center, model, badge)
    }
  })
}

test "the mornings have every step accepted, and refused if it can be" {
  var outcomes = List<(Step, Bool)>()
  for seed in 0..mornings {
    var model = Model {}
    for action in morning(seed) {
      next = model.after(action)
      outcomes.push((action.step, next is not none))
      model = next else model
    }
  }

  for step in Step.all {
    expect outcomes.count(it => it == (step, true)) >= 10
    expect step is :pass_time | :strike_out | :mark_back
      or outcomes.count(it => it == (step, false)) >= 10
  }
}

// Steps that take something out of use are rarer, or nothing would be left.
table weight(step: Step) -> Int {
  :lose or :lose_instead_of_return or :strike_out or :mark_left => 1
  :add_missed_still_out or :mark_checked => 1
  :hand_out or :take_back or :clear or :import_swipe => 4
  else                                   => 2
}

fn morning(seed: Int) -> List<Action> {
  steps = Step.all.flat_map(step => List.filled(weight(step), step))
  var model = Model {}, rng = random.new(seed), actions = List<Action>()
  for _ in 0..290 {
    step = steps[rng.below(steps.size)]
    needs_loan = step is :correct | :correct_to_open | :undo_return | :strike_out | :swap
    if needs_loan and model.loans.is_empty() { continue }
    from = model.now + 1 - rng.below(if rng.below(2) == 0 { 4 } else { -earliest })
    action = Action {
      step,
      badge: 1 + rng.below(4),
      worker: ["A", "B", "C"][rng.below(3)],
      from,
      to: from + rng.below(6) - 1,
      loan: rng.below(max(model.loans.size, 1)),
      other: rng.below(max(model.loans.size, 1)),
      was_returned: rng.below(2) == 0,
    }

    model = model.after(action) else model
    actions.push(action)
  }

  actions
}

// The model follows NOTES.md.

// A minute, and the step that entered it, which says what came first within that minute.
type Stamp = (Int, Int)

data Held {
  badge: Int,
  worker: Text,
  from: Int,
  to: Int,
  is_lost: Bool = false,
  is_missed: Bool = false,
  first_end: (Text, Int)? = none,
  ended: Stamp = (forever, 0),
  ended_before_loss: Stamp = (forever, 0),
}

// `was` is its finding when it was last reviewed, or else imported.
data Swiped { badge: Int, minute: Int, was: Finding, accepted: Finding? }

// The import that last sent a badge back, and the latest clearance that it had then.
data SentBack { step: Int, cleared: Stamp?, was_lost: Bool }

data Model {
  now: Int = 0,
  steps: Int = 0,
  loans: List<Held> = [],  // in the order that they were entered
  lost: Map<Int, Int> = Map(),
  cleared: List<(Int, Stamp)> = [],  // a badge, and when
  waiting: Set<Int> = Set(),
  left: Set<Text> = Set(),
  to_check: List<(Int, Text?, Text?)> = [],  // a badge, and its holder before and after
  swipes: List<Swiped> = [],
  sent_back: Map<Int, SentBack> = Map(),
}

// This is none if the action has to be refused.
fn Model.after(self, action: Action) -> Model? {
  var next = Model { ..self, steps: @steps + 1 }
  if not next.apply(action) or not next.is_possible() { return none }
  for edit loan in next.loans {
    if loan.to < forever and loan.first_end is none { loan.first_end = (loan.worker, loan.to) }
    if loan.to != loan.ended.0 { loan.ended = (loan.to, next.steps) }
  }

  for badge in @corrected_badges(action) {
    if @holder(badge) != next.holder(badge) {
      next.to_check.push((badge, @holder(badge), next.holder(badge)))
    }
  }

  next
}

fn Model.corrected_badges(self, action: Action) -> Set<Int> {
  match action.step {
    :add_missed | :add_missed_still_out => Set.of([action.badge])
    :correct | :correct_to_open | :undo_return | :strike_out => Set.of([@loans[action.loan].badge])
    :swap => Set.of([@loans[action.loan].badge, @loans[action.other].badge])
    else => Set()
  }
}

fn Model.apply(edit self, action: Action) -> Bool {
  Action { step, badge, worker, from, to, loan, other, was_returned } = action
  (status, latest) = (@status(badge), @latest_loan(badge))
  match step {
    :pass_time => @now += 1
    :hand_out => {
      if status is not :ready or @was_cleared(badge, from + 1, forever) { return false }
      @loans.push(Held { badge, worker, from, to: forever })
    }
    :take_back => {
      if status is not :out { return false }
      @loans[latest else panic("it's out")].to = from
      @waiting.add(badge)
    }
    :lose | :lose_instead_of_return => {
      if status is :lost or from > @now { return false }
      if latest is some(i) and (status is :out or step is :lose_instead_of_return) {
        @loans[i] = Held {
          ..@loans[i],
          to: from,
          is_lost: true,
          ended_before_loss: @loans[i].ended,
        }
      }

      @lost[badge] = from
      @waiting.add(badge)
    }
    :withdraw_loss => {
      if @lost.swap_remove(badge) is none { return false }
      if edit @sent_back.get(badge) is some(sent) { sent.was_lost = false }
      if @loans.find_where(it => it.badge == badge and it.is_lost) is some(i) {
        @loans[i].is_lost = false
        if was_returned { @bring_back_return(i) } else { @loans[i].to = forever }
      }

      @waiting.add(badge)
    }
    :clear => {
      if not @needs_clearing(badge) { return false }
      @cleared.push((badge, (@now, @steps)))
      @waiting.swap_remove(badge)
    }
    :withdraw_clearance => {
      stamp = @withdrawable(badge) else return false
      @cleared.retain(it => it != (badge, stamp))
      @waiting.add(badge)
    }
    :add_missed => {
      @loans.push(Held { badge, worker, from, to, is_missed: true })
      if status is :lost or not @was_cleared(badge, to + 1, forever) { @waiting.add(badge) }
    }
    :add_missed_still_out => @loans.push(Held { badge, worker, from, to: forever, is_missed: true })
    :correct => return @correct(loan, Held { ..@loans[loan], worker, from, to })
    :correct_to_open => return @correct(loan, Held { ..@loans[loan], worker, from, to: forever })
    :undo_return => return @correct(loan, Held { ..@loans[loan], to: forever })
    :strike_out => {
      struck = @loans.remove(loan)
      if struck.to == forever or @lost.has(struck.badge) { @waiting.add(struck.badge) }
    }
    :swap => {
      (first, second) = (copy @loans[loan], copy @loans[other])
      if first.worker == second.worker { return false }
      @loans[loan].worker = second.worker
      @loans[other].worker = first.worker
      @waiting.add(first.badge)
      @waiting.add(second.badge)
    }
    :mark_left => @left.add(worker)
    :mark_back => @left.swap_remove(worker)
    :mark_checked =>
      _ = @to_check.remove(@to_check.find_where(it => it.0 == badge) else return false)
    :import_swipe => return @import_swipe(badge, from)
    :review => {
      i = @first_to_review(badge) else return false
      finding = @finding(badge, @swipes[i].minute)
      @swipes[i] = Swiped { ..@swipes[i], was: finding, accepted: finding }
    }
  }

  true
}

fn Model.import_swipe(edit self, badge: Int, minute: Int) -> Bool {
  if minute > @now { return false }
  if @swipes.any(it => it.badge == badge and it.minute == minute) { return true }
  was = @finding(badge, minute)
  @swipes.push(Swiped { badge, minute, was, accepted: if was is :held(_) { was } else { none } })
  if @status(badge) is :ready | :lost and not @was_cleared(badge, minute + 1, forever) {
    if not @waiting.has(badge) {
      @sent_back[badge] = SentBack {
        step: @steps,
        cleared: @latest_clearance(badge),
        was_lost: @lost.has(badge),
      }
    }

    @waiting.add(badge)
  }

  true
}

fn Model.opened_door(self, badge: Int) -> Bool {
  sent = @sent_back.get(badge) else return false
  if @cleared.any(it => it.0 == badge and it.1.1 > sent.step) { return false }
  if @lost.has(badge) { return sent.was_lost }
  @history(badge).all(loan => sent.cleared is some(cleared) and loan.ended < cleared)
}

fn Model.latest_clearance(self, badge: Int) -> Stamp? {
  @cleared.last_where(it => it.0 == badge).map(it => it.1)
}

fn Model.withdrawable(self, badge: Int) -> Stamp? {
  cleared = try @latest_clearance(badge)
  if @history(badge).any(loan => loan.ended > cleared) { none } else { cleared }
}

fn Model.finding(self, badge: Int, minute: Int) -> Finding {
  history = @history(badge)
  if history.first_where(it => it.from <= minute < it.to) is some(loan) {
    return :held(loan.worker)
  }

  if (@lost.get(badge) else forever) <= minute { return :lost }
  returned = history.last_where(it => it.to <= minute) else return :at_desk
  if returned.to == minute { return :held(returned.worker) }
  if @was_cleared_after(returned, (minute + 1, 0)) { :at_desk } else { :uncleared(returned.worker) }
}

fn Model.last_door(self, badge: Int) -> LastDoor {
  from = match @status(badge) {
    :out => @loans[@latest_loan(badge) else panic("it's out")].from
    :lost => earliest
    :ready | :to_clear => return :not_shown
  }

  counted = @swipes.filter(it => it.badge == badge and it.minute >= from)
  minute = counted.map(it => it.minute).max() else return :none_on_record
  :swiped(LastSwipe {
    door: "Dock",
    at: moment(minute),
    was_lost: @finding(badge, minute) is :lost,
  })
}

fn Model.needs_review(self, swipe: Swiped) -> Bool {
  swipe.accepted != @finding(swipe.badge, swipe.minute)
}

fn Model.first_to_review(self, badge: Int) -> Int? {
  @swipes.find_where(it => it.badge == badge and @needs_review(it))
}

fn Model.bring_back_return(edit self, position: Int) {
  at_loss = copy @loans[position]
  ended = at_loss.ended_before_loss
  @loans[position] = Held { ..at_loss, to: ended.0, ended }
  if ended.0 == forever or not @is_possible() { @loans[position] = at_loss }
}

fn Model.correct(edit self, position: Int, take loan: Held) -> Bool {
  (badge, was_open) = (loan.badge, @loans[position].to == forever)
  if loan == @loans[position] or (loan.is_lost and loan.to == forever) { return false }
  if loan.is_lost { @lost[badge] = loan.to }
  if was_open or @lost.has(badge) or not @was_cleared(badge, loan.to + 1, forever) {
    @waiting.add(badge)
  }

  @loans[position] = loan
  true
}

fn Model.is_possible(self) -> Bool {
  for i, loan in @loans {
    if loan.from > min(loan.to, @now) or @now < loan.to < forever { return false }
    if loan.to > (@lost.get(loan.badge) else forever) { return false }
    if loan.to == forever and not @may_be_open(loan) { return false }
    rivals = @loans[..i].filter(other => other.badge == loan.badge or other.worker == loan.worker)
    if rivals.any(other => other.from < loan.to and loan.from < other.to) { return false }
  }

  true
}

fn Model.may_be_open(self, loan: Held) -> Bool {
  if @left.has(loan.worker) { return false }
  (worker, end) = loan.first_end else return true
  loan.worker == worker and loan.from <= end
}

fn Model.status(self, badge: Int) -> Status {
  if @lost.has(badge) { return :lost }
  if @loans.any(loan => loan.badge == badge and loan.to == forever) { return :out }
  if @waiting.has(badge) { :to_clear } else { :ready }
}

fn Model.holder(self, badge: Int) -> Text? {
  @loans.first_where(loan => loan.badge == badge and loan.from <= @now < loan.to)?.worker
}

fn Model.needs_clearing(self, badge: Int) -> Bool {
  @waiting.has(badge) and @status(badge) is not :out
}

// The brief's own rule, as a second opinion on `waiting`.
fn Model.may_offer(self, badge: Int) -> Bool {
  not @lost.has(badge)
    and @history(badge).all(loan => @was_cleared_after(loan, (forever, 0)))
    and @swipes.all(it => it.badge != badge or @was_cleared(badge, it.minute, forever))
}

fn Model.was_cleared_after(self, loan: Held, before: Stamp) -> Bool {
  @cleared.any(it => it.0 == loan.badge and loan.ended < it.1 < before)
}

fn Model.was_cleared(self, badge: Int, from: Int, through: Int) -> Bool {
  @cleared.any(it => it.0 == badge and from <= it.1.0 <= through)
}

fn Model.history(self, badge: Int) -> List<Held> {
  @loans.filter(loan => loan.badge == badge).sorted_by(loan => (loan.from, loan.to))
}

fn Model.latest_loan(self, badge: Int) -> Int? {
  history = @history(badge)
  @loans.find_last_where(loan => loan == history.last())
}

// The rest talks to the server.

fn perform(center: Center, model: Model, action: Action) {
  Action { step, badge, worker, from, to, loan, other, was_returned } = action
  match step {
    :pass_time => wait(1m)
    :hand_out => center.hand_out(badge, worker, clock(from))
    :take_back => center.take_back(badge, clock(from))
    :lose => center.lose(badge, clock(from))
    :lose_instead_of_return => center.lose_instead_of_return(badge, clock(from))
    :withdraw_loss => center.withdraw_loss(badge, was_returned)
    :clear => center.clear(badge)
    :withdraw_clearance => center.withdraw_clearance(badge)
    :add_missed => center.add_missed(badge, worker, clock(from), clock(to))
    :add_missed_still_out => center.add_missed(badge, worker, clock(from), none)
    :correct => center.correct(seen(center, loan), worker, clock(from), clock(to))
    :correct_to_open => center.correct(seen(center, loan), worker, clock(from), none)
    :undo_return => {
      held = model.loans[loan]
      center.correct(seen(center, loan), held.worker, clock(held.from), none)
    }
    :strike_out => center.strike_out(seen(center, loan))
    :swap => center.swap(seen(center, loan), seen(center, other))
    :mark_left | :mark_back => center.clerk.send(Server.roster.set_left(worker, step is :mark_left))
    :mark_checked => if model.to_check.find_where(it => it.0 == badge) is some(position) {
      center.mark_checked(position)
    } else {
      entries = center.officer.send(Server.log_list.page(Query {}, badge: badge)).rows
      center.officer.send(Server.checks.mark(badge, entries[0].id))
    }
    :import_swipe => center.swipe(badge, clock(from))
    :review => {
      minute = model.first_to_review(badge).map(i => model.swipes[i].minute) else from
      center.review(badge, clock(minute), model.finding(badge, minute))
    }
  }
}

// Ids sort in the order that they were made.
fn saved_loans(center: Center) -> List<ShownLoan> {
  center.clerk.send(Server.loan_list.page(Query { page_size: 100 })).rows
    .sorted_by(row => row.id[..])
}

fn seen(center: Center, position: Int) -> Seen<ShownLoan> { Seen.of(saved_loans(center)[position]) }

fn compare_loans(center: Center, model: Model) {
  saved = saved_loans(center)
  expect saved.size == model.loans.size
  for i, held in model.loans {
    row = saved[i]
    expect row.badge == held.badge and row.worker.staff_number == held.worker
    expect row.out_at == moment(held.from)
      and (row.ended_at else moment(forever)) == moment(held.to)
    expect (row.outcome is :lost) == held.is_lost and row.was_missed == held.is_missed
  }
}

fn compare_cards(center: Center, model: Model) {
  shown = center.clerk.send(Server.cards.all())
  expect shown.map(card => (card.status, card.needs_clearing))
    == [1, 2, 3, 4].map(badge => (model.status(badge), model.needs_clearing(badge)))
  for card in shown {
    expect card.status is not :ready or model.may_offer(card.number)
    expect card.last_holder?.staff_number == model.history(card.number).last()?.worker
    expect card.opened_door == model.opened_door(card.number)
  }
}

fn compare_withdrawable(center: Center, model: Model) {
  offered = center.officer.send(Server.security.withdrawable())
  expect offered.map(it => (it.card.number, it.at)).sorted()
    == [1, 2, 3, 4].filter_map(badge => (badge, moment((try model.withdrawable(badge)).0)))

  // So an officer gets a button for each badge under "Cleared, and not used since".
  cleared = center.clerk.send(Server.cards.all()).filter_map(it => (it.number, try it.cleared_at))
  in_force = offered.filter(it => not it.card.needs_clearing)
  expect in_force.map(it => (it.card.number, it.at)).sorted() == cleared
}

fn compare_checks(center: Center, model: Model) {
  rows = center.officer.send(Server.checks.list())
  expect rows.map(row => (row.badge, row.from?.staff_number, row.to?.staff_number))
    == model.to_check
  expect center.officer.send(Server.checks.count()) == model.to_check.size
}

fn compare_swipes(center: Center, model: Model) {
  rows = center.officer.send(Server.swipe_list.page(Query { page_size: 100 }, :every_swipe)).rows
  expect rows.size == model.swipes.size
  for i, swipe in model.swipes.sorted_by(it => (-it.minute, it.badge)) {
    (row, finding) = (rows[i], model.finding(swipe.badge, swipe.minute))
    expect (row.badge, row.at, row.finding.found) == (swipe.badge, moment(swipe.minute), finding)
    expect row.was?.found == if swipe.was == finding { none } else { some(swipe.was) }
    expect row.needs_review == model.needs_review(swipe)
  }

  expect center.officer.send(Server.swipe_list.count()) == rows.count(row => row.needs_review)
}

fn compare_last_doors(center: Center, model: Model) {
  for badge in 1..=4 {
    expect center.officer.send(Server.last_door.of_badge(badge)) == model.last_door(badge)
  }
}

fn compare_own_loans(center: Center, model: Model, badge: Int) {
  rows = center.clerk.send(Server.loan_list.page(Query { page_size: 100 }, badge: badge)).rows
  expect rows.reversed().map(row => (row.badge, row.worker.staff_number, row.out_at))
    == model.loans
      .filter(loan => loan.badge == badge)
      .sorted_by(loan => loan.from)
      .map(loan => (badge, loan.worker, moment(loan.from)))
}

fn compare_lookups(center: Center, model: Model, badge: Int) {
  history = model.history(badge)
  for minute in earliest..=model.now {
    answer = center.officer.send(Server.lookup.who_held(badge, moment(minute)))
    finding = answer?.finding else panic("a badge was named")
    if history.first_where(loan => loan.from <= minute < loan.to) is some(loan) {
      expect finding is :held(worker, _, _) and worker.staff_number == loan.worker
    } else if model.lost.get(badge) is some(since) and since <= minute {
      expect finding == :lost(moment(since))
    } else if history.last_where(it => it.to <= minute) is some(loan)
        and not model.was_cleared_after(loan, (minute + 1, 0)) {
      expect finding is :uncleared(worker, _) and worker.staff_number == loan.worker
    } else {
      expect finding is :nobody
    }
  }
}

fn compare_timeline(center: Center, model: Model, badge: Int) {
  history = model.history(badge)
  events = center.officer.send(Server.timeline.of_badge(badge)).events
  hand_outs = events.filter(it => it.kind is :handed_out)
  expect hand_outs.map(it => it.at) == history.map(loan => moment(loan.from))
  expect events.first_where(it => it.kind is :lost)?.at
    == model.lost.get(badge).map(it => moment(it))
  expect events.count(it => it.kind is :lost) <= 1
  expect events.filter(it => it.kind is :cleared).map(it => it.at)
    == model.cleared.filter(it => it.0 == badge).map(it => moment(it.1.0))

  for i in 1..history.size {
    // A clearance in the minute of a hand-out came first, unless that loan was already over.
    too_late = [(history[i].from + 1, 0)] + history[i..].map(loan => loan.ended)
    was_cleared = too_late.all(stamp => model.was_cleared_after(history[i - 1], stamp))
    expect hand_outs[i].is_lapse == not was_cleared
  }

  // The order of the events says the same as their flags.
  for i in 1..events.size {
    if events[i].kind is :handed_out {
      expect events[i].is_lapse == (events[i - 1].kind is not :cleared)
    }
  }

  lapses = center.officer.send(Server.overview.lapses()).filter(it => it.number == badge)
  expect lapses.map(it => it.out_at) == hand_outs.filter(it => it.is_lapse).map(it => it.at)
}

fn moment(minute: Int) -> Moment { at(clock(minute)) }

fn clock(minute: Int) -> Text {
  "{(9 + minute.floor_div(60)).zero_pad(2)}:{minute.floor_mod(60).zero_pad(2)}"
}
