import server/access_test { Customer }
import server/scenarios { anonymous }
import server/two_worlds
import ./account { signed_in }
import ./main { play }
import ./people { invited }
import ./helpers { Center, open_center, upload }
import ./cards
import ./stock
import ./roster
import ./losses
import ./corrections
import ./door_import

// This finds each export by itself, and fails if a role can use one that isn't listed for it below.
// Everyone works on the same badges, so all of the data is shared.
test "each route refuses the roles that it isn't for" with scenarios {
  set_time_limit(5m)
  access_test.run(play, set_up_users, [:shared("/*")])
}

// This plays a scene twice, changing only a secret, and fails if any route then sends an outsider
// something different.
test "only a supervisor can tell what someone's email address is" with scenarios {
  set_time_limit(5m)
  two_worlds.run(play, worlds => {
    center = open_center()
    admin = center.boss
    _ = worlds.secretly_either(
      owner: admin,
      outsiders: [center.clerk, center.officer, anonymous()],
      () => admin.post_call(Server.people.invite("Ann", "ann@example.com", :clerk)),
      () => admin.post_call(Server.people.invite("Ann", "amy@example.com", :clerk)),
    )
    use_a_badge(center, "dee")
  })
}

test "a clerk can't tell what's written in the log" with scenarios {
  set_time_limit(5m)
  two_worlds.run(play, worlds => {
    center = open_center()
    seen = center.seen(1)
    _ = worlds.secretly_either(
      owner: center.officer,
      outsiders: [center.clerk, anonymous()],
      () => center.officer.post_call(Server.losses.report(seen, none, "stolen")),
      () => center.officer.post_call(Server.losses.report(seen, none, "broken")),
    )
    use_a_badge(center, "dee")
  })
}

test "a clerk can't tell which doors a badge opened, when, or how often" with scenarios {
  set_time_limit(5m)
  two_worlds.run(play, worlds => {
    center = open_center()
    once = upload("badge,time,door\n1,2027-03-01 07:00,Dock")
    twice = upload("badge,time,door\n1,2027-03-01 08:00,Hall\n1,2027-03-01 08:30,Yard")
    _ = worlds.secretly_either(
      owner: center.officer,
      outsiders: [center.clerk, anonymous()],
      () => center.officer.post_call(Server.door_import.add_file(once, "UTC")),
      () => center.officer.post_call(Server.door_import.add_file(twice, "UTC")),
    )
    use_a_badge(center, "dee")
  })
}

test "an officer's actions are sent by the names that earlier pages know" with scenarios {
  play(() => {
    expect open_center().officer.post_call(Server.account.me()).contains(`["clear","investigate"]`)
  })
}

// What a role may use comes after `except`, so that a route that's added later is refused too.
const not_for_clerks = """
  /_calls/* except /_calls/account/* /_calls/reset/* /_calls/session /_calls/sign_out
  /_calls/roster/* /_calls/cards/all /_calls/desk/* /_calls/losses/report
  /_calls/loan_list/page /_calls/loan_list/find /_calls/corrections/*
  """

const not_for_officers = """
  /_calls/* except /_calls/account/* /_calls/reset/* /_calls/session /_calls/sign_out
  /_calls/roster/list /_calls/cards/all /_calls/security/* /_calls/losses/*
  /_calls/loan_list/page /_calls/loan_list/find /_calls/checks/*
  /_calls/lookup/* /_calls/timeline/* /_calls/overview/* /_calls/log_list/*
  /_calls/door_import/* /_calls/swipe_list/* /_calls/reviews/* /_calls/last_door/*
  """

// This is called twice, on one server. Its calls show the test how to make each export work.
fn set_up_users(name: Str) -> Customer {
  (admin, (signed_out, _)) = (signed_in("admin"), invited("old-{name}"))
  expect signed_out.post("/_calls/sign_out", "").status() == 204
  ((clerk, _), (officer, _)) = (invited(name), invited("officer-{name}", :officer))
  (leaver, leaver_id) = invited("left-{name}", :supervisor)
  use_a_badge(Center { boss: admin, clerk, officer }, name)
  Customer {
    people: [copy clerk, copy officer],
    staff: [copy admin],
    staff_only: ["/_calls/people/* /_calls/stock/add"],
    refused: [
      (signed_out, "/_calls/account/me"),
      (clerk, not_for_clerks),
      (officer, not_for_officers),
    ],
    leavers: [(leaver, admin.new_call(Server.people.set_disabled(leaver_id, true)))],
  }
}

fn use_a_badge(center: Center, name: Str) {
  number = center.boss.send(Server.cards.all()).size + 1
  worker = name.upper_ascii()
  _ = center.boss.send(Server.stock.add(number, none))
  center.clerk.send(Server.roster.add(name, worker))
  center.hand_out(number, worker)
  center.take_back(number)
  center.clear(number)
  center.withdraw_clearance(number, reason: name)
  center.lose(number)
  center.officer.send(Server.losses.withdraw(center.seen(number), name, false))
  center.correct(center.loan(number, worker), worker, "07:00", none)
  center.correct(center.loan(number, worker), worker, "07:00", "08:00")
  center.clerk.send(Server.roster.add(name, "{worker}-2"))
  center.add_missed(number, "{worker}-2", "05:00", "06:00")
  (first, second) = (center.loan(number, worker), center.loan(number, "{worker}-2"))
  center.clerk.send(Server.corrections.swap_workers(first, second, name))
  center.strike_out(center.loan(number, worker))
  center.mark_checked(0)
  center.swipe(number, "04:00")
  center.review(number, "04:00", :at_desk)
}
