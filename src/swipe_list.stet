// The swipes with their findings, newest first, a page at a time.
import fields
import extra/data_table { Query, ServerPage }
import server/backend { User }
import ../share/swipes { Finding, Scope, SwipeKey }
import ../share/workers { Named }
import ./access
import ./findings { Judged }
import ./list_query { has_word }
import ./state { State }

pub data NamedFinding { found: Finding, worker: Named? }

pub data ShownSwipe {
  key id: Text,
  saved_key: SwipeKey,
  badge: Int,
  at: Moment,
  door: Text,
  finding: NamedFinding,
  was: NamedFinding?,  // when it was last reviewed, or else imported, if that differs
  needs_review: Bool,
}

pub ShownSwipe is fields.Fields

export query page(user: User, db: State, query: Query, scope: Scope) -> ServerPage<ShownSwipe> {
  access.permit(user, :investigate)
  words = list_query.read(query, "").words
  var found = listed(user, db, db.badges.all().keys(), scope)
  found.retain(it => words.all(word => matches(db, it, word)))
  found.sort_with((one, other) => one.key.1 > other.key.1)
  ServerPage { rows, total, .. } = query.page_of(found)
  ServerPage { rows: rows.map(it => shown(db, it)), total, query }
}

// How many are to be reviewed.
export query count(user: User, db: State) -> Int {
  access.permit(user, :investigate)
  db.badges.all().keys().sum(number => {
    findings.of_badge(user, db, number).count(it => it.needs_review())
  })
}

// This has no pages, since a review can be of all of them.
export query of_badge(user: User, db: State, number: Int, scope: Scope) -> List<ShownSwipe> {
  access.permit(user, :investigate)
  listed(user, db, [number], scope).reversed().map(it => shown(db, it))
}

fn listed(user: User, db: State, numbers: [Int], scope: Scope) -> List<Judged> {
  claim if succeeds {
    every key: SwipeKey {
      if numbers.has(key.0) and not may_be_left_off(db, key) {
        any judged in result { judged.key == key }
      }
    }
  }

  var found = List<Judged>()
  for done, number in numbers {
    invariant every key: SwipeKey {
      if numbers[..done].has(key.0) and not may_be_left_off(db, key) {
        any judged in found { judged.key == key }
      }
    }

    var swipes = findings.of_badge(user, db, number)
    swipes.retain(it => scope is :every_swipe or it.needs_review())
    found.append(swipes)
  }

  found
}

// Only while the record bears out what an officer last reviewed, or else the worker that it was
// with when it was imported.
spec fn may_be_left_off(db: State, key: SwipeKey) -> Bool {
  swipe = db.swipes.row(key) else return true
  match swipe.reviewed_as {
    some(reviewed) => findings.is_borne_out(db, key, reviewed)
    none => swipe.imported_as is :held(_) and findings.is_borne_out(db, key, swipe.imported_as)
  }
}

fn shown(db: State, judged: Judged) -> ShownSwipe {
  Judged { key, swipe, finding } = judged
  was = swipe.earlier_finding()
  ShownSwipe {
    id: "{key.0} {key.1} {key.2}",
    saved_key: key,
    badge: key.0,
    at: key.1,
    door: swipe.door,
    finding: named(db, finding),
    was: if was == finding { none } else { named(db, was) },
    needs_review: judged.needs_review(),
  }
}

fn named(db: State, found: Finding) -> NamedFinding {
  worker = if found is :held(who) | :uncleared(who) { some(db.named(who)) } else { none }
  NamedFinding { found, worker }
}

fn matches(db: State, judged: Judged, word: Str) -> Bool {
  if word.to_int() == judged.key.0 or has_word(judged.swipe.door, word) { return true }
  [judged.finding, judged.swipe.earlier_finding()].any(finding => {
    named(db, finding).worker is some(worker) and has_word(worker.label(), word)
  })
}
