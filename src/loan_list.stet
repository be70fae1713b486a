// Every loan as it now stands, a page at a time.
import fields
import text_search
import extra/data_table { Query, ServerPage }
import server/backend { User }
import ../share/loans { Loan }
import ../share/workers { Named }
import ./list_query { Asked, has_word }
import ./state { State }

pub type Outcome = still_out | returned | lost

pub data ShownLoan {
  key id: Text,
  badge: Int,
  worker: Named,
  out_at: Moment,
  ended_at: Moment?,
  outcome: Outcome,
  was_missed: Bool,
}

pub ShownLoan is fields.Fields

pub fn shown(db: State, id: Str, loan: Loan) -> ShownLoan {
  ShownLoan {
    id,
    badge: loan.badge,
    worker: db.named(loan.worker),
    out_at: loan.out_at,
    ended_at: loan.ended_at(),
    outcome: match loan.ending {
      :still_out => :still_out
      :returned(_) => :returned
      :lost(_) => :lost
    },
    was_missed: loan.was_missed,
  }
}

// `badge` limits it to that badge's loans. A search for its number would find others too.
export query page(
  _user: User,
  db: State,
  query: Query,
  badge: Int? = none,
) -> ServerPage<ShownLoan> {
  claim if succeeds and badge is some(number) {
    every row in result.rows { row.badge == number }
  }

  Asked { words, ticked: outcomes, order } = list_query.read(query, "outcome", "-out_at")
  var found = db.loans.all().map(row => shown(db, row.key(), row.value()))
  found.retain(loan => badge is none or loan.badge == badge)
  found.retain(loan => words.all(word => loan.matches(word)))
  found.retain(loan => outcomes.is_empty() or outcomes.has(loan.outcome.name))

  found.sort_by(loan => loan.out_at)
  match order.field {
    "badge" => found.sort_by(loan => loan.badge)
    "worker" => found.sort_by(loan => text_search.fold(loan.worker.name))
    "outcome" => found.sort_by(loan => Int(loan.outcome))
    "ended_at" => found.sort_by(loan => (loan.ended_at is none, loan.ended_at else loan.out_at))
    else => {}
  }

  if order.is_descending { found.reverse() }
  prove every loan in found { badge is none or loan.badge == badge }
  query.page_of(found)
}

// This is none if the loan has been struck out.
export query find(_user: User, db: State, id: Text) -> ShownLoan? {
  shown(db, id, try db.loans.get(id))
}

pub fn ShownLoan.matches(self, word: Str) -> Bool {
  word.to_int() == @badge or has_word(@worker.label(), word)
}
