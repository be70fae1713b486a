// Every loan, and the way in to correcting one.
import extra/data_table { FilterOption, Query }
import ../../share/outdated { is_outdated }
import ../../src/account
import ../../src/loan_list { Outcome, ShownLoan }
import ./correction_dialogs { Correction, CorrectionDialog }
import ./layout { Shell }
import ./server_table { ServerTable }
import ./times

view LoansScreen(
  badge: Int? = none,
  edit search: Text = "",
  edit filter: Text = "",
  edit sort: Text = "",
  edit page: Int = 1,
  edit page_size: Int = 25,
) at "/loans" in Shell {
  live me = await Server.account.me()
  live found = await Server.loan_list.page(
    Query { search: @search, filter: @filter, sort: @sort, page: @page, page_size: @page_size },
    badge: badge,
  )

  live heading = if badge is some(number) { "Loans of badge {number}" } else { "Loans" }
  live may_correct = @me.may.has(:record)
  var correcting: Correction? = none

  // The table's own selection drops a row that leaves the page, and two loans may be far apart.
  var ticked: List<ShownLoan> = []

  fn set_ticked(loan: ShownLoan, is_ticked: Bool) {
    @ticked.retain(other => other.id != loan.id)
    if is_ticked { @ticked.push(loan) }
  }

  <title>{@heading}</title>
  <header>
    <hgroup>
      <h1>{@heading}</h1>
      <p>
        "Who had {if badge is none { "which" } else { "this" }} badge, after every correction."
        if @may_correct { " Tick two loans to swap their workers." }
      </p>
    </hgroup>
    // Only the query string changes, so the screen stays, and so does what's ticked.
    if badge is not none { <a class="button" href="/loans">"Show every badge"</a> }
    if @may_correct {
      <button on.click={@correcting = :add_missed}>"Add a missed loan"</button>
    }
  </header>
  <ServerTable
    found={@found}
    id_of={loan => loan.id}
    columns={columns()}
    search={edit @search}
    filter={edit @filter}
    sort={edit @sort}
    default_sort="-out_at"
    page={edit @page}
    page_size={edit @page_size}
    label="Loans"
    empty={
      if badge is none { "No badge has been handed out yet." } else { "This badge has no loans." }
    }
  >
    view cell(loan, field) {
      if field != "actions" {
        <LoanCell loan={loan} field={field}/>
      } else if @may_correct {
        <LoanButtons
          loan={loan}
          is_ticked={@ticked.any(it => it.id == loan.id)}
          on.tick={set_ticked(loan, value)}
          on.pick={@correcting = value}
        />
      }
    }
    view buttons() {
      if not @ticked.is_empty() {
        <button class="ghost" on.click={@ticked.clear()}>
          "Untick {@ticked.size.with_noun("loan", "loans")}"
        </button>
      }
      if @ticked is [first, second] {
        <button on.click={@correcting = :swap(first, second)}>"Swap workers"</button>
      }
    }
  </ServerTable>
  if @correcting is some(correction) {
    <CorrectionDialog
      correction={correction}
      on.close={
        @correcting = none
        @ticked.clear()
      }
      on.refuse={
        if is_outdated(value) {
          current = await correction.up_to_date()
          if @correcting is not none { @correcting = current }
          @ticked.clear()
        }
      }
    />
  }
}

fn columns() -> List<data_table.Column> {
  outcomes = Outcome.all.map(it => FilterOption { value: it.name, label: title_of(it) })
  [
    data_table.column("worker", "Worker"),
    data_table.column("badge", "Badge"),
    data_table.column("out_at", "From"),
    data_table.column("ended_at", "Until"),
    data_table.column("outcome", "Outcome", options: outcomes),
    data_table.actions_column("Actions", width: 270),
  ]
}

table title_of(outcome: Outcome) -> Str {
  :still_out => "Still out"
  :returned  => "Returned"
  :lost      => "Lost"
}

view LoanCell(loan: ShownLoan, field: Str) {
  match field {
    "worker" => <span>
      "{loan.worker.name} " <small class="muted">{loan.worker.staff_number}</small>
    </span>
    "badge" => <span class="tag">"{loan.badge}"</span>
    "out_at" => "{times.short(loan.out_at)}"
    "ended_at" => if loan.ended_at is some(at) { {times.short(at)} }
    else => <span
      class="badge"
      class.primary={loan.outcome is :still_out}
      class.danger={loan.outcome is :lost}
    >
      {title_of(loan.outcome)}
    </span>
  }
}

view LoanButtons(loan: ShownLoan, is_ticked: Bool, on.tick: Bool, on.pick: Correction) {
  which = "{loan.worker.name}'s loan of badge {loan.badge}"

  <div class="row-buttons">
    <label>
      <input
        type="checkbox"
        aria-label="Swap {which}"
        checked={is_ticked}
        on.change={on.tick(checked)}
      />
      "Swap"
    </label>
    <button class="ghost small" aria-label="Correct {which}" on.click={on.pick(:correct(loan))}>
      "Correct"
    </button>
    <button
      class="ghost small"
      aria-label="Strike out {which}"
      on.click={on.pick(:strike_out(loan))}
    >
      "Strike out"
    </button>
  </div>
}
