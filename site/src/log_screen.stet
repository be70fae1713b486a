// Everything that anyone has entered, including what was later corrected.
import extra/data_table { FilterOption, Query }
import ../../share/entries { Kind }
import ../../src/loan_list { ShownLoan }
import ../../src/log_list { ShownEntry }
import ./holder_changes
import ./layout { Shell }
import ./server_table { ServerTable }
import ./times

view LogScreen(
  badge: Int? = none,
  edit search: Text = "",
  edit filter: Text = "",
  edit sort: Text = "",
  edit page: Int = 1,
  edit page_size: Int = 25,
) at "/log" in Shell {
  live found = await Server.log_list.page(
    Query { search: @search, filter: @filter, sort: @sort, page: @page, page_size: @page_size },
    badge: badge,
  )

  live heading = if badge is some(number) { "Log of badge {number}" } else { "Log" }

  <title>{@heading}</title>
  <header>
    <hgroup>
      <h1>{@heading}</h1>
      <p>
        if badge is none {
          "Everything that was entered about a badge, each worker's change of name and each import of the door log, newest first. Nobody can change it."
        } else {
          "Everything that was entered about this badge, newest first. Nobody can change it."
        }
      </p>
    </hgroup>
    if badge is not none { <a class="button" href="/log">"Show every badge"</a> }
  </header>
  <ServerTable
    found={@found}
    id_of={entry => entry.id}
    columns={columns()}
    search={edit @search}
    filter={edit @filter}
    sort={edit @sort}
    page={edit @page}
    page_size={edit @page_size}
    label="Entries"
    empty={
      if badge is none { "Nothing has been entered yet." } else { "This badge has no entries." }
    }
  >
    view cell(entry, field) {
      match field {
        "kind" => <strong>{entry.kind.title}</strong>
        "badge" => if entry.badge is some(number) {
          <a class="tag" href="/badges/{number}">"{number}"</a>
        }
        "by" => <div class="lines">
          {entry.by}<small class="muted">{times.short(entry.entered_at)}</small>
        </div>
        else => <Details entry={entry}/>
      }
    }
  </ServerTable>
}

fn columns() -> List<data_table.Column> {
  kinds = Kind.all.map(kind => FilterOption { value: kind.name, label: kind.title })
  [
    data_table.column("kind", "Entry", sortable: false, options: kinds),
    data_table.column("badge", "Badge", sortable: false),
    data_table.column("note", "Details", sortable: false, cell_class: "wrap"),
    data_table.column("by", "Entered by", sortable: false),
  ]
}

view Details(entry: ShownEntry) {
  <div class="lines">
    // A return or a loss only completes a loan, so what it said before wasn't wrong.
    if entry.kind is not :returned | :lost and entry.before is some(loan) {
      <del class="muted">{describe(loan)}</del>
    }
    if entry.after is some(loan) {
      <span>{describe(loan)}</span>
    } else if entry.kind is :lost and entry.happened_at is some(at) {
      <span>"Missing since {times.short(at)}"</span>
    } else if entry.kind is :opened_door and entry.happened_at is some(at) {
      <span>"Swiped {times.short(at)}, so it has to be cleared"</span>
    }
    if entry.checked is some(change) {
      <span>{holder_changes.describe(change)}</span>
      <small class="muted">
        "{change.kind.title} by {change.by}, {times.short(change.entered_at)}"
      </small>
    }
    if entry.renamed is some(worker) {
      <span>"{worker.from} ({worker.staff_number}) was renamed {worker.to}"</span>
    }
    if entry.imported is some(counts) { <span>{counts.summary()}</span> }
    if entry.reviewed is some(swipes) {
      when = if swipes.from == swipes.to {
        times.short(swipes.from)
      } else {
        times.period(swipes.from, swipes.to)
      }
      <span>"{swipes.count.with_noun("swipe", "swipes")}, {when}"</span>
    }
    if not entry.note.is_empty() { <small>"“{entry.note}”"</small> }
  </div>
}

fn describe(loan: ShownLoan) -> Text {
  "{loan.worker.label()}, {times.period(loan.out_at, loan.ended_at)}"
}
