// The door system's log, checked against the record.
import icons { Icon }
import locale
import uploads
import extra/data_table { DataTable, Query }
import ../../share/swipes { Scope }
import ../../src/account
import ../../src/door_import
import ../../src/swipe_list
import ./layout { Shell }
import ./swipe_finding { SwipeFinding }
import ./times

view DoorsScreen(
  edit show: Scope = :to_review,
  edit search: Text = "",
  edit page: Int = 1,
  edit page_size: Int = 25,
) at "/doors" in Shell {
  live me = await Server.account.me()
  live found = await Server.swipe_list.page(
    Query { search: @search, page: @page, page_size: @page_size },
    @show,
  )

  live query = Query { search: @search, page: @page, page_size: @page_size }
  live is_officer = @me.may.has(:clear)
  live table = data_table.table(
    @found.rows,
    swipe => swipe.id,
    columns(),
    @query,
    server_total: @found.total,
    is_loading: @found.query != @query,
    on.query: (@search, @page, @page_size) = (value.search, value.page, value.page_size),
  )
  var outcome: Text? = none

  action import_file(file: File) {
    overlap if running

    // What was said of an earlier file could be taken for this one's outcome.
    @outcome = none
    for entry in uploads.queue.filter(it => it.stage is :failed(_, _)) { uploads.cancel(entry.id) }
    counts = await uploads.send(
      file,
      () => await Server.door_import.add_file(file, locale.zone_name()),
    ) else return
    @outcome = "Imported: {counts.summary()}."
  }

  <title>"Doors"</title>
  <header>
    <hgroup>
      <h1>"Doors"</h1>
      <p>"Each time that a badge opened a door, and where the record says it was."</p>
    </hgroup>
    if @is_officer {
      <uploads.FileButton
        class="primary"
        multiple={false}
        on.files={for file in value { import_file(file) }}
      >
        <Icon name={icons.upload}/>"Import a CSV file"
      </uploads.FileButton>
    }
  </header>
  <uploads.UploadList/>
  if @outcome is some(outcome) { <p class="alert success" role="status">{outcome}</p> }
  <DataTable
    table={@table}
    label="Swipes"
    empty={
      if @show is :to_review {
        "There's nothing to review."
      } else {
        "No swipes have been imported yet."
      }
    }
  >
    view filters() {
      <div class="segmented" role="group" aria-label="Show">
        for scope in Scope.all key scope {
          <button aria-pressed={scope == @show} on.click={(@show, @page) = (scope, 1)}>
            {scope.title}
          </button>
        }
      </div>
    }
    view cell(swipe, field) {
      match field {
        "badge" => <a class="tag" href="/badges/{swipe.badge}">"{swipe.badge}"</a>
        "at" => "{times.short(swipe.at)}"
        "door" => "{swipe.door}"
        else => <SwipeFinding swipe={swipe}/>
      }
    }
  </DataTable>
}

fn columns() -> List<data_table.Column> {
  [
    data_table.column("badge", "Badge", sortable: false),
    data_table.column("at", "Time", sortable: false),
    data_table.column("door", "Door", sortable: false, cell_class: "wrap"),
    data_table.column("finding", "Finding", sortable: false, cell_class: "wrap"),
  ]
}
