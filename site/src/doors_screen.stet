// The door system's log, checked against the record.
import icons { Icon }
import locale
import uploads
import extra/data_table { Query }
import ../../share/outdated { is_outdated }
import ../../share/swipes { Scope }
import ../../src/account
import ../../src/door_import
import ../../src/swipe_list { ShownSwipe }
import ./layout { Shell }
import ./review_dialog { Picked, ReviewDialog }
import ./server_table { ServerTable }
import ./swipe_finding { SwipeFinding }
import ./times

view DoorsScreen(
  edit show: Scope = :to_review,
  edit search: Text = "",
  edit page: Int = 1,
  edit page_size: Int = 25,
) at "/doors" in Shell {
  live me = await Server.account.me()
  live found = await Server.swipe_list.page(
    Query { search: @search, page: @page, page_size: @page_size },
    @show,
  )

  var outcome: Text? = none
  var reviewing: Picked? = none

  action import_file(file: File) {
    overlap if running

    // What was said of an earlier file could be taken for this one's outcome.
    @outcome = none
    for entry in uploads.queue.filter(it => it.stage is :failed(_, _)) { uploads.cancel(entry.id) }
    counts = await uploads.send(
      file,
      () => await Server.door_import.add_file(file, locale.zone_name()),
    ) else return
    @outcome = "Imported: {counts.summary()}."
  }

  <title>"Doors"</title>
  <header>
    <hgroup>
      <h1>"Doors"</h1>
      <p>"Each time that a badge opened a door, and where the record says it was."</p>
    </hgroup>
    if @me.may.has(:secure) {
      <uploads.FileButton
        class="primary"
        multiple={false}
        on.files={for file in value { import_file(file) }}
      >
        <Icon name={icons.upload}/>"Import a CSV file"
      </uploads.FileButton>
    }
  </header>
  <uploads.UploadList/>
  if @outcome is some(outcome) { <p class="alert success" role="status">{outcome}</p> }
  <ServerTable
    found={@found}
    id_of={swipe => swipe.id}
    columns={columns()}
    search={edit @search}
    page={edit @page}
    page_size={edit @page_size}
    label="Swipes"
    empty={
      if @show is :to_review {
        "There's nothing to review."
      } else {
        "No swipes have been imported yet."
      }
    }
  >
    view filters() {
      <div class="segmented" role="group" aria-label="Show">
        for scope in Scope.all key scope {
          <button aria-pressed={scope == @show} on.click={(@show, @page) = (scope, 1)}>
            {scope.title}
          </button>
        }
      </div>
    }
    view cell(swipe, field) {
      match field {
        "badge" => <a class="tag" href="/badges/{swipe.badge}">"{swipe.badge}"</a>
        "at" => "{times.short(swipe.at)}"
        "door" => <span class="door">{swipe.door}</span>
        "finding" => <SwipeFinding swipe={swipe}/>
        else => if swipe.needs_review and @me.may.has(:secure) {
          // A list that comes late mustn't replace a form that has been opened since.
          <ReviewButtons swipe={swipe} on.pick={if @reviewing is none { @reviewing = value }}/>
        } else if swipe.needs_review {
          <span class="badge warning">"To review"</span>
        }
      }
    }
  </ServerTable>
  if @reviewing is some(picked) {
    <ReviewDialog
      key={picked.badge}
      picked={picked}
      on.close={@reviewing = none}
      on.refuse={
        if is_outdated(value) {
          current = await picked.up_to_date()
          if @reviewing == picked { @reviewing = current }
        }
      }
    />
  }
}

view ReviewButtons(swipe: ShownSwipe, on.pick: Picked) {
  <div class="row-buttons">
    <button
      class="small"
      aria-label="Review badge {swipe.badge} at {swipe.door}, {times.short(swipe.at)}"
      on.click={on.pick(Picked { badge: swipe.badge, swipes: [swipe] })}
    >
      "Review"
    </button>
    <button
      class="ghost small"
      aria-label="Review all of badge {swipe.badge}"
      on.click={
        picked = await review_dialog.all_of(swipe.badge)
        await on.pick(picked)
      }
    >
      "All of badge {swipe.badge}"
    </button>
  </div>
}

fn columns() -> List<data_table.Column> {
  [
    data_table.column("badge", "Badge", sortable: false),
    data_table.column("at", "Time", sortable: false),
    data_table.column("door", "Door", sortable: false, cell_class: "wrap"),
    data_table.column("finding", "Finding", sortable: false, cell_class: "wrap", has_data: false),
    data_table.actions_column("Actions", width: 230),
  ]
}
