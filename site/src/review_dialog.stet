// The form that reviews swipes. It has them as they were when it was opened, or last refused as
// outdated, so that it only accepts what the officer was shown.
import calls { CallError }
import extra/data_table
import widgets/toasts
import ../../src/reviews
import ../../src/swipe_list { ShownSwipe }
import ./form_dialog { Buttons, FormDialog, dialog_link }
import ./layout { Field }
import ./swipe_finding { SwipeFinding }
import ./times

pub data Picked { badge: Int, swipes: List<ShownSwipe> }

pub fn all_of(badge: Int) -> Picked {
  Picked { badge, swipes: await Server.swipe_list.of_badge(badge, :to_review) }
}

// The same swipes, and no others.
pub fn Picked.up_to_date(self) -> Picked {
  ids = Set.of(@swipes.map(swipe => swipe.id))
  current = await Server.swipe_list.of_badge(@badge, :every_swipe)
  Picked { badge: @badge, swipes: current.filter(swipe => ids.has(swipe.id)) }
}

pub view ReviewDialog(picked: Picked, on.close, on.refuse: CallError) {
  live dialog = dialog_link(on.close: on.close(), on.refuse: await on.refuse(value))
  live columns = [
    data_table.column("at", "Swipe", sortable: false, cell_class: "wrap"),
    data_table.column("finding", "Finding", sortable: false, cell_class: "wrap", has_data: false),
  ]
  live table = data_table.table(picked.swipes, swipe => swipe.id, @columns)
  live shown =
    picked.swipes.filter(it => it.needs_review).map(it => (it.saved_key, it.finding.found))

  <FormDialog
    title="Swipes of badge {picked.badge}"
    detail="A review accepts these findings. It changes no loan or badge."
    on.close={on.close()}
  >
    <data_table.Table table={@table} label="Swipes to review" cards={false} style.max-height="40vh">
      view cell(swipe, field) {
        if field == "at" {
          <div class="lines">
            {times.short(swipe.at)}<small class="muted door">{swipe.door}</small>
          </div>
        } else {
          <SwipeFinding swipe={swipe}/>
          if not swipe.needs_review { <span class="badge">"Already accepted"</span> }
        }
      }
    </data_table.Table>
    if @table.page_count > 1 { <data_table.Footer table={@table}/> }
    if @shown.is_empty() {
      <div class="row">
        "There's nothing left to review here."
        <button class="end" autofocus on.click={on.close()}>"Close"</button>
      </div>
    } else {
      <form
        on.submit={
          await Server.reviews.accept(picked.badge, @shown, form) catch e {
            await @dialog.refuse(e)
          }
          toasts.show("The review is saved.", kind: :success)
          on.close()
        }
      >
        <Field
          label="Note"
          name="note"
          placeholder="This goes in the log"
          required
          autofocus
          autocomplete="off"
        />
        <Buttons submit="Review {@shown.size.with_noun("swipe", "swipes")}" on.cancel={on.close()}/>
      </form>
    }
  </FormDialog>
}
