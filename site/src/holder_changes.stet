// The changes of holder that an officer has yet to check.
import extra/data_table
import widgets/toasts
import ../../src/checks { HolderChange }
import ./times

pub view HolderChanges(may_check: Bool) {
  live found = Server.checks.list()
  live columns = [
    data_table.column("badge", "Badge", sortable: false),
    data_table.column("kind", "Change", sortable: false, cell_class: "wrap"),
    data_table.column("reason", "Reason", sortable: false, cell_class: "wrap"),
    data_table.column("by", "Entered by", sortable: false),
    data_table.actions_column("Actions", width: 150),
  ]
  live table = data_table.table(@found, change => change.id, @columns)

  if (@found?.size else 0) == 0 { return }
  <section class="to-check">
    <hgroup>
      <h2>"Changes of holder to check"</h2>
      <p>"Each of these corrections changed who had a badge at the time that it was entered."</p>
    </hgroup>
    <data_table.Table table={@table} label="Changes to check">
      view cell(change, field) {
        match field {
          "badge" => <a class="tag" href="/badges/{change.badge}">"{change.badge}"</a>
          "kind" => <div class="lines">
            <strong>{describe(change)}</strong><small class="muted">{change.kind.title}</small>
          </div>
          "reason" => "“{change.reason}”"
          "actions" => if may_check { <CheckButton change={change}/> }
          else => <div class="lines">
            {change.by}<small class="muted">{times.short(change.entered_at)}</small>
          </div>
        }
      }
    </data_table.Table>
    <data_table.Footer table={@table}/>
  </section>
}

view CheckButton(change: HolderChange) {
  <button
    class="small"
    aria-label="Mark checked: badge {change.badge}. {describe(change)}"
    on.click={
      await Server.checks.mark(change.badge, change.id)
      toasts.show("The change to badge {change.badge} is checked.", kind: :success)
    }
  >
    "Mark checked"
  </button>
}

pub fn describe(change: HolderChange) -> Text {
  "From {change.from?.label() else "nobody"} to {change.to?.label() else "nobody"}"
}
