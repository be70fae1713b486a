// The changes of holder that an officer has yet to check.
import extra/data_table
import ../../src/checks { HolderChange }
import ./times

pub view HolderChanges() {
  live found = Server.checks.list()
  live columns = [
    data_table.column("badge", "Badge", sortable: false),
    data_table.column("kind", "Change", sortable: false, cell_class: "wrap"),
    data_table.column("reason", "Reason", sortable: false, cell_class: "wrap"),
    data_table.column("by", "Entered by", sortable: false),
  ]
  live table = data_table.table(@found, change => change.id, @columns)

  if (@found?.size else 0) == 0 { return }
  <section class="to-check">
    <hgroup>
      <h2>"Changes of holder to check"</h2>
      <p>"Each of these corrections changed who had a badge at the time that it was entered."</p>
    </hgroup>
    <data_table.Table table={@table} label="Changes to check">
      view cell(change, field) {
        match field {
          "badge" => <a class="tag" href="/badges/{change.badge}">"{change.badge}"</a>
          "kind" => <div class="lines">
            <strong>{describe(change)}</strong><small class="muted">{change.kind.title}</small>
          </div>
          "reason" => "“{change.reason}”"
          else => <div class="lines">
            {change.by}<small class="muted">{times.short(change.entered_at)}</small>
          </div>
        }
      }
    </data_table.Table>
    <data_table.Footer table={@table}/>
  </section>
}

fn describe(change: HolderChange) -> Text {
  "From {change.from?.label() else "nobody"} to {change.to?.label() else "nobody"}"
}
