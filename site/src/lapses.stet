// The loans that began before their badge had been cleared.
import extra/data_table
import ../../src/overview
import ./times

pub view Lapses() {
  live found = Server.overview.lapses()
  live columns = [
    data_table.column("worker.name", "Handed out to"),
    data_table.column("number", "Badge"),
    data_table.column("out_at", "When"),
  ]
  live table = data_table.table(@found, lapse => lapse.id, @columns, default_sort: "-out_at")

  if (@found?.size else 0) == 0 { return }
  <section class="lapses">
    <hgroup>
      <h2>"Went out before being cleared"</h2>
      <p>"Corrections show that these badges may still have had their last holder's access."</p>
    </hgroup>
    <data_table.Table table={@table} label="Missed clearances">
      view cell(lapse, field) {
        match field {
          "number" => <a class="tag" href="/badges/{lapse.number}">"{lapse.number}"</a>
          "out_at" => "{times.short(lapse.out_at)}"
          else => "{lapse.worker.label()}"
        }
      }
    </data_table.Table>
    <data_table.Footer table={@table}/>
  </section>
}
