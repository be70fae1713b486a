import text_search
import widgets/combobox
import ../../share/workers { Named }
import ../../src/roster

// Gives a form's `worker`. With `only_free`, it leaves out those who have a badge or have left.
pub view WorkerPicker(only_free: Bool = false, initial: Named? = none) {
  var typed = ""
  live everyone = Server.roster.list()
  live options = @everyone.map(
    workers => workers
      .filter(worker => not only_free or (worker.badge is none and not worker.has_left))
      .map(worker => option_for(Named { staff_number: worker.staff_number, name: worker.name }))
      .filter(option => text_search.contains(option.label, @typed))
      .sorted_by(option => text_search.fold(option.label))
  )

  <div>
    <label>
      "Worker"
      <combobox.SearchableSelect
        name="worker"
        options={@options}
        initial={initial.map(worker => option_for(worker))}
        mode={:auto_highlight}
        no_options={
          if only_free { "Nobody who needs a badge matches that." } else { "Nobody matches that." }
        }
        not_an_option="Choose a worker from the list. New ones are added under Workers."
        on.search={@typed = value}
        placeholder="Name or staff number"
        required
        autofocus={initial is none}
      />
    </label>
  </div>
}

fn option_for(worker: Named) -> combobox.Option {
  combobox.Option { value: worker.staff_number, label: worker.label() }
}
