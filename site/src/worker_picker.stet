import text_search
import widgets/combobox
import ../../share/workers { Named }
import ../../src/roster { ListedWorker }

// Gives a form's `worker`. With `only_free`, it leaves out those who have a badge or have left.
pub view WorkerPicker(only_free: Bool = false, initial: Named? = none) {
  var typed = ""
  live everyone = Server.roster.list()
  live meant = meant_by(@typed.trim(), @everyone else [])
  live options = @everyone.map(
    workers => matching(@typed.trim(), workers)
      .filter(worker => not only_free or (worker.badge is none and not worker.has_left))
      .map(worker => option_for(named(worker)))
      .sorted_by(option => (option.value != @meant, text_search.fold(option.label)))
  )

  // Enter picks the highlighted option, so a guess would put the wrong person on record.
  live is_first_meant = @options?.first() is some(first) and first.value == @meant

  <div>
    <label>
      "Worker"
      <combobox.SearchableSelect
        name="worker"
        options={@options}
        initial={initial.map(worker => option_for(worker))}
        mode={if @is_first_meant { :auto_highlight } else { :suggest }}
        no_options={
          if only_free { "Nobody who needs a badge matches that." } else { "Nobody matches that." }
        }
        not_an_option="Choose a worker from the list. New ones are added under Workers."
        on.search={@typed = value}
        placeholder="Name or staff number"
        required
        autofocus={initial is none}
      />
    </label>
  </div>
}

// The staff number that was typed, or else that of the only match, even if they aren't offered.
fn meant_by(typed: Str, workers: [ListedWorker]) -> Text? {
  found = matching(typed, workers)
  if found is [only] { return only.staff_number }
  found.first_where(worker => worker.staff_number.equals_no_case_ascii(typed))?.staff_number
}

fn matching(typed: Str, workers: [ListedWorker]) -> List<ListedWorker> {
  workers.filter(worker => text_search.contains(named(worker).label(), typed))
}

fn named(worker: ListedWorker) -> Named {
  Named { staff_number: worker.staff_number, name: worker.name }
}

fn option_for(worker: Named) -> combobox.Option {
  combobox.Option { value: worker.staff_number, label: worker.label() }
}
