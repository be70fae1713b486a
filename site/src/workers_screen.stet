// The list of workers, with forms to add and rename them.
import editing { Draft }
import extra/data_table { DataTable }
import widgets/toasts
import ../../src/account
import ../../src/roster { ListedWorker }
import ./form_dialog { Buttons, FormDialog }
import ./layout { Field, Shell }

view WorkersScreen() at "/workers" in Shell {
  live me = await Server.account.me()
  live workers = await Server.roster.list()
  live columns = [
    data_table.column("name", "Name"),
    data_table.column("staff_number", "Staff number"),
    data_table.column("badge", "Has badge"),
    data_table.actions_column("Actions", width: 220),
  ]
  live table =
    data_table.table(@workers, worker => worker.staff_number, @columns, default_sort: "name")
  var renaming: Text? = none

  <title>"Workers"</title>
  <hgroup><h1>"Workers"</h1><p>"Everyone who can be given a badge."</p></hgroup>
  if @me.may.has(:record) { <NewWorkerForm/> }
  <DataTable table={@table} label="Workers" empty="No workers have been added yet.">
    view cell(worker, field) {
      match field {
        "name" => <span class="row">
          {worker.name} if worker.has_left { <span class="badge">"Left"</span> }
        </span>
        "badge" => if worker.badge is some(number) { <span class="tag is-out">"{number}"</span> }
        "actions" => if @me.may.has(:record) {
          <WorkerButtons worker={worker} on.rename={@renaming = worker.staff_number}/>
        }
        else => "{@table.cell_text(worker, field)}"
      }
    }
  </DataTable>
  if @workers.first_where(it => it.staff_number == @renaming) is some(worker) {
    <RenameDialog worker={worker} on.close={@renaming = none}/>
  }
}

view NewWorkerForm() {
  <form
    class="card inline-form"
    on.submit={
      await Server.roster.add(form)
      form.reset()
      toasts.show("Worker added.", kind: :success)
      Window.focus("new-worker")
    }
  >
    <Field label="Full name" id="new-worker" name="name" required autocomplete="off"/>
    <Field label="Their staff number" name="staff_number" required autocomplete="off"/>
    <button class="primary">"Add worker"</button>
  </form>
}

view WorkerButtons(worker: ListedWorker, on.rename) {
  verb = if worker.has_left { "Rehire" } else { "Mark as left" }

  <div class="row-buttons">
    <button class="ghost small" aria-label="Rename {worker.name}" on.click={on.rename()}>
      "Rename"
    </button>
    <button
      class="ghost small"
      aria-label="{verb}: {worker.name}"
      on.click={await Server.roster.set_left(worker.staff_number, not worker.has_left)}
    >
      {verb}
    </button>
  </div>
}

view RenameDialog(worker: ListedWorker, on.close) {
  var draft = Draft.of(worker.name)

  <FormDialog
    title="Rename worker {worker.staff_number}"
    detail="Their past loans will show the new name too, and the log will have both."
    on.close={on.close()}
  >
    <form
      edits={edit @draft}
      key={worker.staff_number}
      on.submit={
        await Server.roster.rename(worker.staff_number, form)
        on.close()
      }
    >
      <Field label="New name" value={edit @draft} required autofocus/>
      <Buttons submit="Save" on.cancel={on.close()}/>
    </form>
  </FormDialog>
}
