// The secretary's list of parishes.
import extra/data_table { DataTable }
import widgets/dialog
import ../../src/parishes
import ./band_views { BandOptions, BandTag }
import ./layout { Field, Shell }

view ParishesScreen() at "/parishes" in Shell {
  live listed = await Server.parishes.list()
  live columns = [data_table.column("name", "Parish"), data_table.column("band", "Band")]
  live table = data_table.table(@listed, parish => parish.id, @columns, default_sort: "name")
  var is_adding = false

  <title>"Parishes"</title>
  <header>
    <h1>"Parishes"</h1>
    <button on.click={@is_adding = true}>"Add a parish"</button>
  </header>
  <DataTable table={@table} label="Parishes" empty="There are no parishes yet.">
    view cell(parish, field) {
      if field == "band" { <BandTag band={parish.band}/> } else { {parish.name} }
    }
  </DataTable>
  if @is_adding { <NewParishDialog on.close={@is_adding = false}/> }
}

view NewParishDialog(on.close) {
  <dialog.Dialog aria-label="Add a parish" on.close={on.close()}>
    <form
      on.submit={
        _ = await Server.parishes.add(form)
        on.close()
      }
    >
      <h2>"Add a parish"</h2>
      <p class="muted">"Its treasurer can pick it from the list when they join."</p>
      <Field label="Name" name="name" required autocomplete="off" autofocus/>
      <label>"Size band" <select name="band"><BandOptions/></select></label>
      <footer>
        <button type="button" on.click={on.close()}>"Cancel"</button>
        <button class="primary">"Add"</button>
      </footer>
    </form>
  </dialog.Dialog>
}
