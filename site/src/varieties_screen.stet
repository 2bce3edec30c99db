// The list of varieties, where a technician adds and renames them.
import editing { Draft }
import icons { Icon }
import extra/data_table { DataTable }
import widgets/dialog
import ../../src/account
import ../../src/varieties { ListedVariety, VarietyDetails }
import ./layout { DialogButtons, Field, Shell }
import ./wording

view VarietiesScreen() at "/varieties" in Shell {
  live me = await Server.account.me()
  live listed = await Server.varieties.list()
  live table = data_table.table(
    @listed,
    variety => variety.id,
    columns(@me.is_technician),
    default_sort: "details.name",
  )
  var is_adding = false
  var edited_id: Text? = none

  <title>"Varieties"</title>
  <header>
    <hgroup><h1>"Varieties"</h1><p>"What the station keeps seed of."</p></hgroup>
    if @me.is_technician {
      <button class="primary" on.click={@is_adding = true}>
        <Icon name={icons.plus}/>"Add a variety"
      </button>
    }
  </header>
  <DataTable table={@table} label="Varieties" empty="There are no varieties yet.">
    view cell(variety, field) {
      match field {
        "details.name" => <strong>{variety.details.name}</strong>
        "free" => "{wording.grams(variety.free)}"
        "actions" => {
          <button
            class="ghost icon small"
            aria-label="Edit {variety.details.name}"
            on.click={@edited_id = variety.id}
          >
            <Icon name={icons.pencil}/>
          </button>
        }
        else => "{@table.cell_text(variety, field)}"
      }
    }
  </DataTable>
  if @is_adding { <NewVarietyDialog on.close={@is_adding = false}/> }
  if @listed.first_where(variety => variety.id == @edited_id) is some(edited) {
    <EditVarietyDialog variety={edited} on.close={@edited_id = none}/>
  }
}

fn columns(may_edit: Bool) -> List<data_table.Column> {
  var all: List<data_table.Column> = [
    data_table.column("details.name", "Variety"),
    data_table.column("details.species", "Species", filter: true),
    data_table.column("lot_count", "Lots"),
    data_table.column("free", "Free seed"),
  ]

  if may_edit { all.push(data_table.actions_column("Edit")) }
  all
}

view NewVarietyDialog(on.close) {
  var draft = Draft<VarietyDetails>.blank()

  <dialog.Dialog aria-label="New variety" on.close={on.close()}>
    // A form with a draft needs a key for its record. This has none yet, so any constant will do.
    <form
      edits={edit @draft}
      key={1}
      on.submit={
        _ = await Server.varieties.add(form)
        await on.close()
      }
    >
      <h2>"New variety"</h2>
      <VarietyFields variety={edit @draft}/>
      <DialogButtons accept="Add" on.cancel={on.close()}/>
    </form>
  </dialog.Dialog>
}

view EditVarietyDialog(variety: ListedVariety, on.close) {
  var draft = Draft.of(variety.details)

  <dialog.Dialog aria-label="Edit the variety" on.close={on.close()}>
    <form
      edits={edit @draft}
      key={variety.id}
      on.submit={
        await Server.varieties.update(variety.id, form)
        await on.close()
      }
    >
      <h2>"Edit the variety"</h2>
      <VarietyFields variety={edit @draft}/>
      <DialogButtons accept="Save" on.cancel={on.close()}/>
    </form>
  </dialog.Dialog>
}

const common_species: List<Text> = [
  "Bermudagrass",
  "Creeping bentgrass",
  "Fine fescue",
  "Kentucky bluegrass",
  "Perennial ryegrass",
  "Tall fescue",
  "Zoysiagrass",
]

view VarietyFields(edit variety: Draft<VarietyDetails>) {
  <Field label="Name" value={edit @variety.name} required autofocus autocomplete="off"/>
  <Field label="Species" value={edit @variety.species} required list="common-species"/>
  <datalist id="common-species">
    for species in common_species { <option value={species}></option> }
  </datalist>
}
