// The list of seed lots.
import icons { Icon }
import locale
import extra/data_table { DataTable, column }
import ../../src/account
import ../../src/lots { ListedLot }
import ./layout { Shell }
import ./wording

view LotsScreen() at "/lots" in Shell {
  live me = await Server.account.me()
  live listed = await Server.lots.list()
  live table = data_table.table(@listed, lot => lot.id, columns(), default_sort: "variety")

  <title>"Seed lots"</title>
  <header>
    <hgroup><h1>"Seed lots"</h1><p>"What's in the cold room, and how well it sprouts."</p></hgroup>
    if @me.is_technician {
      <a class="button primary" href="/lots/new"><Icon name={icons.plus}/>"Add a lot"</a>
    }
  </header>
  <DataTable table={@table} label="Seed lots" empty="There are no lots yet.">
    view cell(lot, field) { <LotCell lot={lot} field={field}/> }
  </DataTable>
}

fn columns() -> List<data_table.Column> {
  [
    column("code", "Lot"),
    column("variety", "Variety"),
    column("species", "Species", filter: true, cell_class: "wide-only"),
    column("harvest_year", "Harvest", hidden: true),
    column("seeds_per_gram", "Seeds/g"),
    column("germination", "Germination"),
    column("tested_on", "Tested"),
    column("grams", "On hand"),
    column("free", "Free"),
  ]
}

view LotCell(lot: ListedLot, field: Str) {
  match field {
    "code" => {
      <a class="row-link" href="/lots/{lot.id}">{lot.code}</a>
      if lot.is_short { " " <span class="badge danger">"Short"</span> }
      if lot.is_closed { " " <span class="badge">"Closed"</span> }
    }
    "variety" => "{lot.variety}"
    "species" => <span class="muted">{lot.species}</span>
    "harvest_year" => "{lot.harvest_year}"
    "seeds_per_gram" => "{lot.seeds_per_gram.with_commas()}"
    "germination" => "{wording.percent(lot.germination)}"
    "tested_on" => <span class="muted">{locale.date(lot.tested_on)}</span>
    "grams" => "{wording.grams(lot.grams)}"
    else => "{wording.grams(lot.free)}"
  }
}
