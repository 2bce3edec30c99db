// The first screen, which lists a researcher's orders, or everyone's for a technician.
import icons { Icon }
import locale
import time
import extra/data_table { DataTable, column }
import ../../src/account
import ../../src/orders { Summary }
import ./layout { Shell }
import ./stage_badge { StageBadge }
import ./wording

view OrdersScreen() at "/" in Shell {
  live me = await Server.account.me()
  live listed = await Server.orders.list()
  live heading = if @me.is_technician { "Orders" } else { "Your orders" }

  <title>{@heading}</title>
  <header>
    <h1>{@heading}</h1>
    <a class="button primary" href="/orders/new"><Icon name={icons.plus}/>"Order seed"</a>
  </header>
  <OrderTable listed={@listed} shows_researcher={@me.is_technician}/>
}

view OrderTable(listed: List<Summary>, shows_researcher: Bool) {
  var today = wording.today()
  live table = data_table.table(
    listed,
    order => "{order.number}",
    columns(shows_researcher),
    default_sort: "sow_on",
  )

  <DataTable table={@table} label="Orders" empty="There are no orders here yet.">
    view cell(order, field) {
      <OrderCell order={order} field={field} today={@today}/>
    }
  </DataTable>
}

fn columns(shows_researcher: Bool) -> List<data_table.Column> {
  all: List<data_table.Column> = [
    column("trial", "Trial", cell_class: "wrap", also_shows: ["varieties"]),
    column("number", "No."),
    column("researcher", "Researcher", filter: true),
    column("sow_on", "Sowing"),
    column("packet_count", "Packets"),
    column("grams", "Seed"),
    column("stage", "Status", searchable: false),
  ]

  all.filter(it => shows_researcher or it.field != "researcher")
}

view OrderCell(order: Summary, field: Str, today: time.Date) {
  match field {
    "trial" => {
      <a class="row-link" href="/orders/{order.number}">{order.trial}</a>
      <small class="varieties">{wording.first_few(order.varieties)}</small>
    }
    "number" => "{order.number}"
    "researcher" => "{order.researcher}"
    "sow_on" => {
      "{locale.date(order.sow_on)}"
      if order.stage is :ready | :short and order.sow_on < today {
        " " <span class="badge warning">"Late"</span>
      }
    }
    "packet_count" => "{order.packet_count.with_commas()}"
    "grams" => "{wording.grams_if_any(order.grams)}"
    else => <StageBadge stage={order.stage}/>
  }
}
