// The first screen, which lists a researcher's orders, or everyone's for a technician.
import icons { Icon }
import locale
import time
import extra/data_table { DataTable, column }
import widgets/tabs
import ../../src/account
import ../../src/orders { Stage, Summary }
import ./layout { Shell }
import ./stage_badge { StageBadge }
import ./wording

table Group | label: Str | default_sort: Str {
  open      | "Open"     | "sow_on"
  packed    | "Packed"   | "-number"
  canceled  | "Canceled" | "-number"
}

table group_of(stage: Stage) -> Group {
  :ready or :short => :open
  :packed          => :packed
  :canceled        => :canceled
}

view OrdersScreen(edit show: Group = :open) at "/" in Shell {
  live me = await Server.account.me()
  live listed = await Server.orders.list()
  live heading = if @me.is_technician { "Orders" } else { "Your orders" }

  <title>{@heading}</title>
  <header>
    <h1>{@heading}</h1>
    <a class="button primary" href="/orders/new"><Icon name={icons.plus}/>"Order seed"</a>
  </header>
  <ShortOrders short={@listed.filter(order => order.stage is :short)}/>
  if @me.is_technician {
    <Workload ready={@listed.filter(order => order.stage is :ready)}/>
  }
  <tabs.Tabs
    id="groups"
    aria-label="Orders"
    items={Group.all}
    selected={@show}
    on.select={@show = value}
  >
    view label(group) { "{group.label} ({in_group(@listed, group).size})" }
  </tabs.Tabs>
  <tabs.Panel id="groups">
    <OrderTable
      key={@show}
      group={@show}
      listed={in_group(@listed, @show)}
      shows_researcher={@me.is_technician}
    />
  </tabs.Panel>
}

fn in_group(listed: [Summary], group: Group) -> List<Summary> {
  listed.filter(order => group_of(order.stage) == group)
}

view ShortOrders(short: List<Summary>) {
  if short.is_empty() { return }

  <div class="alert danger" role="alert">
    <p>
      <strong>"{wording.no_longer_fit(short.size)}: "</strong>
      for i, order in short {
        if i > 0 { "; " }
        <a href="/orders/{order.number}">"No. {order.number}, {order.trial}"</a>
      }
    </p>
  </div>
}

view Workload(ready: List<Summary>) {
  <dl class="stats wide-only">
    <div><dt>"Orders ready to pack"</dt><dd>"{ready.size}"</dd></div>
    <div>
      <dt>"Packets in them"</dt><dd>{ready.sum(order => order.packet_count).with_commas()}</dd>
    </div>
    <div>
      <dt>"Seed in them"</dt><dd>{wording.grams(ready.sum(order => order.grams else 0))}</dd>
    </div>
  </dl>
}

view OrderTable(group: Group, listed: List<Summary>, shows_researcher: Bool) {
  var today = wording.today()
  live table = data_table.table(
    listed,
    order => "{order.number}",
    columns(shows_researcher),
    default_sort: group.default_sort,
  )

  // This screen may be left open overnight.
  task follow_date {
    loop {
      await sleep(1m)
      @today = wording.today()
    }
  }

  <DataTable table={@table} label="Orders" empty="There are no {group.name} orders.">
    view cell(order, field) {
      <OrderCell order={order} field={field} today={@today}/>
    }
  </DataTable>
}

fn columns(shows_researcher: Bool) -> List<data_table.Column> {
  all: List<data_table.Column> = [
    column("trial", "Trial", cell_class: "wrap", also_shows: ["varieties"]),
    column("number", "No."),
    column("researcher", "Researcher", filter: true),
    column("sow_on", "Sowing"),
    column("packet_count", "Packets"),
    column("grams", "Seed", cell_class: "wide-only"),
    column("stage", "Status", cell_class: "card-top", searchable: false),
  ]

  all.filter(it => shows_researcher or it.field != "researcher")
}

view OrderCell(order: Summary, field: Str, today: time.Date) {
  match field {
    "trial" => {
      <a class="row-link" href="/orders/{order.number}">{order.trial}</a>
      <small class="varieties">{wording.first_few(order.varieties)}</small>
    }
    "number" => "{order.number}"
    "researcher" => "{order.researcher}"
    "sow_on" => {
      "{locale.date(order.sow_on)}"
      if group_of(order.stage) is :open and order.sow_on < today {
        " " <span class="badge warning">"Late"</span>
      }
    }
    "packet_count" => "{order.packet_count.with_commas()}"
    "grams" => "{wording.grams_if_any(order.grams)}"
    else => <StageBadge stage={order.stage}/>
  }
}
