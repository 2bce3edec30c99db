// An order's field plan, block by block, to print or to swap plots on.
import icons { Icon }
import locale
import extra/data_table/pagination { Pagination }
import widgets/list_keys
import ../../share/blocks
import ../../share/blocks { Packet }
import ../../src/orders { OrderPage, PlanOutline }
import ./layout { Shell }
import ./sightings { Remembered }
import ./swap_bar { Picks, SwapBar }
import ./wording

// A plan may have 20,000 plots, which are more than a browser can lay out at once.
const plots_per_page = 2_000

view MapScreen(number: Int, edit page: Int = 1) at "/orders/{number}/map" in Shell {
  live order = await Server.orders.one(number)
  live summary = @order.summary

  <title>"Map for order {number}"</title>
  <header>
    <hgroup>
      <h1>"Map of {@summary.trial}"</h1>
      <p>
        "Order {number} · {@summary.researcher} · "
        if @summary.stage is :canceled {
          "canceled"
        } else {
          "sowing {locale.date(@summary.sow_on)}"
        }
      </p>
    </hgroup>
    <a class="button ghost screen-only" href="/orders/{number}">"Back to the order"</a>
    if @order.plan is not none {
      <button class="primary screen-only" on.click={Window.print()}>
        <Icon name={icons.printer}/>"Print"
      </button>
    }
  </header>
  if @order.plan is some(plan) {
    <Remembered order={@order} shows_weights={false}>
      <Blocks order={@order} plan={plan} page={edit @page}/>
    </Remembered>
  } else {
    <p class="empty">"This order has no field plan."</p>
  }
}

// A page has whole blocks.
view Blocks(order: OrderPage, plan: PlanOutline, edit page: Int) {
  live per_page = plots_per_page / (plan.block_sizes.max() else panic("a plan has a block"))
  live page_count = plan.block_sizes.size.ceil_div(@per_page)
  live shown_page = @page.clamp(1, @page_count)
  live packets = Map.of(blocks.packets_by_plot(order.lines.map(line => line.numbers)), packet => {
    (packet.plot, packet)
  })

  var picks = Picks {}

  if order.may_plan {
    <SwapBar number={order.summary.number} plan={plan} picks={edit @picks}/>
  }
  for index, size in plan.block_sizes if index / @per_page == @shown_page - 1 key index {
    <section class="block">
      // Printed sheets get separated, so each block says which draw and revision it's from.
      <h2>
        "Block {index + 1} " <small>"Order {order.summary.number} · {wording.edition(plan)}"</small>
      </h2>
      <PlotGrid order={order} block={index} size={size} packets={@packets} picks={edit @picks}/>
    </section>
  }
  if @page_count > 1 {
    <Pagination page={@shown_page} page_count={@page_count} on.change={@page = value}/>
  }
}

// A block is one stop for the Tab key, since it may have hundreds of plots.
view PlotGrid(
  order: OrderPage,
  block: Int,
  size: Size,
  packets: Map<Int, Packet>,
  edit picks: Picks,
) {
  var focused: Size = 0
  live tab_stop = if @focused < size { @focused } else { 0 }

  fn move_focus(move: list_keys.Move) {
    position = list_keys.item_after(move, @tab_stop, size, :stop, _ => true) else return
    Window.focus("plot-{blocks.plot_number(block, position)}")
  }

  <ol class="map">
    for position in 0..size {
      number = blocks.plot_number(block, position)
      <PlotCell order={order} number={number} packet={packets.get(number)}>
        if order.may_plan {
          <button
            id="plot-{number}"
            class="plain screen-only"
            aria-label="Pick plot {number}"
            aria-pressed={@picks.has(number)}
            tabindex={if position == @tab_stop { 0 } else { -1 }}
            on.focus={@focused = position}
            on.keydown={
              move_focus(list_keys.move_for(event.key, :row) else return)
              event.prevent_default()
            }
            on.click={
              @picks = @picks.toggled(number)
              if @picks.first is not none and @picks.second is not none { Window.focus("swap") }
            }
          ></button>
        }
      </PlotCell>
    }
  </ol>
}

view PlotCell(order: OrderPage, number: Int, packet: Packet?, children: view()) {
  <li class.gap={packet is none}>
    <strong>"{number}"</strong>
    if packet is some(sown) {
      line = order.lines[sown.line]
      <p>{line.variety}</p>
      <small>{wording.plots(line.plots[sown.row])}</small>
    } else {
      <p>"Empty"</p>
    }
    children()
  </li>
}
