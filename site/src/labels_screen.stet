// A label for each of an order's packets, to print.
import icons { Icon }
import locale
import extra/data_table/pagination { Pagination }
import ../../share/blocks
import ../../src/orders { PlanOutline, Summary }
import ../../src/sheet { Line }
import ./layout { Shell }
import ./sightings { Remembered }
import ./wording

// An order may have thousands of packets, which are more than a browser can lay out at once.
const labels_per_page = 240

table Sorting | label: Str {
  variety     | "By variety, for weighing"
  plot        | "By plot, for sowing"
}

// What tells a packet from the others. Without a plan, those of each kind of plot are counted
// from 1.
type Mark = plot(number: Int) | counted(position: Int)

// It's for the kind of plot that's `row` of the order's `line`.
data Label { line: Size, row: Size, mark: Mark }

view LabelsScreen(
  number: Int,
  edit page: Int = 1,
  edit sort: Sorting = :variety,
) at "/orders/{number}/labels" in Shell {
  live order = await Server.orders.one(number)
  live page_count = @order.summary.packet_count.ceil_div(labels_per_page)
  live shown_page = @page.clamp(1, max(1, @page_count))
  live skipped = (@shown_page - 1) * labels_per_page
  live labels = if @order.plan is none {
    counted_labels_from(@order.lines, @skipped)
  } else {
    plot_labels_from(@order.lines, @sort, @skipped)
  }

  <title>"Labels for order {number}"</title>
  <header class="screen-only">
    <hgroup>
      <h1>"Labels for order {number}"</h1>
      if @order.summary.stage is not :packed {
        <p>
          "Until it's packed, a test may change a lot or a weight, so those are left to fill in."
        </p>
      }
    </hgroup>
    <a class="button ghost" href="/orders/{number}">"Back to the order"</a>
    <button class="primary" on.click={Window.print()}><Icon name={icons.printer}/>"Print"</button>
  </header>
  if @order.plan is not none {
    <div class="segmented screen-only" role="group" aria-label="Sort the labels">
      for choice in Sorting.all {
        <button
          aria-pressed={choice == @sort}
          on.click={
            @sort = choice
            @page = 1
          }
        >
          {choice.label}
        </button>
      }
    </div>
  }
  <Remembered order={@order} shows_weights={false}>
    <ul class="labels">
      for i, label in @labels key i {
        <PacketLabel
          order={@order.summary}
          plan={@order.plan}
          line={@order.lines[label.line]}
          label={label}
        />
      }
    </ul>
  </Remembered>
  if @page_count > 1 {
    <Pagination page={@shown_page} page_count={@page_count} on.change={@page = value}/>
  }
}

// These two return a page of labels, after leaving out the first `skipped`.
fn counted_labels_from(lines: [Line], skipped: Int) -> List<Label> {
  var labels = List<Label>(), to_skip = skipped
  for i, line in lines {
    for row, plots in line.plots {
      for position in to_skip + 1..=plots.count {
        if labels.size == labels_per_page { return labels }
        labels.push(Label { line: i, row, mark: :counted(position) })
      }

      to_skip = max(0, to_skip - plots.count)
    }
  }

  labels
}

fn plot_labels_from(lines: [Line], sort: Sorting, skipped: Int) -> List<Label> {
  numbers = lines.map(line => line.numbers)
  all = if sort is :plot {
    blocks.packets_by_plot(numbers)
  } else {
    blocks.packets_by_variety(numbers)
  }

  all[skipped..min(all.size, skipped + labels_per_page)].map(packet => Label {
    line: packet.line,
    row: packet.row,
    mark: :plot(packet.plot),
  })
}

view PacketLabel(order: Summary, plan: PlanOutline?, line: Line, label: Label) {
  live plots = line.plots[label.row]
  live grams = if order.stage is :packed { line.packets?.get(label.row)?.grams } else { none }
  live lot = if @grams is none { "________" } else { line.lot_code }

  <li>
    <p class="row">
      <strong>{line.variety}</strong>
      <strong class="end">{@grams.map(weight => wording.grams(weight)) else "____ g"}</strong>
    </p>
    match label.mark {
      :plot(number) => <p>"Plot " <strong class="plot-number">"{number}"</strong></p>
      :counted(position) => <p>"Packet {position} of {@plots.count} · Lot {@lot}"</p>
    }
    if plan is some(drawn) { <p>"{wording.edition(drawn)} · Lot {@lot}"</p> }
    <small>{wording.plots(@plots)}</small>
    <small>"No. {order.number}, {order.trial} · {locale.date(order.sow_on)}"</small>
  </li>
}
