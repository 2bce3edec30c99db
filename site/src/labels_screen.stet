// A label for each of an order's packets, to print.
import icons { Icon }
import locale
import extra/data_table/pagination { Pagination }
import ../../src/orders { Summary }
import ../../src/sheet { Line }
import ./layout { Shell }
import ./wording

// An order may have thousands of packets, which are more than a browser can lay out at once.
const labels_per_page = 240

// This is packet `number` of those for one kind of plot, which is `row` of `line`.
data Label { line: Size, row: Size, number: Int }

view LabelsScreen(number: Int, edit page: Int = 1) at "/orders/{number}/labels" in Shell {
  live order = await Server.orders.one(number)
  live page_count = @order.summary.packet_count.ceil_div(labels_per_page)
  live shown_page = @page.clamp(1, max(1, @page_count))

  <title>"Labels for order {number}"</title>
  <header class="screen-only">
    <hgroup>
      <h1>"Labels for order {number}"</h1>
      if @order.summary.stage is not :packed {
        <p>
          "Until it's packed, a test may change a lot or a weight, so those are left to fill in."
        </p>
      }
    </hgroup>
    <a class="button ghost" href="/orders/{number}">"Back to the order"</a>
    <button class="primary" on.click={Window.print()}><Icon name={icons.printer}/>"Print"</button>
  </header>
  <ul class="labels">
    for i, label in labels_from(@order.lines, (@shown_page - 1) * labels_per_page) key i {
      <PacketLabel order={@order.summary} line={@order.lines[label.line]} label={label}/>
    }
  </ul>
  if @page_count > 1 {
    <Pagination page={@shown_page} page_count={@page_count} on.change={@page = value}/>
  }
}

// Returns a page of labels, after leaving out the first `skipped`.
fn labels_from(lines: [Line], skipped: Int) -> List<Label> {
  var labels = List<Label>(), to_skip = skipped
  for i, line in lines {
    for row, plots in line.plots {
      for number in to_skip + 1..=plots.count {
        if labels.size == labels_per_page { return labels }
        labels.push(Label { line: i, row, number })
      }

      to_skip = max(0, to_skip - plots.count)
    }
  }

  labels
}

view PacketLabel(order: Summary, line: Line, label: Label) {
  live plots = line.plots[label.row]
  live grams = if order.stage is :packed { line.packets?.get(label.row)?.grams } else { none }

  <li>
    <p class="row">
      <strong>{line.variety}</strong>
      <strong class="end">{@grams.map(weight => wording.grams(weight)) else "____ g"}</strong>
    </p>
    <p>
      "Packet {label.number} of {@plots.count} · Lot {if @grams is none { "________" } else { line.lot_code }}"
    </p>
    <small>{wording.plots(@plots)}</small>
    <small>"No. {order.number}, {order.trial} · {locale.date(order.sow_on)}"</small>
  </li>
}
