// An order's field book, which is a spreadsheet with a row for each packet, in plot order.
import calls
import csv
import error
import server/backend { Request, User }
import server/sheets
import server/verbs { Verbs }
import ../share/blocks
import ./orders
import ./orders { OrderPage }
import ./sheet { Line }
import ./state { database }

// The book is made from the order's screen alone, so privacy.stet's proof of that covers this too.
pub fn add_route(edit router: backend.Router) {
  router.read("GET /orders/:number/field-book.csv", (user: User, request: Request, number: Int) => {
    database.read(request, db => {
      order = orders.one(user, db, number) catch calls.CallError(_) { fail no_book() }
      plan = order.plan else fail no_book()
      revision = if plan.revision == 0 { "" } else { "-revision-{plan.revision}" }
      sheets.download("order-{number}-draw-{plan.draw}{revision}.csv", write(order, plan.draw))
    })
  })
}

fn no_book() -> error.Error {
  error.not_found("You have no order with that number, or it has no field plan.")
}

const header: List<Text> = [
  "draw", "plot", "block", "variety", "length_m", "width_m", "live_seeds_per_m2", "lot",
  "germination", "grams",
]

fn write(order: OrderPage, draw: Int) -> csv.Writer {
  formats =
    header.map(name => if name is "variety" | "lot" { csv.ColumnFormat.words } else { :general })
  var book = csv.Writer.for_people(',', formats)
  book.write_row(header)
  for packet in blocks.packets_by_plot(order.lines.map(line => line.numbers)) {
    line = order.lines[packet.line]
    plots = line.plots[packet.row]
    place: List<Text> = ["{draw}", "{packet.plot}", "{blocks.block_number(packet.plot)}"]
    sown: List<Text> = [line.variety, "{plots.length}", "{plots.width}", "{plots.rate}"]
    book.write_row(place + sown + seed_cells(order, line, packet.row))
  }

  book
}

// Until an order is packed, a test may change any of these.
fn seed_cells(order: OrderPage, line: Line, row: Int) -> List<Text> {
  if order.summary.stage is not :packed { return ["", "", ""] }
  quality = line.quality else panic("a packed order has its lots' quality")
  packets = line.packets else panic("a packed order has its weights")
  [line.lot_code, "{quality.germination}", "{packets[row].grams}"]
}
