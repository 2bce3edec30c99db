// Every lot's line of open orders. It's worked out afresh for each call and never saved, so it
// can't fall behind a test.
import ../share/choice { Offer }
import ../share/packets
import ../share/packets { Quality }
import ./order { Order, Portion }
import ./queue { Need, Queue }
import ./seed { Lot }
import ./state { State }

pub type Supply { queues: Map<Text, Queue> }

pub fn Supply.new(db: State) -> Supply {
  var waiting = open_portions(db), queues = Map<Text, Queue>()
  for row in db.lots.all() {
    lot = row.value()
    queues[row.key()] = line_up(waiting.swap_remove(row.key()) else [], lot.grams, lot.quality())
  }

  Supply { queues }
}

// A lot's line as it would be if its seed were of this quality.
pub fn queue_at(db: State, lot_id: Str, quality: Quality) -> Queue {
  line_up(open_portions(db).get(lot_id) else [], db.lot(lot_id).grams, quality)
}

data OpenPortion { order: Int, portion: Portion }

// These are by lot.
fn open_portions(db: State) -> Map<Text, List<OpenPortion>> {
  var by_lot = Map<Text, List<OpenPortion>>()
  for row in db.orders.all_by(it => it.open) {
    for _, portion in row.value().portions {
      by_lot.get_or_insert(portion.lot_id, []).push(OpenPortion { order: row.key(), portion })
    }
  }

  by_lot
}

fn line_up(waiting: [OpenPortion], stock: Size, quality: Quality) -> Queue {
  needs = waiting
    .sorted_by(it => it.portion.turn[..])
    .map(it => Need { order: it.order, grams: packets.grams_needed(it.portion.plots, quality) })
  queue.share_out(stock, needs)
}

pub fn Supply.of_lot(self, lot_id: Str) -> read Queue {
  from self

  @queues.get(lot_id) else panic("every lot has a queue")
}

// How many grams of a lot a new order could use.
pub fn Supply.free(self, lot_id: Str, lot: Lot) -> Int {
  is_dead = lot.latest_test.germination == 0
  if lot.details.is_closed or is_dead { 0 } else { @of_lot(lot_id).free() }
}

// Whether each lot of an open order has enough for it.
pub fn Supply.can_fill(self, number: Int, order: Order) -> Bool {
  order.portions.all((_, portion) => @of_lot(portion.lot_id).fits(number))
}

// The lots of a variety that the order `number` could use, in the order of their codes.
pub fn Supply.offers(self, db: State, variety_id: Str, number: Int) -> List<Offer> {
  claim every offer in result { db.lots.row(offer.lot_id)?.variety_id == variety_id }

  var offers = List<Offer>()
  for row in db.lots.all_with_key(it => it.variety, variety_id) {
    (lot, line) = (row.value(), @of_lot(row.key()))
    is_current = line.place_of(number) is not none
    if lot.details.is_closed and not is_current { continue }
    offers.push(Offer {
      lot_id: row.key(),
      code: lot.details.code,
      harvest_year: lot.details.harvest_year,
      quality: lot.quality(),
      room: line.room_for(number),
      is_current,
    })
  }

  offers.sorted_by(offer => offer.code[..])
}
