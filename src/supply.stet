// Every lot's line of open orders. It's worked out afresh for each call and never saved, so it
// can't fall behind a test.
import ../share/choice { Offer }
import ../share/packets
import ./order { Order }
import ./queue { Need, Queue }
import ./seed { Lot }
import ./state { State }

pub type Supply { queues: Map<Text, Queue> }

pub fn Supply.new(db: State) -> Supply {
  var waiting = needs_by_lot(db), queues = Map<Text, Queue>()
  for row in db.lots.all() {
    needs = (waiting.swap_remove(row.key()) else []).sorted_by(need => need.turn[..])
    queues[row.key()] = queue.share_out(row.value().grams, needs.map(need => need.need))
  }

  Supply { queues }
}

data WaitingNeed { turn: Text, need: Need }

fn needs_by_lot(db: State) -> Map<Text, List<WaitingNeed>> {
  var waiting = Map<Text, List<WaitingNeed>>()
  for row in db.orders.all_by(it => it.open) {
    for _, portion in row.value().portions {
      grams = packets.grams_needed(portion.plots, db.lot(portion.lot_id).quality())
      need = WaitingNeed { turn: portion.turn, need: Need { order: row.key(), grams } }
      waiting.get_or_insert(portion.lot_id, []).push(need)
    }
  }

  waiting
}

pub fn Supply.of_lot(self, lot_id: Str) -> read Queue {
  from self

  @queues.get(lot_id) else panic("every lot has a queue")
}

// How many grams of a lot a new order could use.
pub fn Supply.free(self, lot_id: Str, lot: Lot) -> Int {
  is_dead = lot.latest_test.germination == 0
  if lot.details.is_closed or is_dead { 0 } else { @of_lot(lot_id).free() }
}

// Whether each lot of an open order has enough for it.
pub fn Supply.can_fill(self, number: Int, order: Order) -> Bool {
  order.portions.all((_, portion) => @of_lot(portion.lot_id).fits(number))
}

// The lots of a variety that the order `number` could use, in the order of their codes.
pub fn Supply.offers(self, db: State, variety_id: Str, number: Int) -> List<Offer> {
  var offers = List<Offer>()
  for row in db.lots.all_with_key(it => it.variety, variety_id) {
    (lot, line) = (row.value(), @of_lot(row.key()))
    is_current = line.place_of(number) is not none
    if lot.details.is_closed and not is_current { continue }
    offers.push(Offer {
      lot_id: row.key(),
      code: lot.details.code,
      harvest_year: lot.details.harvest_year,
      quality: lot.quality(),
      room: line.room_for(number),
      is_current,
    })
  }

  offers.sorted_by(offer => offer.code[..])
}
