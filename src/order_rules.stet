// The longer of the tests that `State.rules` makes of a change to an order. `was` is none for an
// order that's being placed.
import ./order { Order }
import ./state { State }
import ./supply { Supply }

pub fn has_lots_of_its_varieties(order: Order, db: State) -> Bool {
  order.portions.all((variety_id, portion) => db.lots.get(portion.lot_id)?.variety_id == variety_id)
}

// Only a change to a lot may leave an order short, so whatever is new in one has to fit.
pub fn only_takes_what_fits(number: Int, was: Order?, order: Order, after: State) -> Bool {
  var new_lots = List<Text>()
  for variety_id, portion in order.portions {
    earlier = was?.portions.get(variety_id)
    if earlier?.lot_id != portion.lot_id or earlier?.plots != portion.plots {
      new_lots.push(portion.lot_id)
    }
  }

  if new_lots.is_empty() { return true }
  supply = Supply(after)
  new_lots.all(lot_id => supply.of_lot(lot_id).fits(number))
}

pub fn is_packed_at_latest_weights(order: Order, before: State) -> Bool {
  packing = order.packing() else return true
  order.portions.all((variety_id, portion) => {
    before.lots.get(portion.lot_id) is some(lot)
      and packing.batches.get(variety_id) is some(packed)
      and portion.batch(lot) == packed.batch
  })
}

pub fn takes_just_its_own_seed(number: Int, order: Order, before: State, after: State) -> Bool {
  packing = order.packing() else return true
  Supply(before).can_fill(number, order) and packing.batches.all((_, packed) => {
    lot_id = packed.batch.lot_id
    before.lot(lot_id).grams - after.lot(lot_id).grams == packed.batch.total()
  })
}

pub fn has_same_ticks(was: Order?, order: Order) -> Bool {
  order.portions.all(
    (variety_id, portion) => portion.weighed == was?.portions.get(variety_id)?.weighed
  )
}
