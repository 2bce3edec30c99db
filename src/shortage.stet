// What can be done for a variety that no longer fits its lot.
import calls
import server/backend { Tx, User }
import ../share/choice { Offer }
import ./access
import ./order { Portion }
import ./state { State }
import ./supply { Supply }
import ./waiting

// `room` is what the order's own lot has left for it, and `other_lot` is one that could fill it.
pub data Shortage { room: Int, other_lot: Offer? }

// Returns none if this portion of an open order fits.
pub fn find(
  db: State,
  supply: Supply,
  number: Int,
  variety_id: Str,
  portion: Portion,
) -> Shortage? {
  claim if result?.other_lot is some(other) {
    db.lots.row(other.lot_id)?.variety_id == variety_id
      and supply.has_room(db, other.lot_id, number, portion.plots)
  }

  // The lot that's offered is never the one that the order is short on.
  claim if supply.is_of(db)
      and identical(waiting.portion_on(db, portion.lot_id, number), some(portion)) {
    result?.other_lot?.lot_id != portion.lot_id
  }

  queue = supply.of_lot(portion.lot_id)
  if queue.fits(number) { return none }
  other_lot = supply.choose(db, variety_id, number, portion.plots)
  Shortage { room: queue.room_for(number), other_lot }
}

// Moves all of a variety's packets. `lot_id` is the lot that the person was offered, and is only
// compared, so that they don't get one that they haven't seen.
export mutation move(
  user: User,
  edit db: State,
  edit tx: Tx,
  number: Int,
  variety_id: Text,
  lot_id: Text,
) {
  var order = access.order(db, user, number, :move)
  portion = access.portion(order, variety_id)
  shortage = find(db, Supply(db), number, variety_id, portion)
    else fail calls.invalid("That variety fits its lot now, so it wasn't moved.")
  if shortage.other_lot?.lot_id != lot_id {
    fail calls.invalid("That lot is no longer the one on offer, so nothing was moved.")
  }

  order.portions[variety_id] = Portion { ..portion, lot_id, turn: tx.new_id() }.with_tick_outdated()
  db.orders.put(number, order)
}
