// What `State.rules` asks of an order that takes a place in a lot's queue, or changes the one that
// it has. `was` is the queues before the change, and `now` is the queues after it.
import ../share/packets
import ./order { Portion }
import ./state { State }
import ./supply { Supply }

// Whether `rule` is true of each portion that's new, or has another lot or other plots. It's given
// the order's number, the portion as it was, and the portion as it is.
fn all_requests(before: State, after: State, rule: fn(Int, Portion?, Portion) -> Bool) -> Bool {
  after.orders.all_changes(before.orders, (number, saved, changed) => {
    order = changed else return true
    order.portions.all((id, portion) => {
      earlier = saved?.portions.get(id)
      is_as_it_was = earlier?.lot_id == portion.lot_id and earlier?.plots == portion.plots
      is_as_it_was or rule(number, earlier, portion)
    })
  })
}

// The queues take some working out, and most changes can do without them.
pub fn asks_for_seed(before: State, after: State) -> Bool {
  not all_requests(before, after, (_, _, _) => false)
}

// A lot may leave an order short, but whatever is new in an order has to fit.
pub fn only_ask_for_what_fits(before: State, after: State, now: Supply) -> Bool {
  all_requests(before, after, (number, _, portion) => now.of_lot(portion.lot_id).fits(number))
}

// Fitting isn't enough, since an order fits at the cost of those behind it.
pub fn only_take_unheld_seed(before: State, after: State, was: Supply) -> Bool {
  all_requests(before, after, (number, _, portion) => is_free_for(before, was, number, portion))
}

fn is_free_for(db: State, supply: Supply, number: Int, portion: Portion) -> Bool {
  claim if supply.is_of(db) and supply.has_room(db, portion.lot_id, number, portion.plots) {
    result
  }

  lot = db.lots.get(portion.lot_id) else return false
  grams = packets.grams_needed(portion.plots, lot.quality()) else return false
  queue = supply.of_lot(portion.lot_id)
  match queue.place_of(number) {
    some(own) if own.fits and queue.is_short() => grams <= own.held()
    some(own) => grams <= own.held() + queue.left
    none => grams <= queue.left and not queue.is_short() and not lot.details.is_closed
  }
}

// This is the harm that the rule above is for. An order that shrinks is let off, since the seed
// that it gives up may go to a short order, ahead of one that had been fitting. So may the seed in
// a lot that it leaves, which isn't looked at.
pub fn leave_nobody_short(before: State, after: State, was: Supply, now: Supply) -> Bool {
  all_requests(before, after, (number, _, portion) => {
    (old_queue, new_queue) = (was.of_lot(portion.lot_id), now.of_lot(portion.lot_id))
    has_shrunk =
      (new_queue.place_of(number)?.held() else 0) < (old_queue.place_of(number)?.held() else 0)
    has_shrunk or new_queue.places.all(place => place.fits or not old_queue.fits(place.need.order))
  })
}

// This is about turns. One that returns to the lot of its tick is still served with the ticked
// ones.
pub fn join_at_the_back(before: State, after: State) -> Bool {
  last = last_turns(after)
  all_requests(before, after, (number, earlier, portion) => {
    earlier?.lot_id == portion.lot_id or last.get(portion.lot_id)?.number == number
  })
}

data Turn { turn: Text, number: Int }

// The open order that came last to each lot. Of two with the same turn, that's the higher number.
fn last_turns(db: State) -> Map<Text, Turn> {
  var last = Map<Text, Turn>()
  for row in db.orders.all_with_key(it => it.is_open, true) {
    for _, portion in row.value().portions {
      if last.get(portion.lot_id) is some(known) and known.turn > portion.turn { continue }
      last[portion.lot_id] = Turn { turn: portion.turn, number: row.key() }
    }
  }

  last
}

pub fn keep_their_turns(before: State, after: State) -> Bool {
  after.orders.all_changes(before.orders, (_, saved, changed) => {
    (some(earlier), some(order)) = (saved, changed) else return true
    order.portions.all((id, portion) => {
      kept = earlier.portions.get(id) else return true
      kept.lot_id != portion.lot_id or kept.turn == portion.turn
    })
  })
}
