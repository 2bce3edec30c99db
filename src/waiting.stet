// What a lot's line has to be, in terms of the saved rows alone. None of this runs. supply.stet
// works the lines out, and is proved against it, so don't have either one call the other's helpers.
import ../share/packets
import ../share/packets { Quality }
import ./order { Portion }
import ./queue { Queue }
import ./state { State }

// What an order is waiting for from this lot. It's none unless the order is open and on the lot.
pub spec fn portion_on(db: State, lot_id: Str, number: Int) -> Portion? {
  (some(lot), some(order)) = (db.lots.row(lot_id), db.orders.row(number)) else return none
  portion = try order.portions.get(lot.variety_id)
  if order.status is :open and portion.lot_id == lot_id { portion } else { none }
}

// No two orders are given the same turn, but if they were, the lower number would be ahead.
pub spec fn is_ahead(db: State, lot_id: Str, first: Int, second: Int) -> Bool {
  portion_on(db, lot_id, first) is some(a)
    and portion_on(db, lot_id, second) is some(b)
    and (a.turn < b.turn or (a.turn == b.turn and first < second))
}

// Each place is for an order that's waiting, and needs what its packets weigh at this quality.
pub spec fn has_right_needs(db: State, lot_id: Str, quality: Quality, line: Queue) -> Bool {
  every place in line.places {
    portion_on(db, lot_id, place.need.order) is some(portion)
      and place.need.grams == packets.weight_of(portion.plots, quality)
  }
}

pub spec fn has_everyone(db: State, lot_id: Str, line: Queue) -> Bool {
  every number: Int {
    if portion_on(db, lot_id, number) is not none {
      any place in line.places { place.need.order == number }
    }
  }
}

// An order isn't ahead of itself, so this also says that none comes twice.
pub spec fn is_in_turn(db: State, lot_id: Str, line: Queue) -> Bool {
  every j in 0..line.places.size {
    every i in 0..j {
      is_ahead(db, lot_id, line.places[i].need.order, line.places[j].need.order)
    }
  }
}

// Whether this is the lot's line, supposing that its seed is of this quality.
pub spec fn is_line_at(db: State, lot_id: Str, quality: Quality, line: Queue) -> Bool {
  opaque

  db.lots.row(lot_id) is some(lot)
    and has_right_needs(db, lot_id, quality, line)
    and has_everyone(db, lot_id, line)
    and is_in_turn(db, lot_id, line)
    and line.shares_out(lot.grams)
}

// Whether this is the lot's line at its latest test.
pub spec fn is_line(db: State, lot_id: Str, line: Queue) -> Bool {
  db.lots.row(lot_id) is some(lot) and is_line_at(db, lot_id, lot.quality(), line)
}
