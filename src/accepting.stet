// A server that refused everything would keep every rule, so this proves that it accepts what it
// should. Nothing calls this code. The claims say nothing of a panic, or of a change that's stopped
// by one of the rules that are only guarded.
import calls { Seen }
import server/backend { Staff, Tx, User }
import ../share/packets
import ./dates
import ./ordering
import ./ordering { Item, Request }
import ./orders
import ./packing
import ./state { State }
import ./supply { Supply }
import ./ticks

// An order is placed if its sowing date hasn't passed, and it lists each variety once, and each has
// a lot with enough free seed, as the list of lots shows that.
pub fn valid_order_is_placed(
  user: User,
  edit db: State,
  edit tx: Tx,
  request: Request,
) -> ProofOnly<Bool> fails nothing {
  claim result

  supply = Supply(db)
  spec is_valid = db.is_valid()
    and not dates.is_past(request.sow_on, tx.now)
    and ordering.are_listed_once(request.items)
    and every item in request.items {
      any lot_id: Text { has_free_seed(db, supply, lot_id, item) }
    }

  prove every item in request.items {
    every lot_id: Text {
      if db.is_valid() and has_free_seed(db, supply, lot_id, item) {
        supply.has_room(db, lot_id, db.next_order_number(), item.plots)
      }
    }
  }

  _ = ordering.place(user, edit db, edit tx, request) catch _ { return proof_only(not is_valid) }
  proof_only(true)
}

spec fn has_free_seed(db: State, supply: Supply, lot_id: Str, item: Item) -> Bool {
  db.lots.row(lot_id) is some(lot)
    and lot.variety_id == item.variety_id
    and packets.weight_of(item.plots, lot.quality()) is some(grams)
    and grams <= supply.free_in(lot_id, lot)
}

// If an open order fits and is all ticked off at today's weights, a technician can pack it from its
// screen.
pub fn fitting_order_is_packed(
  staff: Staff,
  edit db: State,
  edit tx: Tx,
  number: Int,
) -> ProofOnly<Bool> fails nothing {
  claim result

  order = db.orders.get(number) else return proof_only(true)
  supply = Supply(db)
  spec is_ready = db.is_valid()
    and staff.role >= 1
    and order.status is :open
    and supply.serves_all(number, order)
    and ticks.is_ticked_off(db, order)
  prove if is_ready { packing.has_live_seed(db, order) }

  screen = orders.one(User.of_staff(staff), db, number) catch _ { return proof_only(not is_ready) }
  spec is_offered = screen.may_pack and screen.summary.stage is :ready
  prove if is_ready { is_offered }

  packing.pack(staff, edit db, edit tx, Seen.of(screen.weights)) catch _ {
    return proof_only(not is_ready)
  }

  proof_only(not is_ready or (is_offered and db.orders.row(number)?.status is some(:packed(_))))
}
