// A server that refused everything would keep every rule, so this proves that it accepts what it
// should. Nothing calls this code. The claims say nothing of a panic, or of a change that's stopped
// by one of the rules that are only guarded.
import calls { Seen }
import server/backend { Staff, Tx, User }
import ./orders
import ./packing
import ./state { State }
import ./supply { Supply }

// If an open order fits and has no outdated tick, a technician can pack it from its screen.
pub fn fitting_order_is_packed(staff: Staff, edit db: State, edit tx: Tx, number: Int) -> Bool
    fails nothing {
  claim if (old db).is_valid() { result }

  order = db.orders.get(number) else return true
  supply = Supply(db)
  has_current_ticks = order.portions.all(
    (_, portion) => portion.weighed is none
      or portion.weighed == portion.batch(db.lot(portion.lot_id))
  )
  if not (order.is_open() and supply.can_fill(number, order) and has_current_ticks) { return true }
  if staff.role < 1 or not db.trials.has(number) { return true }
  prove if db.is_valid() { packing.has_live_seed(db, order) }

  screen = orders.one(User.of_staff(staff), db, number) catch _ { return false }
  prove screen.may_pack
  prove screen.summary.stage is :ready
  if not screen.may_pack or screen.summary.stage is not :ready { return false }
  packing.pack(staff, edit db, edit tx, Seen.of(screen.weights)) catch _ { return false }
  db.orders.get(number)?.status is some(:packed(_))
}
