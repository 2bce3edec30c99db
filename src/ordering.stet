// Placing an order.
import calls
import time
import server/backend { Tx, User }
import server/private_rows { Private }
import ../share/choice
import ../share/choice { Offer }
import ./access
import ./dates
import ./order { Order, PlotList, Portion, Trial }
import ./seed { Name, Remark }
import ./state { State }
import ./supply { Supply }

pub data Item { key variety_id: Text, plots: PlotList }

pub type ItemList = List<Item> where 1 <= it.size <= 200, "Order from 1 to 200 varieties."

// An order as its researcher writes it. The lots and the weights are the server's to work out.
pub data Request { trial_name: Name, sow_on: time.Date, note: Remark = "", items: ItemList }

fn Request.trial(self) -> Trial { Trial { name: @trial_name, sow_on: @sow_on, note: @note } }

// A variety, with the lots that an order could take it from.
pub data Listing { variety_id: Text, name: Text, species: Text, offers: List<Offer> }

export query catalog(_user: User, db: State) -> List<Listing> {
  catalog_for(db, db.next_order_number())
}

fn catalog_for(db: State, number: Int) -> List<Listing> {
  supply = Supply(db)
  db.varieties.all_by(it => it.name).map(row => Listing {
    variety_id: row.key(),
    name: row.value().name,
    species: row.value().species,
    offers: supply.offers(db, row.key(), number),
  })
}

// Returns the order's number.
export mutation place(user: User, edit db: State, edit tx: Tx, request: Request) -> Int {
  check_sowing_date(request.sow_on, tx.now)
  number = db.next_order_number()
  portions = portions_for(db, number, request.items, tx.new_id())

  db.orders.insert(number, Order { owner_id: user.id, placed_at: tx.now, portions })
  db.trials.insert(number, Private(user.id, request.trial()))
  number
}

fn check_sowing_date(sow_on: time.Date, now: Moment) {
  if dates.is_past(sow_on, now) {
    fail calls.invalid("That date has already passed.", field: "sow_on")
  }
}

// Chooses a lot for each item, and fails if any of them has none.
fn portions_for(db: State, number: Int, items: [Item], turn: Str) -> Map<Text, Portion> {
  supply = Supply(db)
  var portions = Map<Text, Portion>()
  for item in items {
    name = access.variety(db, item.variety_id).name
    if portions.has(item.variety_id) {
      fail calls.invalid("{name} is listed twice. Put all of its plots together.")
    }

    chosen = choice.choose(supply.offers(db, item.variety_id, number), item.plots)
      else fail calls.invalid("No single lot of {name} has enough free seed for those plots.")
    portions[item.variety_id] = Portion { plots: item.plots, lot_id: chosen.lot_id, turn }
  }

  portions
}
