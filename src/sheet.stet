// An order's packets, variety by variety, as its screen shows them.
import ../share/packets
import ../share/packets { Packets, Plots, Quality }
import ./order { Batch, Order, Portion }
import ./plan { Numbers, Plan }
import ./shortage
import ./shortage { Shortage }
import ./state { State }
import ./supply { Supply }

// Whether a technician has ticked off a variety of an open order. An outdated tick may be at
// today's weights, if those have changed back.
pub type Tick = unweighed | weighed | outdated(lot_code: Text, weighed: Batch)

// One variety of an order. `packets` and `numbers` go with `plots`, item for item. `packets` is
// none if the lot's seed is dead, and both it and `quality` are none for a canceled order.
pub data Line {
  key variety_id: Text,
  variety: Text,
  lot_id: Text,
  lot_code: Text,
  shelf: Text,
  quality: Quality?,
  plots: List<Plots>,
  packets: List<Packets>?,
  shortage: Shortage? = none,
  tick: Tick = :unweighed,
  numbers: Numbers = [],
}

pub fn Line.batch(self) -> Batch? { Batch { lot_id: @lot_id, packets: try @packets } }

// A packed order has the weights that were saved, and an open one has today's.
pub fn lines_of(db: State, supply: Supply, number: Int, order: Order) -> List<Line> {
  claim result.size == order.portions.size
  claim every i, portion in order.portions.values() {
    line = result[i]
    db.lots.row(portion.lot_id) is some(lot)
      and line.lot_id == portion.lot_id
      and match order.status {
        :open => identical(line.batch(), portion.batch(lot))
        :packed(packing) => line.packets == packing.batches.get(line.variety_id)?.batch.packets
        :canceled(_, _) => line.packets is none
      }
  }

  claim if order.status is :open {
    (every line in result { line.shortage is none }) == supply.serves_all(number, order)
  }

  order.portions.map((variety_id, portion) => {
    line = line_for(db, variety_id, portion)
    match order.status {
      :open => Line {
        ..line,
        shortage: shortage.find(db, supply, number, variety_id, portion),
        tick: tick_of(db, portion),
      }
      :packed(packing) => {
        packed = packing.batches.get(variety_id) else panic("an order is packed whole")
        Line { ..line, quality: packed.quality, packets: packed.batch.packets }
      }
      :canceled(_, _) => Line { ..line, quality: none, packets: none }
    }
  })
}

// Only an order's own screens need these, so `lines_of` leaves them out.
pub fn with_numbers(lines: [Line], plan: Plan) -> List<Line> {
  lines.map(line => Line { ..line, numbers: plan.numbers_of(line.variety_id, line.plots.size) })
}

fn tick_of(db: State, portion: Portion) -> Tick {
  weighed = portion.weighed else return :unweighed
  if portion.has_good_tick(db.lot(portion.lot_id)) { return :weighed }
  :outdated(db.lot(weighed.lot_id).details.code, weighed)
}

fn line_for(db: State, variety_id: Str, portion: Portion) -> Line {
  lot = db.lot(portion.lot_id)
  Line {
    variety_id,
    variety: db.variety(variety_id).name,
    lot_id: portion.lot_id,
    lot_code: lot.details.code,
    shelf: lot.details.shelf,
    quality: lot.quality(),
    plots: portion.plots,
    packets: packets.packets_for(portion.plots, lot.quality()),
  }
}

pub fn packet_count(lines: [Line]) -> Int {
  lines.sum(line => line.plots.sum(plots => plots.count))
}

// This is none if any line has no weights.
pub fn total_grams(lines: [Line]) -> Int? {
  var total = 0
  for line in lines { total += packets.total_grams(try line.packets) }
  total
}
