// What's saved about an order.
import time
import server/store
import ../share/packets
import ../share/packets { Packets, Plots, Quality }
import ./seed { Lot, Name, Remark }

// What the seed is for. Breeding work is confidential, so this is kept in a private row.
pub data Trial { name: Name, sow_on: time.Date, note: Remark = "" }

pub type PlotList = List<Plots>
  where 1 <= it.size <= 20, "Give each variety from 1 to 20 kinds of plot."

// All that an order wants of one variety, and the one lot that it comes from. `turn` is its place
// in that lot's queue, and sorts after those of the orders that came earlier. Its weights aren't
// saved, since an open order always gets those from the lot's latest test. `weighed` is what a
// technician had on the scale when they ticked it off, and `has_changed_since_tick` says that its
// lot or packets have changed since then, even if they've changed back.
pub data Portion {
  plots: PlotList,
  lot_id: Text,
  turn: Text,
  weighed: Batch? = none,
  has_changed_since_tick: Bool = false,
}

// The packets of one variety.
pub data Batch { lot_id: Text, packets: List<Packets> }

pub fn Batch.total(self) -> Int {
  claim result == @exact_total()

  packets.total_grams(@packets)
}

// The same for claims, where it can't overflow.
pub spec fn Batch.exact_total(self) -> Int { @packets.sum(it => it.grams * it.plots.count) }

// What a portion weighs today, given its lot. It's none if the seed is dead.
pub fn Portion.batch(self, lot: Lot) -> Batch? {
  // Packing and the rule that checks it both call this, so only these claims would see a slip here.
  spec latest = Quality {
    seeds_per_gram: lot.details.seeds_per_gram,
    germination: lot.latest_test.germination,
  }

  claim (result is none) == (latest.germination.units == 0)
  claim if result is some(batch) {
    batch.lot_id == @lot_id and batch.packets.size == @plots.size and every i, plots in @plots {
      batch.packets[i].plots == plots
        and packets.packet_grams(plots, latest) == batch.packets[i].grams
    }
  }

  claim result?.exact_total() == packets.weight_of(@plots, latest)

  Batch { lot_id: @lot_id, packets: try packets.packets_for(@plots, lot.quality()) }
}

// Whether it's ticked off, and that tick isn't outdated. One that was outdated under an earlier
// release isn't marked until its packets next change, so this compares the weights too.
pub fn Portion.has_good_tick(self, lot: Lot) -> Bool {
  @weighed is not none and not @has_changed_since_tick and @weighed == @batch(lot)
}

// For a portion that's being given another lot or other plots.
pub fn Portion.with_tick_outdated(take self) -> Portion {
  Portion { ..self, has_changed_since_tick: @weighed is not none }
}

// Makes or renews its tick, or clears it if `weighed` is none.
pub fn Portion.with_tick(self, weighed: Batch?) -> Portion {
  Portion { ..self, weighed, has_changed_since_tick: false }
}

// Whether its packets hold seed of the lot that it's on, even if their weights are outdated.
pub fn Portion.is_ticked_from_its_lot(self) -> Bool { @weighed?.lot_id == @lot_id }

// Who did something, by their id, and when.
pub data Stamp { by: Text, at: Moment }

pub data PackedBatch { batch: Batch, quality: Quality }

// What was in the packets when they left, by variety. No later test can reach this.
pub data Packing { stamp: Stamp, batches: Map<Text, PackedBatch> }

pub type Status = open | packed(Packing) | canceled(stamp: Stamp, reason: Remark)

// The portions are keyed by their variety's id, so a variety can't be split between two lots.
pub data Order {
  owner_id: Text,
  placed_at: Moment,
  portions: Map<Text, Portion>,
  status: Status = :open,
}

pub fn Order.is_open(self) -> Bool { @status is :open }

// The plots that each variety is wanted for.
pub fn Order.requested(self) -> List<(Text, PlotList)> {
  @portions.map((variety_id, portion) => (variety_id, portion.plots))
}

pub fn Order.packing(self) -> Packing? {
  if @status is :packed(packing) { packing } else { none }
}

pub data OrderIndexes { owner: store.Index<Text>, is_open: store.Index<Bool> }

pub OrderIndexes is store.Indexes<Int, Order> {
  fn add_keys(edit self, _number: Int, order: Order) {
    @owner.add(order.owner_id)
    if order.is_open() { @is_open.add(true) }
  }
}
