// What's saved about an order's field plan, and how its plots are laid out.
import random { Rng }
import ../share/blocks { BlockCount, block_number, max_block_size, plot_number }
import ../share/packets { Meters, Plots, SeedRate }
import ./order { Portion }
import ./plan_rules

// A kind of plot, which is a row of its variety's `plots`.
pub data Kind { variety_id: Text, row: Int }

// What's sown in each plot, or none for a gap. A plot's number is its place here, so no two packets
// can share one.
pub type Block = List<Kind?> where it.size <= max_block_size

// A plan that's been removed has no blocks, and keeps its draw so that the number isn't used again.
// `revision` is how often its map has changed since that draw.
pub data Plan { draw: Int = 0, blocks: List<Block> = [], revision: Int = 0 } where blocks.size <= 20

// A variety's plot numbers, in order, for each of its kinds of plot. It's empty without a plan.
pub type Numbers = List<List<Int>>

// These two are none if there's no plan.
pub fn Plan.block_count(self) -> BlockCount? { BlockCount.of(@blocks.size) }

pub fn Plan.shown_draw(self) -> Int? {
  if @blocks.is_empty() { none } else { @draw }
}

pub fn Plan.at(self, block: Int, position: Int) -> Kind? {
  plots = try @blocks.get(block)
  try plots.get(position)
}

// Whether these are the numbers of different plots of this kind, in order, and all under `limit`.
spec fn Plan.are_plots_of(self, kind: Kind, numbers: [Int], limit: Int) -> Bool {
  numbers.strictly_sorted((a, b) => a < b) and every number in numbers {
    number < limit and @at(number / 1_000 - 1, number % 1_000 - 1) == kind
  }
}

// Each row has as many numbers as the plan has plots of its kind, so none is left out.
pub fn Plan.numbers_of(self, variety_id: Str, row_count: Size) -> Numbers {
  claim result.size == if @blocks.is_empty() { 0 } else { row_count }
  claim every row, listed in result {
    kind = Kind { variety_id, row }
    listed.size == @blocks.sum(it => it.count_of(some(kind)))
      and @are_plots_of(kind, listed, plot_number(@blocks.size, 0))
  }

  if @blocks.is_empty() { return [] }
  var numbers = List.filled(row_count, List<Int>())
  for index, block in @blocks {
    invariant numbers.size == row_count and every row, listed in numbers {
      kind = Kind { variety_id, row }
      listed.size == @blocks[..index].sum(it => it.count_of(some(kind)))
        and @are_plots_of(kind, listed, plot_number(index, 0))
    }

    for position, plot in block {
      invariant numbers.size == row_count and every row, listed in numbers {
        kind = Kind { variety_id, row }
        listed.size
            == @blocks[..index].sum(it => it.count_of(some(kind)))
              + block[..position].count_of(some(kind))
          and @are_plots_of(kind, listed, plot_number(index, position))
      }

      kind = plot else continue
      if kind.variety_id == variety_id { numbers[kind.row].push(plot_number(index, position)) }
    }
  }

  numbers
}

// ## What the map shows

// What a plot's packet is for. Two rows of a variety may ask for the same.
pub data Sowing { variety_id: Text, length: Meters, width: Meters, rate: SeedRate }

pub fn sowing_of(plot: Kind?, portions: Map<Text, Portion>) -> Sowing? {
  kind = try plot
  plots = try portions.get(kind.variety_id)?.plots.get(kind.row)
  Sowing { variety_id: kind.variety_id, length: plots.length, width: plots.width, rate: plots.rate }
}

// Whether each plot has the same packet in both plans, which are for `earlier` and `portions`.
pub fn is_same_map(
  was: Plan,
  earlier: Map<Text, Portion>,
  now: Plan,
  portions: Map<Text, Portion>,
) -> Bool {
  // The code and its rules both call this, so only this claim would see a slip here.
  claim result == plan_rules.have_same_packets(was, earlier, now, portions)

  for block in 0..max(was.blocks.size, now.blocks.size) {
    invariant every done in 0..block {
      every position: Int {
        plan_rules.packet_in(was.at(done, position), earlier)
          == plan_rules.packet_in(now.at(done, position), portions)
      }
    }

    size = max(was.blocks.get(block)?.size else 0, now.blocks.get(block)?.size else 0)
    for position in 0..size {
      (a, b) = (was.at(block, position), now.at(block, position))
      if sowing_of(a, earlier) != sowing_of(b, portions) { return false }
    }
  }

  true
}

// ## Swapping

// The block that a number is in, and its position there, both counted from 0.
fn place_of(number: Int) -> (Int, Int) { (block_number(number) - 1, number % 1_000 - 1) }

// An empty plot counts too.
pub fn Plan.has_plot(self, number: Int) -> Bool {
  (block, position) = place_of(number)
  @blocks.get(block) is some(plots) and 0 <= position < plots.size
}

pub fn Plan.plot(self, number: Int) -> Kind? {
  (block, position) = place_of(number)
  @at(block, position)
}

pub fn Plan.swapped(self, first: Int, second: Int) -> Plan {
  require @has_plot(first) and @has_plot(second) and block_number(first) == block_number(second)

  ((block, a), (_, b)) = (place_of(first), place_of(second))
  var blocks = copy @blocks
  blocks[block].swap(a, b)
  Plan { ..self, blocks, revision: @revision + 1 }
}

// ## Laying out

// A draw is just what a late entry is, for an empty field that every variety is new to.
pub fn Plan.redrawn(
  self,
  portions: Map<Text, Portion>,
  block_count: BlockCount,
  edit rng: Rng,
) -> Plan {
  claim result.draw == @draw + 1 and result.revision == 0 and result.blocks.size == block_count
  claim if plan_rules.do_divide(portions, block_count) { plan_rules.is_plan_for(result, portions) }

  empty = Plan { draw: @draw + 1, revision: 0, blocks: List<Block>.filled(block_count, []) }
  empty.refitted(Map(), portions, edit rng)
}

// The plan once its order has changed from `earlier` to `portions`, which have to fit its blocks.
pub fn Plan.refitted(
  self,
  earlier: Map<Text, Portion>,
  portions: Map<Text, Portion>,
  edit rng: Rng,
) -> Plan {
  claim result.draw == @draw and result.revision == @revision and result.blocks.size == @blocks.size
  claim if plan_rules.is_plan_for(self, earlier) and plan_rules.do_divide(portions, @blocks.size) {
    plan_rules.is_plan_for(result, portions)
  }

  claim every variety_id: Text {
    if keeps_counts(earlier, portions, variety_id) {
      plan_rules.are_same_plots(self, result, variety_id)
    }
  }

  block_count = @block_count() else return self
  var blocks = List<Block>()
  for done, block in @blocks {
    invariant blocks.size == done
    invariant every i in 0..done {
      is_refit(@blocks[i], blocks[i], earlier, portions, block_count)
    }

    blocks.push(refit_block(block, earlier, portions, block_count, edit rng))
  }

  Plan { ..self, blocks }
}

spec fn is_refit(
  was: [Kind?],
  now: [Kind?],
  earlier: Map<Text, Portion>,
  portions: Map<Text, Portion>,
  block_count: Int,
) -> Bool {
  has_share = if plan_rules.is_share_of(was, earlier, block_count)
      and plan_rules.do_divide(portions, block_count) {
    plan_rules.is_share_of(now, portions, block_count)
  }

  has_share and now.size >= was.size and every position, plot in now {
    before = if position < was.size { was[position] } else { none }
    plot == before or not (is_kept(plot, earlier, portions) or is_kept(before, earlier, portions))
  }
}

fn refit_block(
  block: Block,
  earlier: Map<Text, Portion>,
  portions: Map<Text, Portion>,
  block_count: BlockCount,
  edit rng: Rng,
) -> Block {
  claim is_refit(block, result, earlier, portions, block_count)

  var newcomers = newcomers_to_each(earlier, portions, block_count)
  rng.shuffle(edit newcomers)
  Block.of(fill(vacate(block, earlier, portions), newcomers))
    else panic("the order fits its blocks")
}

fn is_kept(plot: Kind?, earlier: Map<Text, Portion>, portions: Map<Text, Portion>) -> Bool {
  plot is some(kind) and keeps_counts(earlier, portions, kind.variety_id)
}

// Whether a variety is in both, with the same list of counts.
pub fn keeps_counts(
  earlier: Map<Text, Portion>,
  portions: Map<Text, Portion>,
  variety_id: Str,
) -> Bool {
  // The code and its rules both call this, so only this claim would see a slip here.
  claim result
    == (earlier.get(variety_id) is some(a)
      and portions.get(variety_id) is some(b)
      and a.plots.size == b.plots.size
      and every row, plots in a.plots { plots.count == b.plots[row].count })

  was = earlier.get(variety_id) else return false
  now = portions.get(variety_id) else return false
  was.plots.map(plots => plots.count) == now.plots.map(plots => plots.count)
}

// One block's share of the plots that need a number.
fn newcomers_to_each(
  earlier: Map<Text, Portion>,
  portions: Map<Text, Portion>,
  block_count: BlockCount,
) -> List<Kind> {
  claim every kind: Kind {
    result.count_of(kind) == new_share(kind, earlier, portions, block_count)
  }

  var newcomers = List<Kind>()
  for variety_id, portion in portions {
    invariant every kind: Kind {
      newcomers.count_of(kind)
        == if _rest.has(kind.variety_id) {
          0
        } else {
          new_share(kind, earlier, portions, block_count)
        }
    }

    if keeps_counts(earlier, portions, variety_id) { continue }
    newcomers.append(share_of(variety_id, portion.plots, block_count))
  }

  newcomers
}

spec fn new_share(
  kind: Kind,
  earlier: Map<Text, Portion>,
  portions: Map<Text, Portion>,
  block_count: BlockCount,
) -> Int {
  if is_kept(kind, earlier, portions) {
    0
  } else {
    plan_rules.packets_of(portions, kind) / block_count
  }
}

fn share_of(variety_id: Str, all_plots: [Plots], block_count: BlockCount) -> List<Kind> {
  claim every kind: Kind {
    is_listed = kind.variety_id == variety_id and 0 <= kind.row < all_plots.size
    result.count_of(kind) == if is_listed { all_plots[kind.row].count / block_count } else { 0 }
  }

  var share = List<Kind>()
  for row, plots in all_plots {
    invariant every kind: Kind {
      is_done = kind.variety_id == variety_id and 0 <= kind.row < row
      share.count_of(kind) == if is_done { all_plots[kind.row].count / block_count } else { 0 }
    }

    share.append(List.filled(plots.count / block_count, Kind { variety_id, row }))
  }

  share
}

// Leaves a gap wherever a variety gives up its numbers.
fn vacate(
  block: [Kind?],
  earlier: Map<Text, Portion>,
  portions: Map<Text, Portion>,
) -> List<Kind?> {
  claim every kind: Kind {
    result.count_of(some(kind))
      == if is_kept(kind, earlier, portions) { block.count_of(some(kind)) } else { 0 }
  }

  block.map(plot => if is_kept(plot, earlier, portions) { plot } else { none })
}

// The newcomers take the first gaps, and any that are left go at the end.
fn fill(block: [Kind?], newcomers: [Kind]) -> List<Kind?> {
  claim every kind: Kind {
    result.count_of(some(kind)) == block.count_of(some(kind)) + newcomers.count_of(kind)
  }

  claim result.size >= block.size and every i, plot in result {
    if i < block.size and block[i] is not none {
      plot == block[i]
    } else {
      plot is none or any kind in newcomers { plot == kind }
    }
  }

  var filled = List<Kind?>(), placed = 0
  for plot in block {
    if plot is none and placed < newcomers.size {
      filled.push(newcomers[placed])
      placed += 1
    } else {
      filled.push(plot)
    }
  }

  for kind in newcomers[placed..] { filled.push(kind) }
  filled
}
