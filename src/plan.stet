// What's saved about an order's field plan, and how its plots are laid out.
import random { Rng }
import ../share/blocks { BlockCount, max_block_size, plot_number }
import ./order { Portion }

// A kind of plot, which is a row of its variety's `plots`.
pub data Kind { variety_id: Text, row: Int }

// What's sown in each plot, or none for a gap. A plot's number is its place here, so no two packets
// can share one.
pub type Block = List<Kind?> where it.size <= max_block_size

// A plan that's been removed has no blocks, and keeps its draw so that the number isn't used again.
pub data Plan { draw: Int = 0, blocks: List<Block> = [] } where blocks.size <= 20

// A variety's plot numbers, in order, for each of its kinds of plot. It's empty without a plan.
pub type Numbers = List<List<Int>>

// These two are none if there's no plan.
pub fn Plan.block_count(self) -> BlockCount? { BlockCount.of(@blocks.size) }

pub fn Plan.shown_draw(self) -> Int? {
  if @blocks.is_empty() { none } else { @draw }
}

pub fn Plan.at(self, block: Int, position: Int) -> Kind? {
  plots = try @blocks.get(block)
  try plots.get(position)
}

pub fn Plan.numbers_of(self, variety_id: Str, row_count: Size) -> Numbers {
  if @blocks.is_empty() { return [] }
  var numbers = List.filled(row_count, List<Int>())
  for index, block in @blocks {
    for position, plot in block {
      kind = plot else continue
      if kind.variety_id == variety_id { numbers[kind.row].push(plot_number(index, position)) }
    }
  }

  numbers
}

// ## Laying out

// A draw is just what a late entry is, for an empty field that every variety is new to.
pub fn Plan.redrawn(
  self,
  portions: Map<Text, Portion>,
  block_count: BlockCount,
  edit rng: Rng,
) -> Plan {
  empty = Plan { draw: @draw + 1, blocks: List<Block>.filled(block_count, []) }
  empty.refitted(Map(), portions, edit rng)
}

// The plan once its order has changed from `earlier` to `portions`, which have to fit its blocks.
pub fn Plan.refitted(
  self,
  earlier: Map<Text, Portion>,
  portions: Map<Text, Portion>,
  edit rng: Rng,
) -> Plan {
  block_count = @block_count() else return self
  newcomers = newcomers_to_each(earlier, portions, block_count)
  var blocks = List<Block>()
  for block in @blocks {
    var shuffled = copy newcomers
    rng.shuffle(edit shuffled)
    filled = fill(vacate(block, earlier, portions), shuffled)
    blocks.push(Block.of(filled) else panic("the order fits its blocks"))
  }

  Plan { ..self, blocks }
}

// Whether a variety is in both, with the same list of counts.
pub fn keeps_counts(
  earlier: Map<Text, Portion>,
  portions: Map<Text, Portion>,
  variety_id: Str,
) -> Bool {
  was = earlier.get(variety_id) else return false
  now = portions.get(variety_id) else return false
  was.plots.map(plots => plots.count) == now.plots.map(plots => plots.count)
}

// One block's share of the plots that need a number.
fn newcomers_to_each(
  earlier: Map<Text, Portion>,
  portions: Map<Text, Portion>,
  block_count: BlockCount,
) -> List<Kind> {
  var newcomers = List<Kind>()
  for variety_id, portion in portions {
    if keeps_counts(earlier, portions, variety_id) { continue }
    for row, plots in portion.plots {
      newcomers.append(List.filled(plots.count / block_count, Kind { variety_id, row }))
    }
  }

  newcomers
}

// Leaves a gap wherever a variety gives up its numbers.
fn vacate(
  block: [Kind?],
  earlier: Map<Text, Portion>,
  portions: Map<Text, Portion>,
) -> List<Kind?> {
  block.map(plot => {
    if plot is some(kind) and keeps_counts(earlier, portions, kind.variety_id) {
      plot
    } else {
      none
    }
  })
}

// The newcomers take the first gaps, and any that are left go at the end.
fn fill(block: [Kind?], newcomers: [Kind]) -> List<Kind?> {
  var filled = List<Kind?>(), placed = 0
  for plot in block {
    if plot is none and placed < newcomers.size {
      filled.push(newcomers[placed])
      placed += 1
    } else {
      filled.push(plot)
    }
  }

  for kind in newcomers[placed..] { filled.push(kind) }
  filled
}
