// Which orders can be sown in blocks, and how the plots are numbered. The order form uses this to
// warn of what the server would refuse.
import ./packets { Plots }

// With one more, a plot's number would run into the next block's thousand.
pub const max_block_size = 999

pub type BlockCount = Int where 1 <= it <= 20, "Enter from 1 to 20 blocks."

// The block and the position in it are both counted from 0.
pub fn plot_number(block: Int, position: Int) -> Int { (block + 1) * 1_000 + position + 1 }

// The block that a plot is in, counted from 1.
pub fn block_number(plot: Int) -> Int { plot / 1_000 }

// The packet for the plot with the number `plot`, whose kind is `row` of an order's `line`.
pub data Packet { key plot: Int, line: Size, row: Size }

// `numbers` has the plot numbers for each row of each line.
pub fn packets_by_variety(numbers: [List<List<Int>>]) -> List<Packet> {
  var packets = List<Packet>()
  for line, rows in numbers {
    for row, listed in rows {
      for plot in listed { packets.push(Packet { plot, line, row }) }
    }
  }

  packets
}

pub fn packets_by_plot(numbers: [List<List<Int>>]) -> List<Packet> {
  packets_by_variety(numbers).sorted_by(packet => packet.plot)
}

// A variety's plots, with the name to call it by.
pub data NamedPlots { name: Text, plots: List<Plots> }

// Returns why these can't be laid out in that many blocks, or none if they can.
pub fn misfit(varieties: [NamedPlots], block_count: BlockCount) -> Text? {
  spec do_divide = every variety in varieties {
    every plots in variety.plots { plots.count % block_count == 0 }
  }

  spec total = varieties.sum(variety => variety.plots.sum(plots => plots.count))
  claim (result is none) == (do_divide and total <= 999 * block_count)

  for variety in varieties {
    uneven = variety.plots.first_where(plots => plots.count % block_count != 0) else continue
    count = uneven.count.with_noun("plot", "plots")
    return "{count} of {variety.name} can't be shared equally among {block_count} blocks."
  }

  size = varieties.sum(variety => variety.plots.sum(plots => plots.count)).ceil_div(block_count)
  if size <= max_block_size { return none }
  "That makes {size.with_commas()} plots in a block, which holds up to {max_block_size}."
}
