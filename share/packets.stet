// How much a packet has to weigh. The server and the order form both use this, and it's all in
// whole numbers, so they can't disagree by a gram.

// The upper limits are far beyond any turf trial, and keep the arithmetic from overflowing.
pub type Hundredths = Decimal(2)
pub type Meters = Hundredths where 0.01 <= it <= 100, "Enter from 0.01 to 100 meters."
pub type PlotCount = Int where 1 <= it <= 1_000, "Enter from 1 to 1,000 plots."
pub type SeedRate = Int where 1 <= it <= 1_000_000, "Enter from 1 to 1,000,000 live seeds."
pub type SeedsPerGram = Int where 1 <= it <= 100_000, "Enter from 1 to 100,000 seeds."
pub type Tenths = Decimal(1)
pub type Percent = Tenths where 0 <= it <= 100, "Enter a percentage from 0 to 100."

// Some plots of one size, each of which gets a packet. `rate` is the live seeds wanted per m².
pub data Plots { length: Meters, width: Meters, count: PlotCount, rate: SeedRate }

// What a lot's seed is like.
pub data Quality { seeds_per_gram: SeedsPerGram, germination: Percent }

// The packets for some plots, which each weigh `grams`.
pub data Packets { plots: Plots, grams: Int }

pub fn Packets.total(self) -> Int { @grams * @plots.count }

pub fn total_grams(all_packets: [Packets]) -> Int { all_packets.sum(packets => packets.total()) }

pub fn Plots.square_cm(self) -> Int { @length.units * @width.units }

// Whether a packet of this weight has all the live seeds that one of these plots needs. Both sides
// count ten-millionths of a seed: 1,000 tenths of a percent, times 10,000 cm² to the square meter.
spec fn is_enough(grams: Int, plots: Plots, quality: Quality) -> Bool {
  grams * quality.seeds_per_gram * quality.germination.units * 10_000
    >= plots.length.units * plots.width.units * plots.rate * 1_000
}

// Returns none for dead seed, of which no weight would do.
pub fn packet_grams(plots: Plots, quality: Quality) -> Int? {
  claim (result is none) == (quality.germination.units == 0)

  // No plot gets too few live seeds, and none gets a gram that it could do without.
  claim if result is some(grams) { grams >= 1 and is_enough(grams, plots, quality) }
  claim if result is some(grams) { not is_enough(grams - 1, plots, quality) }

  live_per_kilogram = quality.seeds_per_gram * quality.germination.units
  if live_per_kilogram == 0 { return none }
  (plots.square_cm() * plots.rate).ceil_div(live_per_kilogram * 10)
}

// Returns the packets for each of `all_plots` in turn, or none for dead seed.
pub fn packets_for(all_plots: [Plots], quality: Quality) -> List<Packets>? {
  if quality.germination.units == 0 { return none }
  all_plots.map(plots => Packets {
    plots,
    grams: packet_grams(plots, quality) else panic("the seed is alive"),
  })
}

// What all those packets weigh together. Each has been rounded up already.
pub spec fn weight_of(all_plots: [Plots], quality: Quality) -> Int? {
  claim if result is some(total) { total >= all_plots.size }

  if quality.germination.units == 0 { return none }
  all_plots.sum(plots => plots.count * (packet_grams(plots, quality) else 0))
}

pub fn grams_needed(all_plots: [Plots], quality: Quality) -> Int? {
  claim result == weight_of(all_plots, quality)

  total_grams(try packets_for(all_plots, quality))
}

// A poorer test never makes a packet lighter.
pub proof fn poorer_seed_weighs_more(plots: Plots, better: Quality, poorer: Quality) {
  require poorer.seeds_per_gram == better.seeds_per_gram
  require poorer.germination <= better.germination
  claim if packet_grams(plots, poorer) is some(heavier) {
    packet_grams(plots, better) is some(lighter) and lighter <= heavier
  }
}
