// How figures are written, so that every screen writes them alike.
import locale
import time
import ../../share/packets { Packets, Percent, Plots, Quality }
import ../../src/orders { PlanOutline }

pub fn grams(weight: Int) -> Text { "{weight.with_commas()} g" }

// Dead seed has no weight.
pub fn grams_if_any(weight: Int?) -> Text { weight.map(known => grams(known)) else "–" }

pub fn signed_grams(change: Int) -> Text {
  if change < 0 { "−{grams(-change)}" } else { "+{grams(change)}" }
}

pub fn percent(share: Percent) -> Text { "{locale.number(share)}%" }

pub fn quality(seed: Quality) -> Text {
  "{percent(seed.germination)} germination · {seed.seeds_per_gram.with_commas()} seeds/g"
}

pub fn plots(sown: Plots) -> Text {
  size = "{locale.number(sown.length)} × {locale.number(sown.width)} m"
  "{size} at {sown.rate.with_commas()} live seeds/m²"
}

pub fn packets(all_packets: [Packets]) -> Text {
  all_packets.map(it => "{it.plots.count.with_commas()} × {grams(it.grams)}").join(", ")
}

pub fn plot_numbers(numbers: [Int]) -> Text {
  "{if numbers.size == 1 { "Plot" } else { "Plots" }} {numbers.map(number => "{number}").join(", ")}"
}

pub fn edition(plan: PlanOutline) -> Text {
  if plan.revision == 0 { "Draw {plan.draw}" } else { "Draw {plan.draw}, revision {plan.revision}" }
}

pub fn no_longer_fit(count: Int) -> Text {
  count.with_noun("open order no longer fits", "open orders no longer fit")
}

pub fn first_few(names: [Text]) -> Text {
  if names.size <= 3 { return names.join(", ") }
  "{names[..2].join(", ")} and {names.size - 2} more"
}

expect first_few(["A", "B", "C"]) == "A, B, C"
expect first_few(["A", "B", "C", "D"]) == "A, B and 2 more"

// The date on this device.
pub fn today() -> time.Date { locale.local_date(Clock.now()) else time.date(Clock.now()) }
