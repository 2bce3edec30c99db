// Three square meters at 20,000 live seeds each want 60,000.
const trial = Plots { length: 2, width: 1.5, count: 4, rate: 20_000 }

fn fescue(germination: Percent) -> Quality { Quality { seeds_per_gram: 500, germination } }

test "a weight that comes out whole isn't rounded" {
  expect packet_grams(trial, fescue(100)) == 120
  expect packet_grams(trial, fescue(80)) == 150
}

test "any part of a gram is rounded up" {
  expect packet_grams(trial, fescue(99.9)) == 121  // 120.12
  expect packet_grams(trial, fescue(90)) == 134    // 133.33
}

test "each packet is rounded before they're added up" {
  expect grams_needed([trial], fescue(90)) == 536  // Rounding the total would give 534.
  expect grams_needed([trial, Plots { ..trial, count: 1, rate: 10_000 }], fescue(90)) == 603
}

test "dead seed fills no packet" {
  expect packet_grams(trial, fescue(0)) is none and grams_needed([trial], fescue(0)) is none
}

test "the smallest and the largest packets can be worked out" {
  speck = Plots { length: 0.01, width: 0.01, count: 1, rate: 1 }
  expect packet_grams(speck, Quality { seeds_per_gram: 100_000, germination: 100 }) == 1

  field = Plots { length: 100, width: 100, count: 1_000, rate: 1_000_000 }
  expect grams_needed([field], Quality { seeds_per_gram: 1, germination: 0.1 })
    == 10_000_000_000_000_000
}
