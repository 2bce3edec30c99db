import ./packets { Percent }

// These need 480 g of seed that all sprouts, and 600 g at 80%.
const trial = Plots { length: 2, width: 1.5, count: 4, rate: 20_000 }

fn lot(code: Str, harvest_year: Int, room: Int, germination: Percent = 80) -> Offer {
  Offer {
    lot_id: code,
    code,
    harvest_year,
    quality: Quality { seeds_per_gram: 500, germination },
    room,
  }
}

fn chosen(offers: [Offer]) -> Text { choose(offers, [trial])?.code else "none" }

test "the oldest lot that has enough is chosen" {
  expect chosen([lot("new", 2026, 900), lot("old", 2024, 600)]) == "old"
  expect chosen([lot("new", 2026, 900), lot("old", 2024, 599)]) == "new"
}

test "a tie goes to the better test, and then to the first lot" {
  expect chosen([lot("a", 2025, 900), lot("b", 2025, 900, germination: 81)]) == "b"
  expect chosen([lot("a", 2025, 900), lot("b", 2025, 900)]) == "a"
}

test "an order stays on its lot while that has room" {
  older = lot("old", 2024, 900)
  expect chosen([copy older, Offer { ..lot("own", 2026, 600), is_current: true }]) == "own"
  expect chosen([older, Offer { ..lot("own", 2026, 599), is_current: true }]) == "old"
}

test "lots are never mixed, and dead seed is never chosen" {
  expect chosen([lot("a", 2025, 500), lot("b", 2025, 500)]) == "none"
  expect chosen([lot("dead", 2020, 9_000, germination: 0)]) == "none"
  expect chosen([]) == "none"
}
