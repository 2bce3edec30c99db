import ./station { plan_of, plots }

fn portions_of(wish: [(Str, List<Int>)]) -> Map<Text, Portion> {
  Map.of(wish, ((id, counts)) => {
    (Text(id), Portion { plots: counts.map(count => plots(count)), lot_id: "", turn: "" })
  })
}

// Writes a block as `plan_of` reads it.
fn spelled(block: [Kind?]) -> Text {
  block.map(plot => (plot?.variety_id else "-").first_bytes(1)).join("")
}

test "a draw gives each block an equal share of every kind of plot" (seed: u32) {
  var rng = random.new(seed)
  drawn = Plan { draw: 4 }.redrawn(portions_of([("apex", [2, 4]), ("blaze", [2])]), 2, edit rng)
  (a, b) = (drawn.numbers_of("apex", 2), drawn.numbers_of("blaze", 1))
  expect drawn.draw == 5
  expect (a + b).map(row => row.map(number => number / 1_000)) == [[1, 2], [1, 1, 2, 2], [1, 2]]
  expect (a[0] + a[1] + b[0]).sorted() == [1001, 1002, 1003, 1004, 2001, 2002, 2003, 2004]
}

test "a late entry takes the lowest unused numbers, and the other gaps stay" {
  var rng = random.new(1)
  earlier = portions_of([("apex", [2]), ("blaze", [4])])
  (count, expected) = each((2, "ca-- c--a"), (8, "caccc cccac"))
  portions = portions_of([("apex", [2]), ("comet", [count])])
  refitted = plan_of(1, "ba-b -bba").refitted(earlier, portions, edit rng)
  expect refitted.draw == 1 and refitted.blocks.map(block => spelled(block)).join(" ") == expected
}

test "a variety gives up all of its numbers if any count changes, or they change places" {
  earlier = portions_of([("apex", [2, 4])])
  expect keeps_counts(earlier, portions_of([("blaze", [1]), ("apex", [2, 4])]), "apex")
  counts: List<Int> = each([2, 6], [4, 2], [6], [2], [2, 4, 2])
  expect not keeps_counts(earlier, portions_of([("apex", counts)]), "apex")
}

test "late entries are shuffled fairly, and separately in each block" {
  var rng = random.new(7)
  (earlier, portions) =
    (portions_of([("dart", [4])]), portions_of([("apex", [2]), ("blaze", [2]), ("comet", [2])]))
  var seen = Map<Text, Int>(), matches = 0
  for _ in 0..600 {
    blocks = plan_of(1, "dd dd").refitted(earlier, portions, edit rng).blocks
    seen.get_or_insert(spelled(blocks[0]), 0) += 1
    if blocks[0] == blocks[1] { matches += 1 }
  }

  expect seen.size == 6 and seen.all((_, count) => 55 <= count <= 145) and 55 <= matches <= 145
}
