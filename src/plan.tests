import ./station { plots }

fn portions_of(wish: [(Str, List<Int>)]) -> Map<Text, Portion> {
  Map.of(wish, ((id, counts)) => {
    (Text(id), Portion { plots: counts.map(count => plots(count)), lot_id: "", turn: "" })
  })
}

// Writes a block with a letter for each plot's variety, and a dash for a gap.
fn spelled(block: [Kind?]) -> Text { block.map(plot => plot?.variety_id else "-").join("") }

fn plan_of(blocks: [Str]) -> Plan {
  Plan {
    draw: 1,
    blocks: blocks.map(
      letters => Block.of(List.filled_by(letters.size, i => {
        if letters[i] == '-' { none } else { some(Kind { variety_id: letters[i..i + 1], row: 0 }) }
      })) else panic("too long")
    ),
  }
}

test "a draw gives each block an equal share of every kind of plot" (seed: u32) {
  var rng = random.new(seed)
  drawn = Plan { draw: 4 }.redrawn(portions_of([("a", [2, 4]), ("b", [2])]), 2, edit rng)
  (a, b) = (drawn.numbers_of("a", 2), drawn.numbers_of("b", 1))
  expect drawn.draw == 5
  expect (a + b).map(row => row.map(number => number / 1_000)) == [[1, 2], [1, 1, 2, 2], [1, 2]]
  expect (a[0] + a[1] + b[0]).sorted() == [1001, 1002, 1003, 1004, 2001, 2002, 2003, 2004]
}

test "a late entry takes the lowest unused numbers, and the other gaps stay" {
  var rng = random.new(1)
  earlier = portions_of([("a", [2]), ("b", [4])])
  (count, expected) = each((2, "ca-- c--a"), (8, "caccc cccac"))
  portions = portions_of([("a", [2]), ("c", [count])])
  refitted = plan_of(["ba-b", "-bba"]).refitted(earlier, portions, edit rng)
  expect refitted.draw == 1 and refitted.blocks.map(block => spelled(block)).join(" ") == expected
}

test "a variety gives up all of its numbers if any count changes, or they change places" {
  earlier = portions_of([("a", [2, 4])])
  expect keeps_counts(earlier, portions_of([("b", [1]), ("a", [2, 4])]), "a")
  counts: List<Int> = each([2, 6], [4, 2], [6], [2], [2, 4, 2])
  expect not keeps_counts(earlier, portions_of([("a", counts)]), "a")
}

test "late entries are shuffled fairly, and separately in each block" {
  var rng = random.new(7)
  (earlier, portions) =
    (portions_of([("x", [4])]), portions_of([("a", [2]), ("b", [2]), ("c", [2])]))
  var seen = Map<Text, Int>(), matches = 0
  for _ in 0..600 {
    blocks = plan_of(["xx", "xx"]).refitted(earlier, portions, edit rng).blocks
    seen.get_or_insert(spelled(blocks[0]), 0) += 1
    if blocks[0] == blocks[1] { matches += 1 }
  }

  expect seen.size == 6 and seen.all((_, count) => 55 <= count <= 145) and 55 <= matches <= 145
}
