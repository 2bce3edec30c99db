fn variety(name: Str, counts: [Int]) -> NamedPlots {
  NamedPlots {
    name,
    plots: counts.map(count => Plots { length: 2, width: 1.5, count, rate: 20_000 }),
  }
}

expect (plot_number(0, 0), plot_number(1, 3), plot_number(19, 998)) == (1_001, 2_004, 20_999)

test "each count has to divide by the number of blocks, and not just their sum" {
  expect misfit([variety("Apex", [3]), variety("Blaze", [6, 3])], 3) is none
  expect misfit([variety("Apex", [3]), variety("Blaze", [3, 2, 1])], 3)
    == "2 plots of Blaze can't be shared equally among 3 blocks."
}

test "a block holds up to 999 plots" {
  expect misfit([variety("Apex", [1_000, 996]), variety("Blaze", [2])], 2) is none
  expect misfit([variety("Apex", [1_000, 998]), variety("Blaze", [2])], 2)
    == "That makes 1,000 plots in a block, which holds up to 999."
}
