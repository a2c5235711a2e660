import ./rules/helpers { mine_of }
import ./rules/terms { Terms }

// Digging a block costs $100,000, and a high grade block earns $100 for each dollar of the price.
fn bands_of(lines: [Text]) -> List<(Price, List<Int>)> {
  terms = Terms { mining: 10, hauling: 0, processing: 0, recovery: 100 }
  nested_pits(Nest(mine_of(lines, terms: terms))).map(band => (band.price, band.pit.depths))
}

test "a pit is drawn at the first step that reaches it, and the largest is drawn first" {
  // One block pays from $1,001. The other pays for four from $4,001, which just misses a step.
  expect bands_of(["xh...x", "x..h.x"]) == [(6000, [0, 1, 1, 2, 1, 0]), (2000, [0, 1, 0, 0, 0, 0])]
}

test "the last step is drawn too, and barren ground has no pits" {
  // Nine blocks pay for medium grade from $18,001.
  expect bands_of(["x.....x", "x.....x", "x..m..x"]) == [(20_000, [0, 1, 2, 3, 2, 1, 0])]
  expect bands_of(["x...x"]).is_empty()
}
