import ./rules/helpers { mine_of }
import ./rules/terms { Terms }

// From $401, four blocks are dug for $40,000, and earn $100 for each dollar of the price.
fn one_block_of_ore() -> Nest {
  Nest(mine_of(["x...x", "x.h.x"], terms: Terms {
    mining: 1,
    hauling: 0,
    processing: 0,
    recovery: 100,
  }))
}

test "the size jumps at the price where the pit opens" {
  expect size_curve(one_block_of_ore())
    == Curve { top: 100, path: "M0 1000L0 1000L401 1000L401 960L20000 960V1000z" }
}

test "the value is flat until then, and rises with the price" {
  worth = value_curve(one_block_of_ore())
  expect worth.top == 2_000_000
  expect worth.path.starts_with("M0 1000L0 1000L250 1000L500 995L750 983")
  expect worth.path.ends_with("L20000 20V1000z")
}
