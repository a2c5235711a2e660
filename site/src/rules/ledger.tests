import ./helpers { mine_of }

const dollars = 100

test "a ledger counts each block once, and leaves out the air" {
  mine = mine_of(["__.l__", "x.h..x"])
  pit = Pit { depths: [1, 1, 2, 1, 1, 0] }
  expect Ledger.of_pit(mine, pit, 9000) == Ledger {
    ore_blocks: 2,
    waste_blocks: 1,
    copper: 11_250,
    sales: 1_012_500 * dollars,
    digging: 105_000 * dollars,
    milling: 280_000 * dollars,
  }

  // At this price the low grade block goes to the dump.
  expect Ledger.of_pit(mine, pit, 5000) == Ledger {
    ore_blocks: 1,
    waste_blocks: 2,
    copper: 9000,
    sales: 450_000 * dollars,
    digging: 105_000 * dollars,
    milling: 140_000 * dollars,
  }
}
