import ./helpers { mine_of, random_mine }
import ./models
import ./terms { Terms }

const dollars = 100

test "a ledger counts each block once, and leaves out the air" {
  mine = mine_of(["__.l__", "x.h..x"])
  pit = Pit { depths: [1, 1, 2, 1, 1, 0] }
  expect Ledger.of_pit(mine, pit, 9000) == Ledger {
    ore_blocks: 2,
    waste_blocks: 1,
    copper: 11_250,
    sales: 1_012_500 * dollars,
    digging: 105_000 * dollars,
    milling: 280_000 * dollars,
  }

  // At this price the low grade block goes to the dump.
  expect Ledger.of_pit(mine, pit, 5000) == Ledger {
    ore_blocks: 1,
    waste_blocks: 2,
    copper: 9000,
    sales: 450_000 * dollars,
    digging: 105_000 * dollars,
    milling: 140_000 * dollars,
  }
}

test "a ledger agrees with the model, a block at a time" (seed: u64, terms: Terms, price: Price) {
  mine = random_mine(seed, 9, 8, terms)
  pit = Pit { depths: [0, 1, 3, 8, 8, 7, 2, 1, 0] }
  ledger = Ledger.of_pit(mine, pit, price)
  dug = models.rock_blocks(mine).filter(block => pit.has(block))

  // At a price of nothing, a block's value is just the cost of digging it.
  milled = dug.count(block => {
    models.value_in_cents(mine, block, price) > models.value_in_cents(mine, block, 0)
  })

  expect (ledger.ore_blocks, ledger.waste_blocks) == (milled, dug.size - milled)
  expect ledger.digging == -dug.sum(block => models.value_in_cents(mine, block, 0))
  expect ledger.value() == dug.sum(block => models.value_in_cents(mine, block, price))
}
