import ./helpers { mine_of, random_mine }
import ./models
import ./terms { Rise, Terms }

// Digging a block costs $10,000, and a high grade block earns $100 for each dollar of the price.
const plain = Terms { mining: 1, hauling: 0, processing: 0, recovery: 100 }

fn dug(nest: Nest, price: Price) -> List<Block> {
  pit = nest.pit_at(price)
  models.rock_blocks(nest.mine).filter(block => pit.has(block))
}

test "ore is dug once it pays for its wedge, and breaking even isn't enough" {
  nest = Nest(mine_of(["x.....x", "x.....x", "x..h..x"], terms: plain))
  expect nest.pit_at(900).depths == [0, 0, 0, 0, 0, 0, 0]
  expect nest.pit_at(901).depths == [0, 1, 2, 3, 2, 1, 0]
  expect nest.shells.map(shell => (shell.from, shell.to)) == [(0, 900), (901, max_price)]
  expect nest.join_price(Block { column: 3, row: 2 }) == 901
  expect nest.join_price(Block { column: 2, row: 2 }) is none
}

test "two blocks that share a wedge pay for it together" {
  // Each needs 9 blocks dug by itself, and both need only 12.
  nest = Nest(mine_of(["x......x", "x......x", "x..hh..x"], terms: plain))
  expect nest.pit_at(600).depths == [0, 0, 0, 0, 0, 0, 0, 0]
  expect nest.pit_at(601).depths == [0, 1, 2, 3, 3, 2, 1, 0]
}

test "protected ground keeps out ore at any price, unless steeper walls can miss it" {
  lines: List<Text> = ["xx....x", "x.....x", "x..b..x"]
  expect dug(Nest(mine_of(lines, terms: plain)), max_price).is_empty()
  expect dug(Nest(mine_of(lines, terms: Terms { ..plain, rise: 11 })), max_price).size == 5
}

test "a slice with no rock, or no rows, has an empty pit" {
  expect Nest(mine_of(["___", "___"])).pit_at(max_price).depths == [0, 0, 0]
  expect Nest(mine_of(["xx"])).pit_at(max_price).depths == [0, 0]
}

test "the pit is the best of all that are allowed" (seed: u64, rise: Rise, has_ties: Bool) {
  mine = random_mine(seed, 8, 5, Terms { ..if has_ties { plain } else { Terms {} }, rise })
  (nest, pits) = (Nest(mine), models.allowed_pits(mine))
  for shell in nest.shells {
    for price in [shell.from, shell.to] {
      expect dug(nest, price) == models.best_by_trying(mine, pits, price)
    }
  }
}

test "any terms give the best pit" (seed: u64, terms: Terms, price: Price) {
  mine = random_mine(seed, 7, 4, terms)
  expect dug(Nest(mine), price) == models.best_by_trying(mine, models.allowed_pits(mine), price)
}

test "in a large slice the pit is the minimum cut" {
  set_time_limit(2m)

  rise: Rise = each(4, 7, 10, 13, 28)
  mine = random_mine(u64(rise), 44, 16, Terms { rise })
  nest = Nest(mine)
  expect nest.shells.size > 5
  for price in [2500, 5000, 9000, 20_000] {
    expect dug(nest, price) == models.best_by_cutting(mine, price)
  }
}
