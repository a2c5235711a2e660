import ./ground { Block }
import ./helpers { mine_of, random_mine }
import ./models
import ./terms { Rise, Terms }

fn blocks_at(nest: Nest, price: Price) -> List<Block> {
  pit = nest.pit_at(price)
  models.rock_blocks(nest.mine).filter(block => pit.has(block))
}

test "the nearest row is the one that a count of blocks gives, whatever the surface has done" (
  seeds: (u64, u64),
  rises: (Rise, Rise),
  price: Price,
) {
  before = Nest(random_mine(seeds.0, 16, 6, Terms { rise: rises.0 }))
  after = Nest(random_mine(each(seeds.0, seeds.1), 16, 6, Terms { rise: rises.1 }))
  expect blocks_at(after, Choice(before, price).nearest_in(after))
    == models.nearest_row(after, blocks_at(before, price))
}

test "a row is held even if digging nothing would differ less" {
  choice = Choice(Nest(mine_of(["xb..x"])), 9000)
  after = Nest(mine_of(["x.bbx"]))
  expect blocks_at(after, choice.nearest_in(after)).map(block => block.column) == [2, 3]
}

test "rock that has been piled over the chosen pit isn't part of it" {
  choice = Choice(Nest(mine_of(["_____", "xb..x"], Terms { rise: 28 })), 9000)
  after = Nest(mine_of(["_l___", "xl.bx"], Terms { rise: 28 }))

  // Both rows differ by two blocks. If the sky had counted as chosen, the larger would be nearer.
  expect blocks_at(after, choice.nearest_in(after)) == [Block { column: 3, row: 1 }]
}
