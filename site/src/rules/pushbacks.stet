// A pit is dug as a run of pushbacks. Each is the rock that joins it at one price.
import ./ground { Block }
import ./mine { Mine, Pit }
import ./nest { Nest }
import ./terms { Price }

// Each price at which the best pit grows, from the lowest.
pub fn pit_prices(nest: Nest) -> List<Price> { nest.shells[1..].map(shell => shell.from) }

// The rock that joins the pit at just this price, from the top row down, and then from the left.
pub fn pushback(nest: Nest, price: Price) -> List<Block> {
  require price > 0

  rock_between(nest.mine, nest.pit_at(price - 1), nest.pit_at(price))
    .sorted_by(block => (block.row, block.column))
}

fn rock_between(mine: Mine, inner: Pit, outer: Pit) -> List<Block> {
  var blocks = List<Block>()
  for column, depth in outer.depths {
    for row in inner.depths[column]..depth {
      block = Block { column, row }
      if mine.ground.at(block) != :air { blocks.push(block) }
    }
  }

  blocks
}
