// A pit is dug as a run of pushbacks. Each is the rock that joins it at one price.
import ./ground { Block, are_in_order, precedes_by_column, precedes_by_row }
import ./ledger_spec { Line, column_total, total }
import ./mine { Mine, Pit }
import ./nest { Nest, pits_nest, shell_starts_new_pit }
import ./schedule_spec { sum_of }
import ./spec { is_rock }
import ./terms { Price }

// Each price at which the best pit grows, from the lowest.
pub fn pit_prices(nest: Nest) -> List<Price> {
  claim never panics
  claim every later in 0..result.size {
    every earlier in 0..later { result[earlier] < result[later] }
  }

  claim every price: Price {
    result.has(price) == (price > 0 and nest.pit_at(price) != nest.pit_at(price - 1))
  } by {
    shell_starts_new_pit(nest, price)
  }

  nest.shells[1..].map(shell => shell.from)
}

// The rock that joins the pit at just this price, from the top row down, and then from the left.
pub fn pushback(nest: Nest, price: Price) -> List<Block> {
  require price > 0
  claim every block: Block {
    result.has(block) == (is_rock(nest.mine, block) and nest.join_price(block) == price)
  }

  claim every later in 0..result.size {
    every earlier in 0..later { precedes_by_row(result[earlier], result[later]) }
  }

  claim fills_gap(nest.mine, result, nest.pit_at(price - 1), nest.pit_at(price))

  proof pits_nest(nest, price - 1, price)
  rock_between(nest.mine, nest.pit_at(price - 1), nest.pit_at(price))
    .sorted_by(block => (block.row, block.column))
}

// At any price, the blocks add to each line of a ledger just what `outer` has more than `inner`.
pub spec fn fills_gap(mine: Mine, blocks: [Block], inner: Pit, outer: Pit) -> Bool {
  every price: Price {
    every line: Line {
      sum_of(mine, price, blocks, line)
        == total(mine, price, outer, outer.depths.size, line)
          - total(mine, price, inner, inner.depths.size, line)
    }
  }
}

fn rock_between(mine: Mine, inner: Pit, outer: Pit) -> List<Block> {
  proved require spec.fits(mine, inner), spec.fits(mine, outer), spec.is_inside(inner, outer)
  claim every block: Block {
    result.has(block) == (is_rock(mine, block) and outer.has(block) and not inner.has(block))
  }

  claim are_in_order(result) and fills_gap(mine, result, inner, outer)

  var blocks = List<Block>()
  for column, depth in outer.depths {
    // The columns to the left are done, and their sums are the difference between the pits'.
    invariant is_gathered(mine, inner, outer, blocks, Block { column, row: 0 })
    invariant every price: Price {
      every line: Line {
        sum_of(mine, price, blocks, line)
          == total(mine, price, outer, column, line) - total(mine, price, inner, column, line)
      }
    }

    spec before = blocks
    for row in inner.depths[column]..depth {
      invariant is_gathered(mine, inner, outer, blocks, Block { column, row })
      invariant every price: Price {
        every line: Line {
          sum_of(mine, price, blocks, line) - sum_of(mine, price, before, line)
            == column_total(mine, price, column, row, line)
              - column_total(mine, price, column, inner.depths[column], line)
        }
      }

      block = Block { column, row }
      if mine.ground.at(block) != :air { blocks.push(block) }
    }
  }

  blocks
}

// The blocks are the rock between two pits, as far as `next`.
spec fn is_gathered(mine: Mine, inner: Pit, outer: Pit, blocks: [Block], next: Block) -> Bool {
  are_in_order(blocks) and every block: Block {
    blocks.has(block)
      == (is_rock(mine, block)
        and outer.has(block)
        and not inner.has(block)
        and precedes_by_column(block, next))
  }
}
