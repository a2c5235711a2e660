// The rules of the brief, block by block. None of this runs. It's what the search is proved to do.
import ./economics
import ./ground { Block }
import ./mine { Mine, Pit }
import ./terms { Price, Rise }

pub spec fn fits(mine: Mine, pit: Pit) -> Bool {
  pit.depths.size == mine.ground.width()
    and every depth in pit.depths { 0 <= depth <= mine.ground.height }
}

pub spec fn is_rock(mine: Mine, block: Block) -> Bool {
  mine.ground.has(block) and mine.ground.at(block) != :air
}

pub spec fn is_dug(mine: Mine, pit: Pit, block: Block) -> Bool {
  mine.ground.has(block) and pit.has(block)
}

// A block requires each block whose center is in its wedge, or on the wedge's edge. Blocks are 10 m
// square, and the wedge's walls climb `rise` meters for each 10 m across.
pub spec fn requires(block: Block, other: Block, rise: Rise) -> Bool {
  meters_up = (block.row - other.row) * 10
  meters_up >= (block.column - other.column).abs() * rise
}

// A block is mined only if every block that its slope requires is mined too.
pub spec fn keeps_slope(mine: Mine, pit: Pit) -> Bool {
  every block: Block {
    every other: Block {
      if is_dug(mine, pit, block)
          and mine.ground.has(other)
          and requires(block, other, mine.terms.rise) {
        pit.has(other)
      }
    }
  }
}

// Protected ground is never disturbed.
pub spec fn spares_protected(mine: Mine, pit: Pit) -> Bool {
  every block: Block {
    if is_dug(mine, pit, block) { mine.ground.at(block) != :protected }
  }
}

pub spec fn is_allowed(mine: Mine, pit: Pit) -> Bool {
  fits(mine, pit) and keeps_slope(mine, pit) and spares_protected(mine, pit)
}

// No pit that keeps the rules digs this block, whatever it may cost.
pub spec fn is_out_of_reach(mine: Mine, block: Block) -> Bool {
  every pit: Pit {
    if is_allowed(mine, pit) { not pit.has(block) }
  }
}

pub spec fn block_value(mine: Mine, price: Price, block: Block) -> Int {
  economics.value(mine.terms, mine.ground.at(block), block.row, price)
}

// The sum of the top `depth` blocks of a column.
pub spec fn column_value(mine: Mine, price: Price, column: Int, depth: Int) -> Int {
  range_list(0, depth).sum(row => block_value(mine, price, Block { column, row }))
}

// A pit's value is the exact sum of its blocks.
pub spec fn value(mine: Mine, price: Price, pit: Pit) -> Int {
  range_list(0, pit.depths.size)
    .sum(column => column_value(mine, price, column, pit.depths[column]))
}

pub spec fn is_inside(inner: Pit, outer: Pit) -> Bool {
  every column in 0..inner.depths.size { inner.depths[column] <= outer.depths[column] }
}

// A pit beats another if it's worth more, or is worth the same and digs nothing that the other
// doesn't.
pub spec fn beats(mine: Mine, price: Price, pit: Pit, other: Pit) -> Bool {
  lead = value(mine, price, pit) - value(mine, price, other)
  lead > 0 or (lead == 0 and is_inside(pit, other))
}

pub spec fn is_best(mine: Mine, price: Price, pit: Pit) -> Bool {
  is_allowed(mine, pit) and every other: Pit {
    if is_allowed(mine, other) { beats(mine, price, pit, other) }
  }
}

// The pits are numbered from 1, in order of the `prices` at which each is first the best. Pit 0 is
// the empty one, which is best at $0.
pub spec fn price_of_pit(prices: [Price], number: Int) -> Price {
  if number == 0 { 0 } else { prices[number - 1] }
}
