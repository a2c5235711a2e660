// The rules of a schedule, block by block and year by year. None of this runs.
import ./ground { Block }
import ./ledger_spec { Line, entry }
import ./mine { Mine }
import ./spec
import ./terms { Price }

pub spec fn is_rock(mine: Mine, block: Block) -> Bool {
  mine.ground.has(block) and mine.ground.at(block) != :air
}

// From the top row down, and then from the left.
pub spec fn is_higher(a: Block, b: Block) -> Bool {
  a.row < b.row or (a.row == b.row and a.column < b.column)
}

// What some blocks add to one line of a ledger.
pub spec fn sum_of(mine: Mine, price: Price, blocks: [Block], line: Line) -> Int {
  blocks.sum(block => entry(mine, price, block, line))
}

// What they're worth.
pub spec fn cash_of(mine: Mine, price: Price, blocks: [Block]) -> Int {
  blocks.sum(block => spec.block_value(mine, price, block))
}
