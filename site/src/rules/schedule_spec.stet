// The rules of a schedule, block by block and year by year. None of this runs.
import ./discount { is_discounted }
import ./ground { Block }
import ./ledger_spec { Line, entry, total }
import ./mine { Mine, Pit }
import ./nest { Nest }
import ./schedule { Totals, Year }
import ./spec
import ./terms { Price }

pub spec fn is_rock(mine: Mine, block: Block) -> Bool {
  mine.ground.has(block) and mine.ground.at(block) != :air
}

// From the top row down, and then from the left.
pub spec fn is_higher(a: Block, b: Block) -> Bool {
  a.row < b.row or (a.row == b.row and a.column < b.column)
}

// What some blocks add to one line of a ledger.
pub spec fn sum_of(mine: Mine, price: Price, blocks: [Block], line: Line) -> Int {
  blocks.sum(block => entry(mine, price, block, line))
}

// What they're worth.
pub spec fn cash_of(mine: Mine, price: Price, blocks: [Block]) -> Int {
  blocks.sum(block => spec.block_value(mine, price, block))
}

// In order of join price, then from the top row down, and then from the left.
pub spec fn goes_first(nest: Nest, a: Block, b: Block) -> Bool {
  nest.join_price(a) is some(first)
    and nest.join_price(b) is some(second)
    and (first < second or (first == second and is_higher(a, b)))
}

// The blocks are all the rock of the best pit at `pit_price`, in the order that it's dug.
pub spec fn is_order(nest: Nest, pit_price: Price, blocks: [Block]) -> Bool {
  (every block: Block {
    blocks.has(block) == (is_rock(nest.mine, block) and nest.pit_at(pit_price).has(block))
  })
    and every later in 0..blocks.size {
      every earlier in 0..later { goes_first(nest, blocks[earlier], blocks[later]) }
    }
}

// At any price, the blocks give each line of the pit's ledger.
pub spec fn adds_up_to(mine: Mine, blocks: [Block], pit: Pit) -> Bool {
  every price: Price {
    every line: Line {
      sum_of(mine, price, blocks, line) == total(mine, price, pit, pit.depths.size, line)
    }
  }
}

// Whether one year could dig these blocks. Each weighs 10,000 tonnes, and the limits are in
// hundredths of a million.
pub spec fn keeps_limits(mine: Mine, price: Price, blocks: [Block]) -> Bool {
  blocks.size * 10_000 <= mine.terms.rock_a_year.units * 1_000_000 / 100
    and sum_of(mine, price, blocks, :ore_blocks) * 10_000
      <= mine.terms.ore_a_year.units * 1_000_000 / 100
}

// A year keeps the limits, and its figures are those of its blocks.
pub spec fn is_tallied(mine: Mine, price: Price, blocks: [Block], year: Year) -> Bool {
  year.from <= year.to <= blocks.size
    and keeps_limits(mine, price, blocks[year.from..year.to])
    and year.ore_blocks == sum_of(mine, price, blocks[year.from..year.to], :ore_blocks)
    and year.cash == cash_of(mine, price, blocks[year.from..year.to])
    and year.so_far == cash_of(mine, price, blocks[..year.to])
}

// A year digs something, and goes on until the next block would break a limit, or none is left.
pub spec fn is_year(mine: Mine, price: Price, blocks: [Block], year: Year, number: Int) -> Bool {
  is_tallied(mine, price, blocks, year)
    and year.from < year.to
    and (year.to == blocks.size or not keeps_limits(mine, price, blocks[year.from..year.to + 1]))
    and is_discounted(year.discounted, year.cash, mine.terms.discount, number)
}

// How many blocks the first `count` years dig.
pub spec fn dug_by(years: [Year], count: Int) -> Int {
  if count == 0 { 0 } else { years[count - 1].to }
}

// Each year takes up where the one before left off.
pub spec fn are_years(mine: Mine, price: Price, blocks: [Block], years: [Year]) -> Bool {
  every at, year in years {
    year.from == dug_by(years, at) and is_year(mine, price, blocks, year, at + 1)
  }
}

pub spec fn is_schedule(mine: Mine, price: Price, blocks: [Block], years: [Year]) -> Bool {
  are_years(mine, price, blocks, years) and dug_by(years, years.size) == blocks.size
}

pub spec fn are_totals(
  mine: Mine,
  price: Price,
  blocks: [Block],
  years: [Year],
  totals: Totals,
) -> Bool {
  totals.ore_blocks == sum_of(mine, price, blocks, :ore_blocks)
    and totals.waste_blocks == blocks.size - totals.ore_blocks
    and totals.cash == cash_of(mine, price, blocks)
    and totals.years == years.size
    and totals.present_value == years.sum(year => year.discounted)
}

// In each column, the pit goes down just as far as the deepest of the blocks.
pub spec fn is_outline(mine: Mine, pit: Pit, blocks: [Block]) -> Bool {
  pit.depths.size == mine.ground.width()
    and (every block in blocks { mine.ground.has(block) and pit.has(block) })
    and every column, depth in pit.depths {
      depth == 0 or any block in blocks { block.column == column and block.row + 1 == depth }
    }
}
