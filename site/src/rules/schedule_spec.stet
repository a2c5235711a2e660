// The rules of a schedule, block by block and year by year. None of this runs.
import ./discount { is_discounted }
import ./ground { Block, precedes_by_row }
import ./ledger_spec { Line, entry, total }
import ./mine { Mine, Pit }
import ./nest { Nest }
import ./schedule { Totals }
import ./spec { is_rock }
import ./terms { Price }
import ./years { Dig, Year }

// What some blocks add to one line of a ledger.
pub spec fn sum_of(mine: Mine, price: Price, blocks: [Block], line: Line) -> Int {
  blocks.sum(block => entry(mine, price, block, line))
}

// What they're worth.
pub spec fn cash_of(mine: Mine, price: Price, blocks: [Block]) -> Int {
  blocks.sum(block => spec.block_value(mine, price, block))
}

// In order of join price, then from the top row down, and then from the left.
pub spec fn precedes_by_join_price(nest: Nest, a: Block, b: Block) -> Bool {
  nest.join_price(a) is some(first)
    and nest.join_price(b) is some(second)
    and (first < second or (first == second and precedes_by_row(a, b)))
}

// The blocks are all the rock of the best pit at `best_at`, in the order that it's taken.
pub spec fn is_order(nest: Nest, best_at: Price, blocks: [Block]) -> Bool {
  (every block: Block {
    blocks.has(block) == (is_rock(nest.mine, block) and nest.pit_at(best_at).has(block))
  })
    and every later in 0..blocks.size {
      every earlier in 0..later { precedes_by_join_price(nest, blocks[earlier], blocks[later]) }
    }
}

// At any price, the blocks give each line of the pit's ledger.
pub spec fn adds_up_to(mine: Mine, blocks: [Block], pit: Pit) -> Bool {
  every price: Price {
    every line: Line {
      sum_of(mine, price, blocks, line) == total(mine, price, pit, pit.depths.size, line)
    }
  }
}

// Whether one year could dig these blocks. Each weighs 10,000 tonnes, and the limits are in
// hundredths of a million.
pub spec fn keeps_limits(mine: Mine, price: Price, blocks: [Block]) -> Bool {
  blocks.size * 10_000 <= mine.terms.rock_a_year.units * 1_000_000 / 100
    and sum_of(mine, price, blocks, :ore_blocks) * 10_000
      <= mine.terms.ore_a_year.units * 1_000_000 / 100
}

pub spec fn blocks_of(digs: [Dig]) -> [Block] { digs.map(dig => dig.block) }

pub spec fn dug_in(digs: [Dig], year: Int) -> [Block] {
  blocks_of(digs.filter(dig => dig.year == year))
}

pub spec fn dug_by(digs: [Dig], year: Int) -> [Block] {
  blocks_of(digs.filter(dig => dig.year <= year))
}

// A block waits for every one that's before it in the order. When digging goes on past a full mill,
// it only waits for those in its wedge.
pub spec fn waits_for(mine: Mine, block: Block, earlier: Block) -> Bool {
  not mine.terms.keeps_digging or spec.requires(block, earlier, mine.terms.rise)
}

// Whether a year can take a block when it comes to it, having gone through the `earlier` ones.
pub spec fn can_take(mine: Mine, price: Price, earlier: [Dig], block: Block, year: Int) -> Bool {
  keeps_limits(mine, price, dug_in(earlier, year) + [block])
    and every dig in earlier { dig.year <= year or not waits_for(mine, block, dig.block) }
}

// A year takes each block that it can, and leaves the others to the next.
pub spec fn is_first_chance(mine: Mine, price: Price, earlier: [Dig], dig: Dig) -> Bool {
  dig.year >= 1
    and can_take(mine, price, earlier, dig.block, dig.year)
    and every year in 1..dig.year { not can_take(mine, price, earlier, dig.block, year) }
}

pub spec fn are_planned(mine: Mine, price: Price, digs: [Dig]) -> Bool {
  every at, dig in digs { is_first_chance(mine, price, digs[..at], dig) }
}

// Each year digs something and keeps the limits, and its ore and cash are those of its blocks.
pub spec fn are_tallied(mine: Mine, price: Price, digs: [Dig], years: [Year]) -> Bool {
  (every dig in digs { 1 <= dig.year <= years.size }) and every at, year in years {
    year.blocks == dug_in(digs, at + 1)
      and year.blocks.size > 0
      and keeps_limits(mine, price, year.blocks)
      and year.ore_blocks == sum_of(mine, price, year.blocks, :ore_blocks)
      and year.cash == cash_of(mine, price, year.blocks)
  }
}

// These figures depend on where a year comes among the others.
pub spec fn are_closed(mine: Mine, price: Price, digs: [Dig], years: [Year]) -> Bool {
  every at, year in years {
    year.so_far == cash_of(mine, price, dug_by(digs, at + 1))
      and is_discounted(year.discounted, year.cash, mine.terms.discount, at + 1)
  }
}

pub spec fn is_schedule(mine: Mine, price: Price, digs: [Dig], years: [Year]) -> Bool {
  are_planned(mine, price, digs)
    and are_tallied(mine, price, digs, years)
    and are_closed(mine, price, digs, years)
}

pub spec fn are_totals(
  mine: Mine,
  price: Price,
  blocks: [Block],
  years: [Year],
  totals: Totals,
) -> Bool {
  totals.ore_blocks == sum_of(mine, price, blocks, :ore_blocks)
    and totals.waste_blocks == blocks.size - totals.ore_blocks
    and totals.cash == cash_of(mine, price, blocks)
    and totals.years == years.size
    and totals.present_value == years.sum(year => year.discounted)
}

// In each column, the pit goes down just as far as the deepest of the blocks.
pub spec fn is_outline(mine: Mine, pit: Pit, blocks: [Block]) -> Bool {
  pit.depths.size == mine.ground.width()
    and (every block in blocks { mine.ground.has(block) and pit.has(block) })
    and every column, depth in pit.depths {
      depth == 0 or any block in blocks { block.column == column and block.row + 1 == depth }
    }
}
