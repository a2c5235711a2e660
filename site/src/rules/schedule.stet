// The year in which each block of a pit is dug, and the money that each year brings.
import ./discount { Factor }
import ./ground { Block }
import ./mine { Mine, Pit }
import ./nest { Nest }
import ./pushbacks { pit_prices, pushback }
import ./terms { Cents, Price, Terms }

// A year digs the blocks `from..to` of its schedule. `so_far` is its cash and all the earlier
// years'.
pub data Year {
  from: Size = 0,
  to: Size = 0,
  ore_blocks: Int = 0,
  cash: Cents = 0,
  so_far: Cents = 0,
  discounted: Cents = 0,
}

pub fn Year.waste_blocks(self) -> Int { @to - @from - @ore_blocks }

// A block weighs a hundredth of a megatonne, so a limit's units are blocks.
fn Year.has_room(self, terms: Terms, is_milled: Bool) -> Bool {
  @to - @from < terms.rock_a_year.units and (not is_milled or @ore_blocks < terms.ore_a_year.units)
}

pub data Totals {
  ore_blocks: Int,
  waste_blocks: Int,
  cash: Cents,
  years: Size,
  present_value: Cents,
}

// The blocks are in the order that they're dug, and are valued and milled at `price`.
pub type Schedule {
  pub readonly mine: Mine,
  pub readonly price: Price,
  pub readonly blocks: List<Block>,
  pub readonly years: List<Year>,
  // This is for the last year, and is kept since it's slow to work out afresh.
  factor: Factor,
}

pub fn Schedule.new(take mine: Mine, price: Price) -> Schedule {
  Schedule { factor: Factor(mine.terms.discount).next(), mine, price, blocks: [], years: [] }
}

// For the pit that's best at `pit_price`, when copper sells for `price`.
pub fn Schedule.of_pit(nest: Nest, pit_price: Price, price: Price) -> Schedule {
  var schedule = Schedule(nest.mine, price)
  for joins_at in pit_prices(nest) {
    if joins_at <= pit_price { schedule.dig(pushback(nest, joins_at)) }
  }

  schedule
}

// Digs some more blocks, starting with any room that's left in the last year.
pub fn Schedule.dig(edit self, blocks: [Block]) {
  if blocks.is_empty() { return }
  var year = @years.pop() else Year {}
  for block in blocks {
    is_milled = @mine.terms.is_milled(@mine.ground.at(block), @price)
    if not year.has_room(@mine.terms, is_milled) {
      @years.push(year.closed(@factor))
      @factor = @factor.next()
      year = Year { from: year.to, to: year.to, so_far: year.so_far }
    }

    value = @mine.block_value(block, @price)
    @blocks.push(block)
    year.to += 1
    year.ore_blocks += Int(is_milled)
    year.cash += value
    year.so_far += value
  }

  @years.push(year.closed(@factor))
}

fn Year.closed(self, factor: Factor) -> Year { Year { ..self, discounted: factor.discount(@cash) } }

pub fn Schedule.totals(self) -> Totals {
  ore_blocks = @years.sum(year => year.ore_blocks)
  Totals {
    ore_blocks,
    waste_blocks: @blocks.size - ore_blocks,
    cash: @years.sum(year => year.cash),
    years: @years.size,
    present_value: @years.sum(year => year.discounted),
  }
}

pub fn Schedule.blocks_of(self, year: Year) -> [Block] { @blocks[year.from..year.to] }

// The year in which each block is dug, counting from 1.
pub fn Schedule.years_by_block(self) -> Map<Block, Int> {
  var numbers = Map<Block, Int>()
  for at, year in @years {
    for block in @blocks_of(year) { numbers[block] = at + 1 }
  }

  numbers
}

// What has been dug by the end of a year, counting from 1.
pub fn Schedule.pit_after(self, year: Int) -> Pit {
  require 1 <= year <= @years.size

  var depths = List.filled(@mine.ground.width(), 0)
  for block in @blocks[..@years[year - 1].to] {
    depths[block.column] = max(depths[block.column], block.row + 1)
  }

  Pit { depths }
}
