// The year in which each block of a pit is dug, and the money that each year brings.
import ./discount { Factor }
import ./ground { Block }
import ./mine { Mine, Pit }
import ./nest { Nest }
import ./pushbacks { pit_prices, pushback }
import ./schedule_proofs {
  next_pit_is_ordered, price_before, same_pit_since, starts_empty, years_add_up,
}
import ./schedule_spec {
  adds_up_to, are_totals, are_years, dug_by, is_order, is_outline, is_schedule, is_tallied,
}
import ./terms { Cents, Price, Terms }

// A year digs the blocks `from..to` of its schedule. `so_far` is its cash and all the earlier
// years'.
pub data Year {
  from: Size = 0,
  to: Size = 0,
  ore_blocks: Int = 0,
  cash: Cents = 0,
  so_far: Cents = 0,
  discounted: Cents = 0,
}

pub fn Year.waste_blocks(self) -> Int { @to - @from - @ore_blocks }

// A block weighs a hundredth of a megatonne, so a limit's units are blocks.
fn Year.has_room(self, terms: Terms, is_milled: Bool) -> Bool {
  @to - @from < terms.rock_a_year.units and (not is_milled or @ore_blocks < terms.ore_a_year.units)
}

pub data Totals {
  ore_blocks: Int,
  waste_blocks: Int,
  cash: Cents,
  years: Size,
  present_value: Cents,
}

// The blocks are in the order that they're dug, and are valued and milled at `price`.
pub type Schedule {
  pub readonly mine: Mine,
  pub readonly price: Price,
  pub readonly blocks: List<Block>,
  pub readonly years: List<Year>,
  // This is for the last year, and is kept since it's slow to work out afresh.
  factor: Factor,
}
  claim every block in @blocks { @mine.ground.has(block) }
  claim is_schedule(@mine, @price, @blocks, @years)
  claim @factor.rate == @mine.terms.discount and @factor.year == max(@years.size, 1)

pub fn Schedule.new(take mine: Mine, price: Price) -> Schedule {
  claim identical(result.mine, mine) and result.price == price and result.blocks.is_empty()

  Schedule { factor: Factor(mine.terms.discount).next(), mine, price, blocks: [], years: [] }
}

// For the pit that's best at `pit_price`, when copper sells for `price`.
pub fn Schedule.of_pit(nest: Nest, pit_price: Price, price: Price) -> Schedule {
  claim result.is_of(nest, pit_price, price)

  var schedule = Schedule(nest.mine, price)
  prices = pit_prices(nest)
  proof starts_empty(nest)
  for at, joins_at in prices {
    invariant schedule.is_of(nest, price_before(prices, at), price)

    if joins_at > pit_price {
      proof same_pit_since(nest, at, pit_price)
      return schedule
    }

    proof next_pit_is_ordered(nest, at, schedule.blocks)
    schedule.dig(pushback(nest, joins_at))
  }

  proof same_pit_since(nest, prices.size, pit_price)
  schedule
}

pub spec fn Schedule.is_of(self, nest: Nest, pit_price: Price, price: Price) -> Bool {
  identical(@mine, nest.mine)
    and @price == price
    and is_order(nest, pit_price, @blocks)
    and adds_up_to(nest.mine, @blocks, nest.pit_at(pit_price))
}

// Digs some more blocks, starting with any room that's left in the last year.
pub fn Schedule.dig(edit self, blocks: [Block]) {
  proved require every block in blocks { @mine.ground.has(block) }
  claim identical(@mine, old @mine) and @price == old @price and @blocks == old @blocks + blocks

  if blocks.is_empty() { return }
  var year = @years.pop() else Year {}
  for at, block in blocks {
    invariant identical(@mine, old @mine)
      and @price == old @price
      and @blocks == old @blocks + blocks[..at]
    invariant @factor.rate == @mine.terms.discount and @factor.year == @years.size + 1
    invariant are_years(@mine, @price, @blocks, @years) and is_tallied(@mine, @price, @blocks, year)
    invariant year.from == dug_by(@years, @years.size) and year.to == @blocks.size
    invariant year.from < year.to or (at == 0 and @years.is_empty())
    invariant every done in @years { done.to < @blocks.size }

    is_milled = @mine.terms.is_milled(@mine.ground.at(block), @price)
    if not year.has_room(@mine.terms, is_milled) {
      @years.push(year.closed(@factor))
      @factor = @factor.next()
      year = Year { from: year.to, to: year.to, so_far: year.so_far }
    }

    value = @mine.block_value(block, @price)
    @blocks.push(block)
    year.to += 1
    year.ore_blocks += Int(is_milled)
    year.cash += value
    year.so_far += value
  }

  @years.push(year.closed(@factor))
}

fn Year.closed(self, factor: Factor) -> Year { Year { ..self, discounted: factor.discount(@cash) } }

pub fn Schedule.totals(self) -> Totals {
  claim are_totals(@mine, @price, @blocks, @years, result)

  proof years_add_up(@mine, @price, @blocks, @years, @years.size)
  ore_blocks = @years.sum(year => year.ore_blocks)
  Totals {
    ore_blocks,
    waste_blocks: @blocks.size - ore_blocks,
    cash: @years.sum(year => year.cash),
    years: @years.size,
    present_value: @years.sum(year => year.discounted),
  }
}

pub fn Schedule.blocks_of(self, year: Year) -> [Block] { @blocks[year.from..year.to] }

// The year in which each block is dug, counting from 1.
pub fn Schedule.years_by_block(self) -> Map<Block, Int> {
  claim @has_numbered(result, @blocks.size)

  var numbers = Map<Block, Int>()
  for at, year in @years {
    invariant @has_numbered(numbers, dug_by(@years, at))

    for position in year.from..year.to {
      invariant @has_numbered(numbers, position)

      numbers[@blocks[position]] = at + 1
    }
  }

  numbers
}

// The map has the first `count` blocks and no others, each with a year that digs it.
spec fn Schedule.has_numbered(self, numbers: Map<Block, Int>, count: Int) -> Bool {
  (every block: Block { numbers.has(block) == @blocks[..count].has(block) })
    and every block, number in numbers {
      1 <= number <= @years.size and @blocks_of(@years[number - 1]).has(block)
    }
}

// What has been dug by the end of a year, counting from 1.
pub fn Schedule.pit_after(self, year: Int) -> Pit {
  require 1 <= year <= @years.size
  claim is_outline(@mine, result, @blocks[..dug_by(@years, year)])

  var depths = List.filled(@mine.ground.width(), 0)
  for block in @blocks[..@years[year - 1].to] {
    depths[block.column] = max(depths[block.column], block.row + 1)
  }

  Pit { depths }
}
