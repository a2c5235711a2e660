// The year in which each block of a pit is dug, and the money that each year brings.
import ./discount { Factor }
import ./ground { Block }
import ./mine { Mine, Pit }
import ./nest { Nest }
import ./pushbacks { pit_prices, pushback }
import ./schedule_proofs { next_pit_is_ordered, same_pit_since, starts_empty, years_add_up }
import ./schedule_spec {
  adds_up_to, are_planned, are_tallied, are_totals, blocks_of, dug_by, is_order, is_outline,
  is_schedule,
}
import ./spec { price_of_pit }
import ./terms { Cents, Price }
import ./years { Dig, Year, are_factors, close_years, place, were_discounted }

pub data Totals {
  ore_blocks: Int,
  waste_blocks: Int,
  cash: Cents,
  years: Size,
  present_value: Cents,
}

// The digs are in the order that each year goes through them. Their blocks are valued and milled at
// `price`.
pub type Schedule {
  pub readonly mine: Mine,
  pub readonly price: Price,
  pub readonly digs: List<Dig>,
  pub readonly years: List<Year>,
  // There's one for each year from 0, kept since they're slow to work out afresh.
  factors: List<Factor>,
}
  claim every dig in @digs { @mine.ground.has(dig.block) }
  claim is_schedule(@mine, @price, @digs, @years)
  claim are_factors(@mine.terms, @factors, @years.size)

pub fn Schedule.new(take mine: Mine, price: Price) -> Schedule {
  claim identical(result.mine, mine) and result.price == price and result.digs.is_empty()

  Schedule { factors: [Factor(mine.terms.discount)], mine, price, digs: [], years: [] }
}

// For the pit that's best at `best_at`, when copper sells for `price`.
pub fn Schedule.of_pit(nest: Nest, best_at: Price, price: Price) -> Schedule {
  claim result.is_of(nest, best_at, price)

  var schedule = Schedule(nest.mine, price)
  prices = pit_prices(nest)
  proof starts_empty(nest)
  for at, joins_at in prices {
    invariant schedule.is_of(nest, price_of_pit(prices, at), price)

    if joins_at > best_at {
      proof same_pit_since(nest, at, best_at)
      return schedule
    }

    proof next_pit_is_ordered(nest, at, blocks_of(schedule.digs))
    schedule.dig(pushback(nest, joins_at))
  }

  proof same_pit_since(nest, prices.size, best_at)
  schedule
}

pub spec fn Schedule.is_of(self, nest: Nest, best_at: Price, price: Price) -> Bool {
  identical(@mine, nest.mine)
    and @price == price
    and is_order(nest, best_at, blocks_of(@digs))
    and adds_up_to(nest.mine, blocks_of(@digs), nest.pit_at(best_at))
}

// Digs some more blocks. A block's year depends only on those before it in the order, so none of
// them has to move.
pub fn Schedule.dig(edit self, blocks: [Block]) {
  proved require every block in blocks { @mine.ground.has(block) }
  claim identical(@mine, old @mine) and @price == old @price
  claim blocks_of(@digs) == blocks_of(old @digs) + blocks

  cash_before = @years.map(year => year.cash)
  for block in blocks {
    invariant identical(@mine, old @mine) and @price == old @price

    // The years' blocks and cash stay right throughout, but the money that follows from them is
    // stale until they're closed.
    invariant are_planned(@mine, @price, @digs) and are_tallied(@mine, @price, @digs, @years)
    invariant were_discounted(@mine.terms, @years, cash_before)

    place(@mine, @price, edit @digs, edit @years, block)
    if @factors.size == @years.size { @factors.push(@factors[@years.size - 1].next()) }
  }

  close_years(@mine, @price, @digs, edit @years, @factors, cash_before)
}

pub fn Schedule.totals(self) -> Totals {
  claim are_totals(@mine, @price, blocks_of(@digs), @years, result)

  proof years_add_up(@mine, @price, @digs, @years, @years.size)
  ore_blocks = @years.sum(year => year.ore_blocks)
  Totals {
    ore_blocks,
    waste_blocks: @digs.size - ore_blocks,
    cash: @years.sum(year => year.cash),
    years: @years.size,
    present_value: @years.sum(year => year.discounted),
  }
}

// The year in which each block is dug, counting from 1.
pub fn Schedule.years_by_block(self) -> Map<Block, Int> {
  claim every block: Block { result.has(block) == blocks_of(@digs).has(block) }
  claim every block, number in result {
    1 <= number <= @years.size and @years[number - 1].blocks.has(block)
  }

  Map.of(@digs, dig => (dig.block, dig.year))
}

// What has been dug by the end of a year, counting from 1.
pub fn Schedule.pit_after(self, year: Int) -> Pit {
  require 1 <= year <= @years.size
  claim is_outline(@mine, result, dug_by(@digs, year))

  var depths = List.filled(@mine.ground.width(), 0)
  for block in @digs.filter(dig => dig.year <= year).map(dig => dig.block) {
    depths[block.column] = max(depths[block.column], block.row + 1)
  }

  Pit { depths }
}
