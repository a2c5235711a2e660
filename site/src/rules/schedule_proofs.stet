// Why pushbacks make up a pit, and why its years add up.
import ./discount { rounds_one_way }
import ./ground { Block }
import ./mine { Mine }
import ./nest { Nest }
import ./promises { never_digs_for_nothing }
import ./pushbacks { pit_prices, pushback }
import ./schedule { Schedule, Year }
import ./schedule_spec {
  adds_up_to, are_years, cash_of, dug_by, goes_first, is_order, is_schedule, keeps_limits, sum_of,
}
import ./terms { Price }

// The price of the pit before the one at this position, which for the first is the empty pit's.
pub spec fn price_before(prices: [Price], at: Int) -> Price {
  if at == 0 { 0 } else { prices[at - 1] }
}

pub proof fn starts_empty(nest: Nest) {
  claim is_order(nest, 0, []) and adds_up_to(nest.mine, [], nest.pit_at(0))

  never_digs_for_nothing(nest)
}

// The pit stays the same from one of its prices up to the next.
pub proof fn same_pit_since(nest: Nest, at: Int, price: Price) {
  require 0 <= at <= pit_prices(nest).size, price_before(pit_prices(nest), at) <= price
  require at == pit_prices(nest).size or price < pit_prices(nest)[at]
  claim nest.pit_at(price) == nest.pit_at(price_before(pit_prices(nest), at))
  decreases price

  if price > price_before(pit_prices(nest), at) { same_pit_since(nest, at, price - 1) }
}

// A pit's blocks and the next pushback are the next pit's blocks.
pub proof fn next_pit_is_ordered(nest: Nest, at: Int, blocks: [Block]) {
  require 0 <= at < pit_prices(nest).size
  require is_order(nest, price_before(pit_prices(nest), at), blocks)
  require adds_up_to(nest.mine, blocks, nest.pit_at(price_before(pit_prices(nest), at)))

  spec price = pit_prices(nest)[at]
  claim price > 0 and is_order(nest, price, blocks + pushback(nest, price))
  claim adds_up_to(nest.mine, blocks + pushback(nest, price), nest.pit_at(price))

  same_pit_since(nest, at, price - 1)
}

pub proof fn years_add_up(mine: Mine, price: Price, blocks: [Block], years: [Year], count: Int) {
  require are_years(mine, price, blocks, years), 0 <= count <= years.size
  require every block in blocks { mine.ground.has(block) }

  spec dug = blocks[..dug_by(years, count)]
  claim years[..count].sum(year => year.cash) == cash_of(mine, price, dug)
  claim years[..count].sum(year => year.ore_blocks) == sum_of(mine, price, dug, :ore_blocks)

  decreases count

  if count > 0 { years_add_up(mine, price, blocks, years, count - 1) }
}

// The rules leave no choice, so a pit has the same schedule however it's reached.
pub proof fn only_one_schedule(
  nest: Nest,
  pit_price: Price,
  price: Price,
  a: Schedule,
  b: Schedule,
) {
  require a.is_of(nest, pit_price, price), b.is_of(nest, pit_price, price)
  claim a.blocks == b.blocks and a.years == b.years

  same_members_sorted(a.blocks, b.blocks, (x, y) => goes_first(nest, x, y))
  years_agree(nest.mine, price, a.blocks, a.years, b.years, min(a.years.size, b.years.size))
}

proof fn years_agree(mine: Mine, price: Price, blocks: [Block], a: [Year], b: [Year], count: Int) {
  require is_schedule(mine, price, blocks, a), is_schedule(mine, price, blocks, b)
  require every block in blocks { mine.ground.has(block) }
  require 0 <= count <= min(a.size, b.size)
  claim a[..count] == b[..count]
  decreases count

  if count > 0 {
    years_agree(mine, price, blocks, a, b, count - 1)
    (first, second) = (a[count - 1], b[count - 1])
    if first.to != second.to {
      fewer_keep_limits(
        mine,
        price,
        blocks,
        first.from,
        min(first.to, second.to) + 1,
        max(first.to, second.to),
      )
    }

    rounds_one_way(first.discounted, second.discounted, first.cash, mine.terms.discount, count)
  }
}

proof fn fewer_keep_limits(
  mine: Mine,
  price: Price,
  blocks: [Block],
  from: Int,
  sooner: Int,
  to: Int,
) {
  require every block in blocks { mine.ground.has(block) }
  require 0 <= from <= sooner <= to <= blocks.size, keeps_limits(mine, price, blocks[from..to])
  claim keeps_limits(mine, price, blocks[from..sooner])
  decreases to - sooner

  if sooner < to { fewer_keep_limits(mine, price, blocks, from, sooner, to - 1) }
}
