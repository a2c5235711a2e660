// Why pushbacks make up a pit, and why its years add up.
import ./discount { rounds_one_way }
import ./ground { Block }
import ./mine { Mine }
import ./nest { Nest }
import ./promises { never_digs_for_nothing }
import ./pushbacks { pit_prices, pushback }
import ./schedule { Schedule }
import ./schedule_spec {
  adds_up_to, are_planned, are_tallied, blocks_of, cash_of, dug_by, dug_in, precedes_by_join_price,
  is_order, sum_of,
}
import ./spec { price_of_pit }
import ./terms { Price }
import ./years { Dig, Year }

pub proof fn starts_empty(nest: Nest) {
  claim is_order(nest, 0, []) and adds_up_to(nest.mine, [], nest.pit_at(0))

  never_digs_for_nothing(nest)
}

// The pit stays the same from one of its prices up to the next.
pub proof fn same_pit_since(nest: Nest, at: Int, price: Price) {
  require 0 <= at <= pit_prices(nest).size, price_of_pit(pit_prices(nest), at) <= price
  require at == pit_prices(nest).size or price < pit_prices(nest)[at]
  claim nest.pit_at(price) == nest.pit_at(price_of_pit(pit_prices(nest), at))
  decreases price

  if price > price_of_pit(pit_prices(nest), at) { same_pit_since(nest, at, price - 1) }
}

// A pit's blocks and the next pushback are the next pit's blocks.
pub proof fn next_pit_is_ordered(nest: Nest, at: Int, blocks: [Block]) {
  require 0 <= at < pit_prices(nest).size
  require is_order(nest, price_of_pit(pit_prices(nest), at), blocks)
  require adds_up_to(nest.mine, blocks, nest.pit_at(price_of_pit(pit_prices(nest), at)))

  spec price = pit_prices(nest)[at]
  claim price > 0 and is_order(nest, price, blocks + pushback(nest, price))
  claim adds_up_to(nest.mine, blocks + pushback(nest, price), nest.pit_at(price))

  same_pit_since(nest, at, price - 1)
}

pub proof fn one_more(digs: [Dig], dig: Dig, year: Int) {
  claim dug_in(digs + [dig], year)
    == if year == dig.year { dug_in(digs, year) + [dig.block] } else { dug_in(digs, year) }
  claim dug_by(digs + [dig], year)
    == if dig.year <= year { dug_by(digs, year) + [dig.block] } else { dug_by(digs, year) }
}

pub proof fn none_later(digs: [Dig], year: Int) {
  require every dig in digs { dig.year < year }
  claim dug_in(digs, year) == [] and dug_by(digs, year - 1) == blocks_of(digs)
}

pub proof fn splits(digs: [Dig], at: Int, year: Int) {
  require 0 <= at <= digs.size
  claim dug_in(digs, year) == dug_in(digs[..at], year) + dug_in(digs[at..], year)
}

// What's dug by a year's end is that year's blocks and the earlier years'.
proof fn year_adds_on(mine: Mine, price: Price, digs: [Dig], year: Int) {
  require every dig in digs { mine.ground.has(dig.block) }
  claim cash_of(mine, price, dug_by(digs, year))
    == cash_of(mine, price, dug_by(digs, year - 1)) + cash_of(mine, price, dug_in(digs, year))
  claim sum_of(mine, price, dug_by(digs, year), :ore_blocks)
    == sum_of(mine, price, dug_by(digs, year - 1), :ore_blocks)
      + sum_of(mine, price, dug_in(digs, year), :ore_blocks)

  if digs.last() is some(last) {
    before = digs[..digs.size - 1]
    year_adds_on(mine, price, before, year)
    prove digs == before + [last]
    one_more(before, last, year)
    one_more(before, last, year - 1)
  }
}

pub proof fn years_add_up(mine: Mine, price: Price, digs: [Dig], years: [Year], count: Int) {
  require are_tallied(mine, price, digs, years), 0 <= count <= years.size
  require every dig in digs { mine.ground.has(dig.block) }

  spec dug = dug_by(digs, count)
  claim years[..count].sum(year => year.cash) == cash_of(mine, price, dug)
  claim years[..count].sum(year => year.ore_blocks) == sum_of(mine, price, dug, :ore_blocks)

  decreases count

  if count > 0 {
    years_add_up(mine, price, digs, years, count - 1)
    year_adds_on(mine, price, digs, count)
  }
}

// The rules leave no choice, so a pit has the same schedule however it's reached.
pub proof fn only_one_schedule(nest: Nest, best_at: Price, price: Price, a: Schedule, b: Schedule) {
  require a.is_of(nest, best_at, price), b.is_of(nest, best_at, price)
  claim a.digs == b.digs and a.years == b.years

  same_members_sorted(
    blocks_of(a.digs),
    blocks_of(b.digs),
    (x, y) => precedes_by_join_price(nest, x, y),
  )
  digs_agree(nest.mine, price, a.digs, b.digs, a.digs.size)
  prove a.digs == b.digs
  prove a.years.size == b.years.size by {
    none_later(a.digs, a.years.size + 1)
    none_later(b.digs, b.years.size + 1)
  }

  prove every at, year in a.years { year == b.years[at] } by {
    rounds_one_way(
      year.discounted,
      b.years[at].discounted,
      year.cash,
      nest.mine.terms.discount,
      at + 1,
    )
  }
}

proof fn digs_agree(mine: Mine, price: Price, a: [Dig], b: [Dig], count: Int) {
  require every dig in a { mine.ground.has(dig.block) }
  require blocks_of(a) == blocks_of(b), 0 <= count <= a.size
  require are_planned(mine, price, a), are_planned(mine, price, b)
  claim a[..count] == b[..count]
  decreases count

  if count > 0 { digs_agree(mine, price, a, b, count - 1) }
}
