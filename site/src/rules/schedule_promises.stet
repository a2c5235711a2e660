// The harms that a schedule must never do, stated apart from the rules that prevent them.
import ./ground { Block }
import ./ledger { Ledger }
import ./ledger_spec { amount }
import ./mine { Mine }
import ./nest { Nest, pits_nest }
import ./pushbacks { pit_prices, pushback }
import ./schedule { Schedule }
import ./schedule_proofs { one_more, splits, years_add_up }
import ./schedule_spec {
  blocks_of, cash_of, can_take, dug_by, dug_in, precedes_by_join_price, is_first_chance,
  keeps_limits, sum_of,
}
import ./spec { is_rock }
import ./terms { Price, Terms }
import ./years { Dig }

// At every year's end, what has been dug keeps the slope rule and spares protected ground.
pub proof fn never_undercuts(
  schedule: Schedule,
  nest: Nest,
  best_at: Price,
  year: Int,
  block: Block,
  other: Block,
) {
  require schedule.is_of(nest, best_at, schedule.price)

  require 0 <= year <= schedule.years.size

  spec dug = dug_by(schedule.digs, year)

  require dug.has(block)

  claim nest.mine.ground.at(block) != :protected
  claim if is_rock(nest.mine, other) and spec.requires(block, other, nest.mine.terms.rise) {
    dug.has(other)
  }

  prove blocks_of(schedule.digs).has(block) and spec.is_dug(nest.mine, nest.pit_at(best_at), block)
  if is_rock(nest.mine, other)
      and spec.requires(block, other, nest.mine.terms.rise)
      and other != block {
    wedge_goes_first(nest, best_at, block, other)
    prove blocks_of(schedule.digs).has(other)
  }
}

proof fn wedge_goes_first(nest: Nest, best_at: Price, block: Block, other: Block) {
  require spec.is_dug(nest.mine, nest.pit_at(best_at), block), nest.mine.ground.has(other)
  require spec.requires(block, other, nest.mine.terms.rise), other != block
  claim precedes_by_join_price(nest, other, block)

  if nest.join_price(block) is some(from) { prove spec.is_dug(nest.mine, nest.pit_at(from), block) }
}

// The outline of a year's end has just the rock that has been dug by then.
pub proof fn never_outlines_undug_rock(
  schedule: Schedule,
  nest: Nest,
  best_at: Price,
  year: Int,
  block: Block,
) {
  require schedule.is_of(nest, best_at, schedule.price)

  require 1 <= year <= schedule.years.size, is_rock(nest.mine, block)

  claim schedule.pit_after(year).has(block) == dug_by(schedule.digs, year).has(block)

  depth = schedule.pit_after(year).depths[block.column]
  if block.row < depth {
    never_undercuts(schedule, nest, best_at, year, Block { ..block, row: depth - 1 }, block)
  }
}

// Each block of the pit is dug in exactly one year, and no other block is dug at all.
pub proof fn never_skips_or_repeats(schedule: Schedule, nest: Nest, best_at: Price, block: Block) {
  require schedule.is_of(nest, best_at, schedule.price)
  claim schedule.years.sum(year => year.blocks.count(dug => dug == block))
    == Int(is_rock(nest.mine, block) and nest.pit_at(best_at).has(block))

  years_cover(schedule, block, schedule.years.size)
  listed_once(blocks_of(schedule.digs), block)
}

proof fn years_cover(schedule: Schedule, block: Block, count: Int) {
  require 0 <= count <= schedule.years.size
  claim schedule.years[..count].sum(year => year.blocks.count(dug => dug == block))
    == dug_by(schedule.digs, count).count(dug => dug == block)
  decreases count

  if count > 0 {
    years_cover(schedule, block, count - 1)
    counts_add_on(schedule.digs, block, count)
  }
}

proof fn counts_add_on(digs: [Dig], block: Block, year: Int) {
  claim dug_by(digs, year).count(dug => dug == block)
    == dug_by(digs, year - 1).count(dug => dug == block)
      + dug_in(digs, year).count(dug => dug == block)

  if digs.last() is some(last) {
    before = digs[..digs.size - 1]
    counts_add_on(before, block, year)
    prove digs == before + [last]
    one_more(before, last, year)
    one_more(before, last, year - 1)
  }
}

proof fn listed_once(blocks: [Block], block: Block) {
  require every later in 0..blocks.size {
    every earlier in 0..later { blocks[earlier] != blocks[later] }
  }

  claim blocks.count(other => other == block) == Int(blocks.has(block))

  if blocks.size > 0 { listed_once(blocks[..blocks.size - 1], block) }
}

// With the switch off, the blocks are dug strictly in order, and a year ends only when the next
// would break a limit.
pub proof fn never_ends_a_year_early(schedule: Schedule, at: Int) {
  require not schedule.mine.terms.keeps_digging, 0 < at < schedule.digs.size

  spec last = schedule.digs[at - 1]
  spec next = schedule.digs[at]
  claim next.year == last.year or next.year == last.year + 1
  claim if next.year != last.year {
    not keeps_limits(
      schedule.mine,
      schedule.price,
      schedule.years[last.year - 1].blocks + [next.block],
    )
  }

  (mine, digs) = (schedule.mine, schedule.digs)
  if next.year > last.year {
    // The last block's year had no room for this one, and the year after it was still empty.
    prove is_first_chance(mine, schedule.price, digs[..at - 1], last)
    prove not can_take(mine, schedule.price, digs[..at], next.block, last.year)
    prove dug_in(digs[..at], last.year + 1) + [next.block] == [next.block]
    prove can_take(mine, schedule.price, digs[..at], next.block, last.year + 1)

    // All the rest wait for this block, so that year took nothing more.
    prove every later in at..digs.size { digs[later].year > last.year }
    prove dug_in(digs[at..], last.year) == []
    splits(digs, at, last.year)
  }
}

// The years' cash adds up exactly to the pit's value, and their ore and waste to its ledger's.
pub proof fn never_loses_a_cent(schedule: Schedule, nest: Nest, best_at: Price, ledger: Ledger) {
  spec price = schedule.price

  require schedule.is_of(nest, best_at, price)
  require ledger == Ledger.of_pit(nest.mine, nest.pit_at(best_at), price)

  claim schedule.years.sum(year => year.cash) == spec.value(nest.mine, price, nest.pit_at(best_at))
  claim schedule.totals().cash == ledger.value()
  claim schedule.totals().ore_blocks == ledger.ore_blocks
  claim schedule.totals().waste_blocks == ledger.waste_blocks

  lines_agree(nest.mine, price, blocks_of(schedule.digs))
  years_add_up(nest.mine, price, schedule.digs, schedule.years, schedule.years.size)
  prove sum_of(nest.mine, price, blocks_of(schedule.digs), :sales) == amount(ledger, :sales)
  prove sum_of(nest.mine, price, blocks_of(schedule.digs), :digging) == amount(ledger, :digging)
  prove sum_of(nest.mine, price, blocks_of(schedule.digs), :milling) == amount(ledger, :milling)
}

proof fn lines_agree(mine: Mine, price: Price, blocks: [Block]) {
  require every block in blocks { is_rock(mine, block) }
  claim cash_of(mine, price, blocks)
    == sum_of(mine, price, blocks, :sales)
      - sum_of(mine, price, blocks, :digging)
      - sum_of(mine, price, blocks, :milling)
  claim blocks.size == sum_of(mine, price, blocks, :blocks)

  if blocks.size > 0 { lines_agree(mine, price, blocks[..blocks.size - 1]) }
}

// No pit is listed that has no more rock than the one before it.
pub proof fn never_lists_a_pit_twice(nest: Nest, price: Price) {
  require pit_prices(nest).has(price)
  claim pushback(nest, price).size > 0

  (inner, outer) = (nest.pit_at(price - 1), nest.pit_at(price))
  pits_nest(nest, price - 1, price)
  prove Ledger.of_pit(nest.mine, outer, price).value()
    > Ledger.of_pit(nest.mine, inner, price).value()
}

// The yearly limits, the discount rate and the switch never change a pit.
pub proof fn pace_never_moves_a_pit(a: Nest, b: Nest, price: Price) {
  spec paced = b.mine.terms

  require identical(a.mine.ground, b.mine.ground)
  require identical(paced, Terms {
    ..a.mine.terms,
    rock_a_year: paced.rock_a_year,
    ore_a_year: paced.ore_a_year,
    discount: paced.discount,
    keeps_digging: paced.keeps_digging,
  })

  claim a.pit_at(price) == b.pit_at(price)

  (first, second) = (a.pit_at(price), b.pit_at(price))
  prove spec.value(a.mine, price, first) == spec.value(b.mine, price, first)
  prove spec.value(a.mine, price, second) == spec.value(b.mine, price, second)
  prove spec.is_allowed(a.mine, second) and spec.is_allowed(b.mine, first)
  prove spec.beats(a.mine, price, first, second) and spec.beats(b.mine, price, second, first)
}
