// What turning on "Keep digging when the mill is full" must never do.
import ./ground { Block }
import ./mine { Mine }
import ./nest { Nest }
import ./schedule { Schedule }
import ./schedule_promises { pace_never_moves_a_pit }
import ./schedule_proofs { one_more }
import ./schedule_spec {
  are_planned, blocks_of, can_take, dug_in, precedes_by_join_price, is_order, keeps_limits, sum_of,
}
import ./spec
import ./terms { Price, Terms }
import ./years { Dig }

// The same mine, with the switch off and then on.
spec fn is_switched(off: Mine, on: Mine) -> Bool {
  identical(off.ground, on.ground)
    and not off.terms.keeps_digging
    and identical(on.terms, Terms { ..off.terms, keeps_digging: true })
}

// No block is dug in a later year, and the pit's ore, waste and value stay as they were.
pub proof fn never_delays_a_block(
  off: Nest,
  on: Nest,
  best_at: Price,
  price: Price,
  before: Schedule,
  after: Schedule,
) {
  require is_switched(off.mine, on.mine)
  require before.is_of(off, best_at, price), after.is_of(on, best_at, price)
  claim after.digs.size == before.digs.size
  claim every at, dig in after.digs {
    dig.block == before.digs[at].block and dig.year <= before.digs[at].year
  }

  claim after.totals().ore_blocks == before.totals().ore_blocks
  claim after.totals().waste_blocks == before.totals().waste_blocks
  claim after.totals().cash == before.totals().cash

  same_order(off, on, best_at, blocks_of(before.digs), blocks_of(after.digs))
  none_is_later(off.mine, on.mine, price, before.digs, after.digs, before.digs.size)
}

proof fn same_order(off: Nest, on: Nest, best_at: Price, a: [Block], b: [Block]) {
  require is_switched(off.mine, on.mine), is_order(off, best_at, a), is_order(on, best_at, b)
  claim a == b

  pace_never_moves_a_pit(off, on, best_at)
  prove every block in b { off.join_price(block) == on.join_price(block) } by {
    same_join_price(off, on, block)
  }

  prove is_order(off, best_at, b)
  same_members_sorted(a, b, (x, y) => precedes_by_join_price(off, x, y))
}

proof fn same_join_price(off: Nest, on: Nest, block: Block) {
  require is_switched(off.mine, on.mine), off.mine.ground.has(block)
  claim off.join_price(block) == on.join_price(block)

  if off.join_price(block) is some(from) { pace_never_moves_a_pit(off, on, from) }
  if on.join_price(block) is some(from) { pace_never_moves_a_pit(off, on, from) }
}

// If none before it is later, the year that took a block with the switch off can still take it.
proof fn none_is_later(off: Mine, on: Mine, price: Price, a: [Dig], b: [Dig], count: Int) {
  require is_switched(off, on), every dig in a { off.ground.has(dig.block) }
  require blocks_of(a) == blocks_of(b), 0 <= count <= a.size
  require are_planned(off, price, a), are_planned(on, price, b)
  claim every at in 0..count { b[at].year <= a[at].year }
  decreases count

  if count > 0 {
    last = count - 1
    none_is_later(off, on, price, a, b, last)
    can_still_take(off, on, price, a[..last], b[..last], a[last].block, a[last].year)
  }
}

proof fn can_still_take(
  off: Mine,
  on: Mine,
  price: Price,
  a: [Dig],
  b: [Dig],
  block: Block,
  year: Int,
) {
  require is_switched(off, on), off.ground.has(block), every dig in a { off.ground.has(dig.block) }
  require a.size == b.size,
    every at, dig in b { dig.block == a[at].block and dig.year <= a[at].year }
  require can_take(off, price, a, block, year)
  claim can_take(on, price, b, block, year)

  no_fuller(off, on, price, a, b, year)
}

// That year has only lost blocks, to earlier years.
proof fn no_fuller(off: Mine, on: Mine, price: Price, a: [Dig], b: [Dig], year: Int) {
  require is_switched(off, on), every dig in a { off.ground.has(dig.block) }
  require a.size == b.size,
    every at, dig in b { dig.block == a[at].block and dig.year <= a[at].year <= year }
  claim dug_in(b, year).size <= dug_in(a, year).size
  claim sum_of(on, price, dug_in(b, year), :ore_blocks)
    <= sum_of(off, price, dug_in(a, year), :ore_blocks)

  if a.size > 0 {
    last = a.size - 1
    no_fuller(off, on, price, a[..last], b[..last], year)
    prove a == a[..last] + [a[last]] and b == b[..last] + [b[last]]
    one_more(a[..last], a[last], year)
    one_more(b[..last], b[last], year)
  }
}

// A year leaves a block only if it would break a limit, or has rock in its wedge that's left too.
pub proof fn never_stands_idle(schedule: Schedule, year: Int, at: Int) {
  spec mine = schedule.mine

  require mine.terms.keeps_digging, 0 <= at < schedule.digs.size

  spec left = schedule.digs[at]

  require 1 <= year < left.year

  claim not keeps_limits(mine, schedule.price, schedule.years[year - 1].blocks + [left.block])
    or any other in schedule.digs[..at] {
      other.year > year and spec.requires(left.block, other.block, mine.terms.rise)
    }

  (digs, price) = (schedule.digs, schedule.price)
  prove not can_take(mine, price, digs[..at], left.block, year)
  fewer_keep_limits(mine, price, dug_in(digs[..at], year), dug_in(digs[at..], year), left.block)
}

proof fn fewer_keep_limits(mine: Mine, price: Price, first: [Block], rest: [Block], block: Block) {
  require mine.ground.has(block),
    every other in first { mine.ground.has(other) },
    every other in rest { mine.ground.has(other) }
  claim if keeps_limits(mine, price, first + rest + [block]) {
    keeps_limits(mine, price, first + [block])
  }
}
