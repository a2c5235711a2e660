// Two slow ways to find the best pit, written from the brief. They know nothing of floors, and they
// share no code with the search. There are slow ways to schedule a pit and to find the held one
// too, written from their tickets.
import big
import graph
import ./ground { Block }
import ./mine { Mine }
import ./nest { Nest }
import ./terms { Price }

pub fn rock_blocks(mine: Mine) -> List<Block> {
  mine.ground.blocks().filter(block => mine.ground.at(block) != :air)
}

pub fn value_in_cents(mine: Mine, block: Block, price: Int) -> Int {
  terms = mine.terms
  grade = match mine.ground.at(block) {
    :low => terms.low.units
    :medium => terms.medium.units
    :high => terms.high.units
    :bonanza => terms.bonanza.units
    else => 0
  }

  copper_grams = 10_000 * 1_000_000 * grade / 10_000 * terms.recovery / 100
  digging = 10_000 * (terms.mining.units + terms.hauling.units * max(0, block.row - 5))
  if_milled = copper_grams * price * 100 / 1_000_000 - 10_000 * terms.processing.units - digging
  max(if_milled, -digging)
}

pub fn must_come_off(mine: Mine, above: Block, below: Block) -> Bool {
  meters_up = (below.row - above.row) * 10
  meters_up > 0 and (above.column - below.column).abs() <= meters_up / mine.terms.rise
}

// Every set of blocks that keeps the rules. Going from the top down, a block can join any set that
// already has all that it needs.
pub fn allowed_pits(mine: Mine) -> List<List<Block>> {
  blocks = rock_blocks(mine)
  var pits: List<List<Block>> = [[]]
  for block in blocks.sorted_by(block => block.row) {
    if mine.ground.at(block) == :protected { continue }
    needed = blocks.filter(above => must_come_off(mine, above, block))
    pits += pits.filter(pit => needed.all(above => pit.has(above))).map(pit => pit + [block])
  }

  pits
}

// Of the most valuable pits, the one with the fewest blocks.
pub fn best_by_trying(mine: Mine, pits: [List<Block>], price: Int) -> List<Block> {
  best = pits.min_by(pit => (-pit.sum(block => value_in_cents(mine, block, price)), pit.size))
  (best else []).sorted_by(block => (block.column, block.row))
}

// The same pit, as the minimum cut of a network. Capacities are in whole dollars, so the price has
// to be a multiple of 100.
pub fn best_by_cutting(mine: Mine, price: Int) -> List<Block> {
  require price % 100 == 0

  blocks = rock_blocks(mine)
  (source, sink) = (blocks.size, blocks.size + 1)
  var edges = List<(Int, Int)>(), capacities = List<u32>()
  for node, block in blocks {
    dollars = value_in_cents(mine, block, price) / 100
    is_protected = mine.ground.at(block) == :protected
    edges.push(if dollars > 0 { (source, node) } else { (node, sink) })
    capacities.push(if is_protected { u32.max_value() } else { u32(dollars.abs()) })
    for other, above in blocks {
      if must_come_off(mine, above, block) {
        edges.push((node, other))
        capacities.push(u32.max_value())
      }
    }
  }

  network = graph.Network.from_edges(blocks.size + 2, edges) else panic("every node exists")
  is_dug = network.max_flow(source, sink, capacities).is_source_side
  var pit = List<Block>()
  for node, block in blocks {
    if is_dug[node] { pit.push(block) }
  }

  pit
}

// The rock of each different pit that's best at some price, from the smallest, but not the empty
// one.
pub fn pit_rows(nest: Nest) -> List<List<Block>> {
  rock = rock_blocks(nest.mine)
  prices = Set.of(rock.filter_map(block => nest.join_price(block))).keys().sorted()
  prices.map(price => nest.pit_at(price)).map(pit => rock.filter(block => pit.has(block)))
}

// The row with the fewest blocks that are in it or in `chosen` but not in both, and then the
// smallest.
pub fn nearest_row(nest: Nest, chosen: [Block]) -> List<Block> {
  wanted = Set.of(chosen)
  pit_rows(nest).min_by(row => {
    shared = row.count(block => wanted.has(block))
    (row.size + chosen.size - 2 * shared, row.size)
  }) else []
}

// Milling is worth it when it leaves a block worth more than its digging costs.
pub fn is_milled(mine: Mine, block: Block, price: Int) -> Bool {
  value_in_cents(mine, block, price) > value_in_cents(mine, block, 0)
}

// The blocks of each year, for the pit that's best at `best_at`.
pub fn years_by_trying(nest: Nest, best_at: Price, price: Price) -> List<List<Block>> {
  (mine, pit) = (nest.mine, nest.pit_at(best_at))
  order = rock_blocks(mine)
    .filter(block => pit.has(block))
    .sorted_by(block => (nest.join_price(block) else panic("it's dug"), block.row, block.column))
  if mine.terms.keeps_digging { return years_passing_over(mine, order, price) }
  var years = List<List<Block>>()
  for block in order {
    if edit years.last() is some(year) and keeps_limits(mine, year + [block], price) {
      year.push(block)
    } else {
      years.push([block])
    }
  }

  years
}

// Each year goes through all that's left. It passes over ore that the mill has no room for, and any
// block that lies under one that it has passed over.
fn years_passing_over(mine: Mine, order: [Block], price: Price) -> List<List<Block>> {
  var years = List<List<Block>>(), left = order.list()
  while not left.is_empty() {
    var year = List<Block>(), passed = List<Block>()
    for block in left {
      if keeps_limits(mine, year + [block], price)
          and not passed.any(above => must_come_off(mine, above, block)) {
        year.push(block)
      } else {
        passed.push(block)
      }
    }

    years.push(year)
    left = passed
  }

  years
}

pub fn keeps_limits(mine: Mine, year: [Block], price: Int) -> Bool {
  ore = year.count(block => is_milled(mine, block, price))
  year.size * 10_000 <= mine.terms.rock_a_year.units * 1_000_000 / 100
    and ore * 10_000 <= mine.terms.ore_a_year.units * 1_000_000 / 100
}

// Dividing a year at a time, and rounding down each time, rounds the whole quotient down. So this
// counts the half cents, and an odd one makes a whole.
pub fn discounted_by_years(cash: Int, rate: Int, years: Int) -> Int {
  var halves = big.Integer.from_int(2 * cash.abs())
  for _ in 0..years { halves = halves.mul_int(100) }
  for _ in 0..years {
    halves =
      halves.div_rem_floor(big.Integer.from_int(100 + rate))?.quotient else panic("it's not 0")
  }

  cash.sign() * ((halves.to_int() else panic("it's small")) + 1) / 2
}
