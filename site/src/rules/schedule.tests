import ./helpers { mine_of, random_mine }
import ./models
import ./terms { Discount, Hundredths, Rise, Terms }

// Few enough blocks that a small pit takes several years.
type Pace = Int where 10 <= it <= 25

fn paced(rock: Pace, ore: Pace, discount: Discount, rise: Rise) -> Terms {
  Terms { rock_a_year: Hundredths.units(rock), ore_a_year: Hundredths.units(ore), discount, rise }
}

fn blocks_by_year(schedule: Schedule) -> List<List<Block>> {
  schedule.years.map(year => year.blocks)
}

test "a year ends when its next block would break a limit, and not before" {
  // All of it joins at one price. The mill is full after ten blocks, but waste can still be dug.
  terms = Terms { hauling: 0, rise: 28, ore_a_year: 0.10 }
  nest = Nest(mine_of(["xhhhhhhhhhhhhx"], terms: terms))
  expect Schedule.of_pit(nest, 9000, 9000).years.map(year => year.blocks.size) == [10, 2]

  // At $1,000 none of it is milled, so the mill's limit doesn't count.
  expect Schedule.of_pit(nest, 9000, 1000).years.map(year => (year.blocks.size, year.cash))
    == [(12, -420_000_00)]
}

test "waste goes on being dug once the mill is full" {
  terms = Terms { rise: 28, ore_a_year: 0.10 }
  nest = Nest(mine_of(["xbbbbbbbbbb.x", "x..........hx"], terms: terms))
  expect Schedule.of_pit(nest, 9000, 9000).years.map(year => (year.ore_blocks, year.waste_blocks()))
    == [(10, 1), (1, 0)]
}

test "with the switch on, a year passes over ore and the waste under it, and takes other waste" {
  // At $1,000 only the bonanza is milled, and its eleventh block has to wait.
  terms = Terms { rise: 28, ore_a_year: 0.10, keeps_digging: true }
  nest = Nest(mine_of(["xbbbbbbbbbbb.x", "x.........hhhx"], terms: terms))
  years = blocks_by_year(Schedule.of_pit(nest, 9000, 1000))
  expect years.map(year => year.map(block => (block.column, block.row)))
    == [List.filled_by(10, at => (at + 1, 0)) + [(10, 1), (12, 0), (12, 1)], [(11, 0), (11, 1)]]
}

test "an empty pit has no years" {
  schedule = Schedule.of_pit(Nest(mine_of(["x.h.x"])), 0, 9000)
  expect schedule.totals()
    == Totals { ore_blocks: 0, waste_blocks: 0, cash: 0, years: 0, present_value: 0 }
}

test "the years are the model's" (
  seed: u64,
  rock: Pace,
  ore: Pace,
  rate: Discount,
  rise: Rise,
  price: Price,
) {
  terms = Terms { ..paced(rock, ore, rate, rise), keeps_digging: each(false, true) }
  mine = random_mine(seed, 30, 7, terms)
  (nest, best_at) = (Nest(mine), Price(each(5000, 20_000)))
  schedule = Schedule.of_pit(nest, best_at, price)
  expect blocks_by_year(schedule) == models.years_by_trying(nest, best_at, price)
  var so_far = 0
  for at, year in schedule.years {
    blocks = year.blocks
    cash = blocks.sum(block => models.value_in_cents(mine, block, price))
    so_far += cash
    expect year.ore_blocks == blocks.count(block => models.is_milled(mine, block, price))
    expect (year.cash, year.so_far) == (cash, so_far)
    expect year.discounted == models.discounted_by_years(cash, rate, at + 1)
  }
}

test "no block is dug before the rock that lies over it" (seed: u64, rise: Rise) {
  mine = random_mine(seed, 16, 7, Terms { rise, keeps_digging: each(false, true) })
  var left = models.rock_blocks(mine)
  for block in Schedule.of_pit(Nest(mine), 20_000, 9000).years.flat_map(year => year.blocks) {
    expect left.has(block) and mine.ground.at(block) != :protected
    expect not left.any(above => models.must_come_off(mine, above, block))
    left.retain(other => other != block)
  }
}

test "the switch never puts a block in a later year, or changes the ore, the waste or the value" (
  seed: u64,
  rock: Pace,
  rise: Rise,
  price: Price,
) {
  terms = paced(rock, 10, 10, rise)
  [off, on] = [false, true].map(keeps_digging => {
    Schedule.of_pit(Nest(random_mine(seed, 30, 7, Terms { ..terms, keeps_digging })), 20_000, price)
  }) else panic("there are two")

  years = on.years_by_block()
  expect years.size == off.digs.size
  expect off.digs.all(dig => years.get(dig.block) is some(year) and year <= dig.year)
  (before, after) = (off.totals(), on.totals())
  expect before == Totals { ..after, years: before.years, present_value: before.present_value }
}
