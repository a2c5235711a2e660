// Deals blocks into years, one at a time, and then works out the years' money.
import ./discount { Factor, is_discounted }
import ./ground { Block }
import ./mine { Mine, requires }
import ./schedule_proofs { none_later, one_more, years_add_up }
import ./schedule_spec {
  are_closed, are_planned, are_tallied, can_take, cash_of, dug_by, dug_in, is_first_chance,
  waits_for,
}
import ./terms { Cents, Price, Terms }

// A block, and the year that digs it, counting from 1.
pub data Dig { block: Block, year: Int }

// `so_far` is a year's cash and all the earlier years'.
pub data Year {
  blocks: List<Block> = [],
  ore_blocks: Int = 0,
  cash: Cents = 0,
  so_far: Cents = 0,
  discounted: Cents = 0,
}

pub fn Year.waste_blocks(self) -> Int { @blocks.size - @ore_blocks }

// A block weighs a hundredth of a megatonne, so a limit's units are blocks.
fn Year.has_room(self, terms: Terms, is_milled: Bool) -> Bool {
  @blocks.size < terms.rock_a_year.units and (not is_milled or @ore_blocks < terms.ore_a_year.units)
}

// Puts a block in the first year that can take it.
pub fn place(mine: Mine, price: Price, edit digs: List<Dig>, edit years: List<Year>, block: Block) {
  proved require mine.ground.has(block), every dig in digs { mine.ground.has(dig.block) }
  proved require are_planned(mine, price, digs), are_tallied(mine, price, digs, years)
  claim digs.size == old digs.size + 1
    and digs[..old digs.size] == old digs
    and digs[old digs.size].block == block
  claim are_planned(mine, price, digs)
  claim are_tallied(mine, price, digs, years)
  claim old years.size <= years.size <= old years.size + 1
  claim every at, year in old years { years[at].discounted == year.discounted }

  is_milled = mine.terms.is_milled(mine.ground.at(block), price)
  at = first_chance(mine, years, block, is_milled)
  dig = Dig { block, year: at + 1 }
  proof is_first(mine, price, digs, years, block, at)
  prove every number: Int {
    dug_in(digs + [dig], number)
      == if number == dig.year { dug_in(digs, number) + [block] } else { dug_in(digs, number) }
  } by {
    one_more(digs, dig, number)
  }

  proof none_later(digs, years.size + 1)
  if at == years.size { years.push(Year {}) }
  digs.push(dig)
  edit year = years[at]
  year.blocks.push(block)
  year.ore_blocks += Int(is_milled)
  year.cash += mine.block_value(block, price)
}

// The position of the first year that can take the next block, which may be a new year. It looks
// back from the last year, as far as one that the block has to wait for.
fn first_chance(mine: Mine, years: [Year], block: Block, is_milled: Bool) -> Size {
  proved require every year in years { year.blocks.size > 0 }
  claim result <= years.size
  claim result == years.size or is_open(mine, years, block, is_milled, result)
  claim every at in 0..result { not is_open(mine, years, block, is_milled, at) }

  terms = mine.terms
  var first = years.size
  for at, year in reverse years {
    invariant every later in at..years.size { not holds_up(mine, years[later].blocks, block) }

    // Of the years that it has looked at, `first` is the earliest that has room.
    invariant every sooner in at..first { not years[sooner].has_room(terms, is_milled) }

    if year.has_room(terms, is_milled) { first = at }
    if not terms.keeps_digging or year.blocks.any(other => requires(block, other, terms.rise)) {
      break
    }
  }

  first
}

spec fn holds_up(mine: Mine, blocks: [Block], block: Block) -> Bool {
  any other in blocks { waits_for(mine, block, other) }
}

// A year has room for the block, and no later year digs anything that it has to wait for.
spec fn is_open(mine: Mine, years: [Year], block: Block, is_milled: Bool, at: Int) -> Bool {
  years[at].has_room(mine.terms, is_milled)
    and every later in at + 1..years.size { not holds_up(mine, years[later].blocks, block) }
}

// The years' discounted figures are right for the cash that they had before.
pub spec fn were_discounted(terms: Terms, years: [Year], cash_before: [Cents]) -> Bool {
  cash_before.size <= years.size and every at, cash in cash_before {
    is_discounted(years[at].discounted, cash, terms.discount, at + 1)
  }
}

// Brings each year's cash so far and its discounted cash up to date.
pub fn close_years(
  mine: Mine,
  price: Price,
  digs: [Dig],
  edit years: List<Year>,
  factors: [Factor],
  cash_before: [Cents],
) {
  proved require every dig in digs { mine.ground.has(dig.block) }
  proved require are_tallied(mine, price, digs, years), are_factors(mine.terms, factors, years.size)
  proved require were_discounted(mine.terms, years, cash_before)
  claim years.size == old years.size
  claim are_tallied(mine, price, digs, years)
  claim are_closed(mine, price, digs, years)

  var so_far = 0
  for at in 0..years.size {
    invariant years.size == old years.size and so_far == (old years)[..at].sum(year => year.cash)
    invariant every done in 0..at {
      years[done] == Year {
        ..(old years)[done],
        so_far: years[done].so_far,
        discounted: years[done].discounted,
      }
        and years[done].so_far == cash_of(mine, price, dug_by(digs, done + 1))
        and is_discounted(years[done].discounted, years[done].cash, mine.terms.discount, done + 1)
    }

    proof years_add_up(mine, price, digs, old years, at + 1)
    edit year = years[at]
    so_far += year.cash
    year.so_far = so_far

    // Discounting is slow, and a pushback leaves most years as they were.
    if cash_before.get(at) != year.cash { year.discounted = factors[at + 1].discount(year.cash) }
  }
}

pub spec fn are_factors(terms: Terms, factors: [Factor], years: Int) -> Bool {
  factors.size == years + 1
    and every year, factor in factors { factor.rate == terms.discount and factor.year == year }
}

// Looking back through the years finds the one that the rules give.
proof fn is_first(mine: Mine, price: Price, digs: [Dig], years: [Year], block: Block, first: Int) {
  require mine.ground.has(block), every dig in digs { mine.ground.has(dig.block) }
  require are_tallied(mine, price, digs, years), 0 <= first <= years.size

  spec is_milled = mine.terms.is_milled(mine.ground.at(block), price)

  require first == years.size or is_open(mine, years, block, is_milled, first)
  require every at in 0..first { not is_open(mine, years, block, is_milled, at) }

  claim is_first_chance(mine, price, digs, Dig { block, year: first + 1 })

  prove every year in 1..=first { not can_take(mine, price, digs, block, year) } by {
    open_can_take(mine, price, digs, years, block, year - 1)
  }

  if first < years.size { open_can_take(mine, price, digs, years, block, first) }
}

proof fn open_can_take(
  mine: Mine,
  price: Price,
  digs: [Dig],
  years: [Year],
  block: Block,
  at: Int,
) {
  require mine.ground.has(block), every dig in digs { mine.ground.has(dig.block) }
  require are_tallied(mine, price, digs, years), 0 <= at < years.size

  spec is_milled = mine.terms.is_milled(mine.ground.at(block), price)
  claim can_take(mine, price, digs, block, at + 1) == is_open(mine, years, block, is_milled, at)

  if can_take(mine, price, digs, block, at + 1) {
    prove every later in at + 1..years.size { not holds_up(mine, years[later].blocks, block) } by {
      holds_up_its_digs(mine, digs, later + 1, block)
    }
  }

  if is_open(mine, years, block, is_milled, at) {
    prove every dig in digs { dig.year <= at + 1 or not waits_for(mine, block, dig.block) } by {
      prove years[dig.year - 1].blocks == dug_in(digs, dig.year)
    }
  }
}

proof fn holds_up_its_digs(mine: Mine, digs: [Dig], year: Int, block: Block) {
  claim holds_up(mine, dug_in(digs, year), block)
    == any dig in digs { dig.year == year and waits_for(mine, block, dig.block) }
}
