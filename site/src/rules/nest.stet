// The best pit at every price. A higher price never makes a block worth less, so each of these pits
// holds all those before it.
import ./floors { Floor, highest_floor, lowest_floor, pit_above }
import ./ground { Block, block_size }
import ./mine { Mine, Pit }
import ./nest_proofs {
  beats_all, best_between_is_best, best_floor_gives_best_pit, best_floors_nest, one_floor_gives_pit,
  stays_best,
}
import ./search { best_floor }
import ./spec
import ./terms { Price, max_price }

// A floor that's the best at every price in `from..=to`.
pub data Shell { from: Price, to: Price, floor: Floor }

pub type Nest { pub readonly mine: Mine, pub readonly shells: List<Shell> }
  claim @mine.is_modest() and reach(@mine, @shells, max_price)

// The shells cover each price from 0 to `price`, in order, and each has a floor of its own.
spec fn reach(mine: Mine, shells: [Shell], price: Int) -> Bool {
  shells.size > 0
    and shells[0].from == 0
    and shells[shells.size - 1].to == price
    and (every at in 1..shells.size { shells[at].from == shells[at - 1].to + 1 })
    and (every at in 1..shells.size { shells[at].floor != shells[at - 1].floor })
    and every shell in shells { is_sound(mine, shell) }
}

spec fn is_sound(mine: Mine, shell: Shell) -> Bool {
  shell.from <= shell.to
    and beats_all(mine, shell.from, shell.floor)
    and beats_all(mine, shell.to, shell.floor)
}

pub fn Nest.new(take mine: Mine) -> Nest {
  require mine.is_modest()
  claim identical(result.mine, mine)
  claim terminates
  claim never panics except ["deep recursion"]

  var shells: List<Shell> = [Shell { from: 0, to: 0, floor: best_of_all(mine, 0) }]
  extend(edit shells, mine, max_price, best_of_all(mine, max_price))
  Nest { mine, shells }
}

fn best_of_all(mine: Mine, price: Price) -> Floor {
  proved require mine.is_modest()
  claim beats_all(mine, price, result)

  best_floor(mine, price, highest_floor(mine), lowest_floor(mine))
}

// Adds shells until they reach `price`, where `floor` is the best. The best floor for a price in
// between lies between that one and the last shell's, so each search has less ground to cover.
fn extend(edit shells: List<Shell>, mine: Mine, price: Price, take floor: Floor) {
  proved require mine.is_modest(), shells.size > 0 and shells[shells.size - 1].to < price
  proved require reach(mine, shells, shells[shells.size - 1].to), beats_all(mine, price, floor)
  claim reach(mine, shells, price)
  decreases price - shells[shells.size - 1].to

  last = shells.size - 1
  reached = shells[last].to
  if shells[last].floor == floor {
    shells[last].to = price
  } else if reached + 1 == price {
    shells.push(Shell { from: price, to: price, floor })
  } else {
    middle = (reached + price) / 2
    proof best_floors_nest(mine, reached, shells[last].floor, price, floor)
    between = best_floor(mine, middle, shells[last].floor, floor)
    proof best_between_is_best(mine, reached, shells[last].floor, middle, between, price, floor)
    extend(edit shells, mine, middle, between)
    extend(edit shells, mine, price, floor)
  }
}

fn Nest.shell_index(self, price: Price) -> Size {
  claim result < @shells.size and @shells[result].from <= price <= @shells[result].to
  claim beats_all(@mine, price, @shells[result].floor)

  at = @shells.find_where(shell => price <= shell.to) else panic("the shells cover every price")
  proof stays_best(@mine, @shells[at].from, price, @shells[at].to, @shells[at].floor)
  at
}

pub fn Nest.pit_at(self, price: Price) -> Pit {
  claim never panics
  claim spec.is_best(@mine, price, result)

  floor = @shells[@shell_index(price)].floor
  proof best_floor_gives_best_pit(@mine, price, floor)
  pit_above(floor)
}

// The lowest price at which a block is in the pit, or none if no price is high enough.
pub fn Nest.join_price(self, block: Block) -> Price? {
  require @mine.ground.has(block)
  claim never panics
  claim every price: Price {
    @pit_at(price).has(block) == (result is some(from) and from <= price)
  }

  first = @shells.find_where(shell => shell.has(block))
  prove every price: Price {
    @pit_at(price).has(block) == (first is some(at) and @shells[at].from <= price)
  } by {
    first_shell_decides(self, block, first, price)
  }

  @shells[try first].from
}

fn Shell.has(self, block: Block) -> Bool { block.row < @floor[block.column] / block_size }

// A higher price never gives back a block.
pub proof fn pits_nest(nest: Nest, low: Price, high: Price) {
  require low <= high
  claim spec.is_inside(nest.pit_at(low), nest.pit_at(high))

  inner = nest.shells[nest.shell_index(low)].floor
  best_floors_nest(nest.mine, low, inner, high, nest.shells[nest.shell_index(high)].floor)
}

// The pit changes just where a shell begins.
pub proof fn shell_starts_new_pit(nest: Nest, price: Price) {
  claim (any at in 1..nest.shells.size { nest.shells[at].from == price })
    == (price > 0 and nest.pit_at(price) != nest.pit_at(price - 1))

  at = nest.shell_index(price)
  if price > 0 {
    before = nest.shell_index(price - 1)
    shells_are_in_order(nest)
    if nest.pit_at(price) == nest.pit_at(price - 1) {
      one_floor_gives_pit(
        nest.mine,
        price - 1,
        nest.shells[before].floor,
        price,
        nest.shells[at].floor,
      )
    }
  }
}

pub proof fn shells_are_in_order(nest: Nest) {
  claim every later in 0..nest.shells.size {
    every earlier in 0..later { nest.shells[earlier].to < nest.shells[later].from }
  }
}

proof fn first_shell_decides(nest: Nest, block: Block, found: Size?, price: Price) {
  require nest.mine.ground.has(block)
  require if found is some(first) { first < nest.shells.size and nest.shells[first].has(block) }
  require every at in 0..(found else nest.shells.size) { not nest.shells[at].has(block) }
  claim nest.pit_at(price).has(block) == (found is some(first) and nest.shells[first].from <= price)

  at = nest.shell_index(price)
  if found is some(first) {
    shell = nest.shells[first]
    if shell.from <= price {
      best_floors_nest(nest.mine, shell.from, shell.floor, price, nest.shells[at].floor)
    }
  }
}
