// The best pit at every price. A higher price never makes a block worth less, so each of these pits
// holds all those before it.
import ./floors { Floor, highest_floor, lowest_floor, pit_above }
import ./ground { Block, block_size }
import ./mine { Mine, Pit }
import ./search { best_floor }
import ./terms { Price, max_price }

// A floor that's the best at every price in `from..=to`.
pub data Shell { from: Price, to: Price, floor: Floor }

pub type Nest { pub readonly mine: Mine, pub readonly shells: List<Shell> }

pub fn Nest.new(mine: Mine) -> Nest {
  (upper, lower) = (highest_floor(mine), lowest_floor(mine))
  var shells: List<Shell> = [Shell { from: 0, to: 0, floor: best_floor(mine, 0, upper, lower) }]
  extend(edit shells, mine, max_price, best_floor(mine, max_price, upper, lower))
  Nest { mine, shells }
}

// Adds shells until they reach `price`, where `floor` is the best. The best floor for a price in
// between lies between that one and the last shell's, so each search has less ground to cover.
fn extend(edit shells: List<Shell>, mine: Mine, price: Price, take floor: Floor) {
  last = shells.size - 1
  if shells[last].floor == floor {
    shells[last].to = price
  } else if shells[last].to + 1 == price {
    shells.push(Shell { from: price, to: price, floor })
  } else {
    middle = (shells[last].to + price) / 2
    extend(edit shells, mine, middle, best_floor(mine, middle, shells[last].floor, floor))
    extend(edit shells, mine, price, floor)
  }
}

pub fn Nest.pit_at(self, price: Price) -> Pit {
  shell = @shells.first_where(shell => price <= shell.to) else panic("the shells cover every price")
  pit_above(shell.floor)
}

// The lowest price at which a block is in the pit, or none if no price is high enough.
pub fn Nest.join_price(self, block: Block) -> Price? {
  @shells.first_where(shell => shell.floor[block.column] / block_size > block.row)?.from
}
