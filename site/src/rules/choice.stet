// A pit that was chosen, and the one that's most like it once the ground or the terms have changed.
import ./choice_proofs { runs_apart }
import ./choice_spec { blocks_apart, column_apart }
import ./mine { Mine, Pit }
import ./nest { Nest }
import ./pushbacks { pit_prices }
import ./spec
import ./terms { Price, max_price }

// The best pit of a mine at a price. Its depths count air, so its blocks depend on that mine too.
pub type Choice { pub readonly mine: Mine, pub readonly best_at: Price, pub readonly pit: Pit }
  claim spec.is_best(@mine, @best_at, @pit)

pub fn Choice.new(nest: Nest, best_at: Price) -> Choice {
  claim result.mine == nest.mine
    and result.best_at == best_at
    and result.pit == nest.pit_at(best_at)

  Choice { mine: nest.mine, best_at, pit: nest.pit_at(best_at) }
}

// The price of the row of pits that differs least from this one. The smaller pit wins a tie. If
// there's no row, nothing is dug even at the highest price.
pub fn Choice.nearest_in(self, nest: Nest) -> Price {
  require are_one_size(@mine, nest.mine)
  claim if pit_prices(nest).is_empty() { result == max_price } else { pit_prices(nest).has(result) }
  claim every other in pit_prices(nest) {
    lead = blocks_apart(self, nest.mine, nest.pit_at(other))
      - blocks_apart(self, nest.mine, nest.pit_at(result))
    lead > 0 or (lead == 0 and result <= other)
  }

  pit_prices(nest).min_by(price => @difference(nest.mine, nest.pit_at(price))) else max_price
}

pub fn are_one_size(a: Mine, b: Mine) -> Bool {
  a.ground.width() == b.ground.width() and a.ground.height == b.ground.height
}

// A pit's rock in a column is one run, from the surface down, so this needn't visit each block.
fn Choice.difference(self, mine: Mine, pit: Pit) -> Int {
  proved require are_one_size(@mine, mine), spec.fits(mine, pit)
  claim result == blocks_apart(self, mine, pit)

  var count = 0
  for column, depth in pit.depths {
    invariant count
      == range_list(0, column).sum(done => column_apart(self, mine, pit, done, mine.ground.height))

    proof runs_apart(self, mine, pit, column, mine.ground.height)
    count += rows_in_one(
      (mine.ground.surface(column), depth),
      (@mine.ground.surface(column), @pit.depths[column]),
    )
  }

  count
}

// How many rows are in just one of two runs. A run is empty unless its top is above its end.
pub fn rows_in_one(a: (Int, Int), b: (Int, Int)) -> Int {
  shared = max(min(a.1, b.1) - max(a.0, b.0), 0)
  max(a.1 - a.0, 0) + max(b.1 - b.0, 0) - 2 * shared
}
