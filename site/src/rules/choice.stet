// A pit that was chosen, and the one that's most like it once the ground or the terms have changed.
import ./ground { Block }
import ./mine { Mine, Pit }
import ./nest { Nest }
import ./pushbacks { pit_prices }
import ./schedule_spec { is_rock }
import ./spec
import ./terms { Price, max_price }

// The best pit of a mine at a price. Its depths count air, so its blocks depend on that mine too.
pub type Choice { pub readonly mine: Mine, pub readonly best_at: Price, pit: Pit }
  claim spec.is_best(@mine, @best_at, @pit)

pub fn Choice.new(nest: Nest, best_at: Price) -> Choice {
  claim result.mine == nest.mine
    and result.best_at == best_at
    and result.pit == nest.pit_at(best_at)

  Choice { mine: nest.mine, best_at, pit: nest.pit_at(best_at) }
}

// The price of the row of pits that differs least from this one. The smaller pit wins a tie. If
// there's no row, nothing is dug even at the highest price.
pub fn Choice.nearest_in(self, nest: Nest) -> Price {
  require are_one_size(@mine, nest.mine)
  claim if pit_prices(nest).is_empty() { result == max_price } else { pit_prices(nest).has(result) }
  claim every other in pit_prices(nest) {
    lead =
      @blocks_apart(nest.mine, nest.pit_at(other)) - @blocks_apart(nest.mine, nest.pit_at(result))
    lead > 0 or (lead == 0 and result <= other)
  }

  pit_prices(nest).min_by(price => @difference(nest.mine, nest.pit_at(price))) else max_price
}

fn are_one_size(a: Mine, b: Mine) -> Bool {
  a.ground.width() == b.ground.width() and a.ground.height == b.ground.height
}

// A pit's rock in a column is one run, from the surface down, so this needn't visit each block.
fn Choice.difference(self, mine: Mine, pit: Pit) -> Int {
  proved require are_one_size(@mine, mine), spec.fits(mine, pit)
  claim result == @blocks_apart(mine, pit)

  var count = 0
  for column, depth in pit.depths {
    (top, chosen_top) = (mine.ground.surface(column), @mine.ground.surface(column))
    shared = max(min(depth, @pit.depths[column]) - max(top, chosen_top), 0)
    count += max(depth - top, 0) + max(@pit.depths[column] - chosen_top, 0) - 2 * shared
  }

  count
}

// How many blocks of rock are in one of the two pits and not in the other.
spec fn Choice.blocks_apart(self, mine: Mine, pit: Pit) -> Int {
  range_list(0, mine.ground.width()).sum(column => {
    range_list(0, mine.ground.height).count(row => not @agrees(mine, pit, Block { column, row }))
  })
}

spec fn Choice.agrees(self, mine: Mine, pit: Pit, block: Block) -> Bool {
  (is_rock(@mine, block) and @pit.has(block)) == (is_rock(mine, block) and pit.has(block))
}
