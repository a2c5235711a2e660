// A pit that was chosen, and the one that's most like it once the ground or the terms have changed.
import ./ground { Block }
import ./mine { Mine, Pit }
import ./nest { Nest }
import ./pushbacks { pit_prices }
import ./spec { is_rock }
import ./terms { Price, max_price }

// The best pit of a mine at a price. Its depths count air, so its blocks depend on that mine too.
pub type Choice { pub readonly mine: Mine, pub readonly best_at: Price, pit: Pit }
  claim spec.is_best(@mine, @best_at, @pit)

pub fn Choice.new(nest: Nest, best_at: Price) -> Choice {
  claim result.mine == nest.mine
    and result.best_at == best_at
    and result.pit == nest.pit_at(best_at)

  Choice { mine: nest.mine, best_at, pit: nest.pit_at(best_at) }
}

// The price of the row of pits that differs least from this one. The smaller pit wins a tie. If
// there's no row, nothing is dug even at the highest price.
pub fn Choice.nearest_in(self, nest: Nest) -> Price {
  require are_one_size(@mine, nest.mine)
  claim if pit_prices(nest).is_empty() { result == max_price } else { pit_prices(nest).has(result) }
  claim every other in pit_prices(nest) {
    lead =
      @blocks_apart(nest.mine, nest.pit_at(other)) - @blocks_apart(nest.mine, nest.pit_at(result))
    lead > 0 or (lead == 0 and result <= other)
  }

  pit_prices(nest).min_by(price => @difference(nest.mine, nest.pit_at(price))) else max_price
}

fn are_one_size(a: Mine, b: Mine) -> Bool {
  a.ground.width() == b.ground.width() and a.ground.height == b.ground.height
}

// A pit's rock in a column is one run, from the surface down, so this needn't visit each block.
fn Choice.difference(self, mine: Mine, pit: Pit) -> Int {
  proved require are_one_size(@mine, mine), spec.fits(mine, pit)
  claim result == @blocks_apart(mine, pit)

  var count = 0
  for column, depth in pit.depths {
    invariant count
      == range_list(0, column).sum(done => @column_apart(mine, pit, done, mine.ground.height))

    proof runs_apart(self, mine, pit, column, mine.ground.height)
    count += rows_in_one(
      (mine.ground.surface(column), depth),
      (@mine.ground.surface(column), @pit.depths[column]),
    )
  }

  count
}

// How many rows are in just one of two runs. A run is empty unless its top is above its end.
fn rows_in_one(a: (Int, Int), b: (Int, Int)) -> Int {
  shared = max(min(a.1, b.1) - max(a.0, b.0), 0)
  max(a.1 - a.0, 0) + max(b.1 - b.0, 0) - 2 * shared
}

// How many blocks of rock are in one of the two pits and not in the other.
spec fn Choice.blocks_apart(self, mine: Mine, pit: Pit) -> Int {
  range_list(0, mine.ground.width())
    .sum(column => @column_apart(mine, pit, column, mine.ground.height))
}

spec fn Choice.column_apart(self, mine: Mine, pit: Pit, column: Int, rows: Int) -> Int {
  range_list(0, rows).count(row => not @agrees(mine, pit, Block { column, row }))
}

spec fn Choice.agrees(self, mine: Mine, pit: Pit, block: Block) -> Bool {
  (is_rock(@mine, block) and @pit.has(block)) == (is_rock(mine, block) and pit.has(block))
}

// Comparing the runs counts the same as going down the column a row at a time.
proof fn runs_apart(choice: Choice, mine: Mine, pit: Pit, column: Int, rows: Size) {
  require are_one_size(choice.mine, mine), spec.fits(mine, pit)
  require 0 <= column < mine.ground.width(), rows <= mine.ground.height
  claim choice.column_apart(mine, pit, column, rows) == rows_in_one(
    (mine.ground.surface(column), min(pit.depths[column], rows)),
    (choice.mine.ground.surface(column), min(choice.pit.depths[column], rows)),
  )

  decreases rows

  if rows > 0 { runs_apart(choice, mine, pit, column, rows - 1) }
}

// The harm that a hold must never do. If any row has just the blocks that she chose, then those are
// the blocks that are held, whatever has become of the ground and the terms.
pub proof fn never_swaps_chosen_pit(choice: Choice, nest: Nest, row: Price) {
  require are_one_size(choice.mine, nest.mine), pit_prices(nest).has(row)
  require every block: Block { choice.agrees(nest.mine, nest.pit_at(row), block) }
  claim every block: Block {
    choice.agrees(nest.mine, nest.pit_at(choice.nearest_in(nest)), block)
  }

  // That row differs by no blocks, so nor does the nearest.
  width = nest.mine.ground.width()
  none_apart(choice, nest.mine, nest.pit_at(row), width)
  none_apart(choice, nest.mine, nest.pit_at(choice.nearest_in(nest)), width)
}

proof fn none_apart(choice: Choice, mine: Mine, pit: Pit, columns: Size) {
  require are_one_size(choice.mine, mine), spec.fits(mine, pit), columns <= mine.ground.width()

  spec count =
    range_list(0, columns).sum(column => choice.column_apart(mine, pit, column, mine.ground.height))
  claim count >= 0
  claim (count == 0)
    == every block: Block { block.column >= columns or choice.agrees(mine, pit, block) }

  decreases columns

  if columns > 0 {
    none_apart(choice, mine, pit, columns - 1)
    none_apart_in_column(choice, mine, pit, columns - 1, mine.ground.height)
  }
}

proof fn none_apart_in_column(choice: Choice, mine: Mine, pit: Pit, column: Int, rows: Size) {
  require are_one_size(choice.mine, mine), spec.fits(mine, pit)
  claim (choice.column_apart(mine, pit, column, rows) == 0)
    == every row in 0..rows { choice.agrees(mine, pit, Block { column, row }) }
  decreases rows

  if rows > 0 { none_apart_in_column(choice, mine, pit, column, rows - 1) }
}
