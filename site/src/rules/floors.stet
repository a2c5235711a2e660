// A pit seen as a floor: a depth in meters for each column, with every block that's wholly above it
// dug out. The slope rule then only ties each column to its neighbors, which makes for a quick
// search, and yet the pits that floors give are exactly those that the wedges allow.
import ./ground { block_size }
import ./mine { Mine, Pit }

pub type Floor = List<Int>

pub fn pit_above(floor: [Int]) -> Pit { Pit { depths: floor.map(depth => depth / block_size) } }

// The floor of the pit that digs nothing.
pub fn highest_floor(mine: Mine) -> Floor { List.filled(mine.ground.width(), 0) }

// The floor of the pit that digs all that can be dug.
pub fn lowest_floor(mine: Mine) -> Floor {
  var floor = List.filled_by(mine.ground.width(), column => depth_limit(mine, column))
  for column in 1..floor.size {
    floor[column] = min(floor[column], floor[column - 1] + mine.terms.rise)
  }

  for column in reverse 1..floor.size {
    floor[column - 1] = min(floor[column - 1], floor[column] + mine.terms.rise)
  }

  floor
}

// A floor has to stop short of the bottom of the first block that can't be dug.
fn depth_limit(mine: Mine, column: Int) -> Int {
  row = mine.ground.columns[column].find(:protected) else mine.ground.height
  (row + 1) * block_size - 1
}
