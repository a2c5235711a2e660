// A pit seen as a floor: a depth in meters for each column, with every block that's wholly above it
// dug out. The slope rule then only ties each column to its neighbors, which makes for a quick
// search, and yet the pits that floors give are exactly those that the wedges allow.
import ./ground { block_size }
import ./mine { Mine, Pit }
import ./spec
import ./terms { Price }

pub type Floor = List<Int>

pub spec fn is_gentle(floor: [Int], rise: Int) -> Bool {
  every column in 1..floor.size { -rise <= floor[column] - floor[column - 1] <= rise }
}

pub spec fn is_floor(mine: Mine, floor: [Int]) -> Bool {
  floor.size == mine.ground.width()
    and is_gentle(floor, mine.terms.rise)
    and every column in 0..floor.size { 0 <= floor[column] <= depth_limit(mine, column) }
}

pub spec fn is_above(upper: [Int], lower: [Int]) -> Bool {
  upper.size == lower.size and every column in 0..upper.size { upper[column] <= lower[column] }
}

pub spec fn is_between(mine: Mine, upper: [Int], floor: [Int], lower: [Int]) -> Bool {
  is_floor(mine, floor) and is_above(upper, floor) and is_above(floor, lower)
}

// What the first `count` columns of a floor's pit are worth.
pub spec fn worth(mine: Mine, price: Price, floor: [Int], count: Int) -> Int {
  require count <= floor.size
  decreases count

  if count <= 0 { return 0 }
  last = spec.column_value(mine, price, count - 1, floor[count - 1] / block_size)
  worth(mine, price, floor, count - 1) + last
}

// A floor beats another if it's worth more, or is worth the same and is nowhere deeper.
pub spec fn beats(mine: Mine, price: Price, floor: [Int], other: [Int]) -> Bool {
  lead = worth(mine, price, floor, floor.size) - worth(mine, price, other, other.size)
  lead > 0 or (lead == 0 and is_above(floor, other))
}

pub fn pit_above(floor: [Int]) -> Pit { Pit { depths: floor.map(depth => depth / block_size) } }

// The floor of the pit that digs nothing.
pub fn highest_floor(mine: Mine) -> Floor {
  claim is_floor(mine, result)
  claim every other: Floor {
    if is_floor(mine, other) { is_above(result, other) }
  }

  List.filled(mine.ground.width(), 0)
}

// The floor of the pit that digs all that can be dug.
pub fn lowest_floor(mine: Mine) -> Floor {
  claim is_floor(mine, result)
  claim every other: Floor {
    if is_floor(mine, other) { is_above(other, result) }
  }

  var floor = List.filled_by(mine.ground.width(), column => depth_limit(mine, column))

  // One pass eases the walls that drop to the right, and another those that drop to the left.
  // Neither lifts the floor any more than it has to.
  for column in 1..floor.size {
    invariant is_limit(mine, floor)
    invariant every done in 1..column { floor[done] <= floor[done - 1] + mine.terms.rise }

    floor[column] = min(floor[column], floor[column - 1] + mine.terms.rise)
  }

  for column in reverse 1..floor.size {
    invariant is_limit(mine, floor)
    invariant every at in 1..floor.size { floor[at] <= floor[at - 1] + mine.terms.rise }
    invariant every done in column + 1..floor.size {
      floor[done - 1] <= floor[done] + mine.terms.rise
    }

    floor[column - 1] = min(floor[column - 1], floor[column] + mine.terms.rise)
  }

  floor
}

// These depths dig nothing that's protected, and no floor goes below them.
spec fn is_limit(mine: Mine, depths: [Int]) -> Bool {
  depths.size == mine.ground.width()
    and (every column in 0..depths.size { 0 <= depths[column] <= depth_limit(mine, column) })
    and every other: Floor {
      if is_floor(mine, other) { is_above(other, depths) }
    }
}

// A floor has to stop short of the bottom of the first block that can't be dug.
pub fn depth_limit(mine: Mine, column: Int) -> Int {
  row = mine.ground.columns[column].find(:protected) else mine.ground.height
  (row + 1) * block_size - 1
}
