// Floors and wedges allow just the same pits.
import ./floors { Floor, depth_limit, is_floor, is_gentle, pit_above }
import ./ground { Block, block_size }
import ./mine { Mine, Pit }
import ./spec

// Every floor gives a pit that's allowed.
pub proof fn floor_gives_pit(mine: Mine, floor: Floor) {
  require is_floor(mine, floor)
  claim spec.is_allowed(mine, pit_above(floor))

  prove every a in 0..floor.size {
    every b in a..floor.size { (floor[a] - floor[b]).abs() <= (b - a) * mine.terms.rise }
  } by {
    drops_gently(floor, mine.terms.rise, a, b)
  }
}

proof fn drops_gently(floor: [Int], rise: Int, from: Int, to: Int) {
  require is_gentle(floor, rise), 0 <= from <= to < floor.size
  claim (floor[from] - floor[to]).abs() <= (to - from) * rise
  decreases to - from

  if from < to { drops_gently(floor, rise, from, to - 1) }
}

// Every pit that's allowed comes from a floor, so a search of floors misses none.
pub proof fn pit_gives_floor(mine: Mine, pit: Pit) {
  require spec.is_allowed(mine, pit)
  claim is_floor(mine, floor_under(mine, pit))
  claim every column, depth in floor_under(mine, pit) { depth / block_size == pit.depths[column] }

  width = pit.depths.size
  floor = floor_under(mine, pit)
  prove every column in 0..width {
    floor[column] / block_size == pit.depths[column] and floor[column] >= 0
  } by {
    wedges_stay_in_pit(mine, pit, column, width)
  }

  prove every column in 1..width {
    (floor[column] - floor[column - 1]).abs() <= mine.terms.rise
  } by {
    wedges_are_gentle(mine, pit, column, width)
  }

  prove every column in 0..width { floor[column] <= depth_limit(mine, column) } by {
    stops_at_limit(mine, pit, column)
  }
}

// The floor that runs along the wedges of a pit's deepest blocks.
pub spec fn floor_under(mine: Mine, pit: Pit) -> Floor {
  range_list(0, pit.depths.size).map(column => under_wedges(mine, pit, column, pit.depths.size))
}

// How deep the wedges of the pit's first `count` columns go in one column.
spec fn under_wedges(mine: Mine, pit: Pit, column: Int, count: Int) -> Int {
  require count <= pit.depths.size
  decreases count

  if count <= 0 { return 0 }
  depth = pit.depths[count - 1] * block_size - (column - (count - 1)).abs() * mine.terms.rise
  max(depth, under_wedges(mine, pit, column, count - 1))
}

proof fn wedges_are_gentle(mine: Mine, pit: Pit, column: Int, count: Int) {
  require 0 <= count <= pit.depths.size
  claim (under_wedges(mine, pit, column, count) - under_wedges(mine, pit, column - 1, count)).abs()
    <= mine.terms.rise
  decreases count

  if count > 0 { wedges_are_gentle(mine, pit, column, count - 1) }
}

proof fn wedges_stay_in_pit(mine: Mine, pit: Pit, column: Int, count: Int) {
  require spec.is_allowed(mine, pit), 0 <= column < pit.depths.size, 0 <= count <= pit.depths.size
  claim 0 <= under_wedges(mine, pit, column, count) < (pit.depths[column] + 1) * block_size
  claim if column < count {
    under_wedges(mine, pit, column, count) >= pit.depths[column] * block_size
  }

  decreases count

  if count > 0 {
    wedges_stay_in_pit(mine, pit, column, count - 1)
    if pit.depths[count - 1] > pit.depths[column] {
      deepest = Block { column: count - 1, row: pit.depths[count - 1] - 1 }
      first_left = Block { column, row: pit.depths[column] }
      prove spec.is_dug(mine, pit, deepest) and mine.ground.has(first_left)
      prove not spec.requires(deepest, first_left, mine.terms.rise)
    }
  }
}

proof fn stops_at_limit(mine: Mine, pit: Pit, column: Int) {
  require spec.is_allowed(mine, pit), 0 <= column < pit.depths.size
  claim (pit.depths[column] + 1) * block_size - 1 <= depth_limit(mine, column)

  if mine.ground.columns[column].find(:protected) is some(row) {
    prove not spec.is_dug(mine, pit, Block { column, row })
  }
}
