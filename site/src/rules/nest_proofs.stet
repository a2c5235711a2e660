// Why the best pits nest, and why the best floor between two of them is the best of all.
import ./floor_proofs { floor_gives_pit, floor_under, pit_gives_floor }
import ./floors { Floor, beats, is_above, is_between, is_floor, pit_above, worth }
import ./ground { block_size }
import ./mine { Mine, Pit }
import ./spec
import ./terms { Price }

pub spec fn beats_all(mine: Mine, price: Price, floor: [Int]) -> Bool {
  opaque

  is_floor(mine, floor) and every other: Floor {
    if is_floor(mine, other) { beats(mine, price, floor, other) }
  }
}

fn deeper_of(a: [Int], b: [Int]) -> Floor {
  proved require a.size == b.size
  claim never panics

  List.filled_by(a.size, column => max(a[column], b[column]))
}

fn shallower_of(a: [Int], b: [Int]) -> Floor {
  proved require a.size == b.size
  claim never panics

  List.filled_by(a.size, column => min(a[column], b[column]))
}

// A run of blocks in a column is worth at least as much at a higher price.
proof fn run_gains(mine: Mine, low: Price, high: Price, column: Int, from: Int, to: Int) {
  require low <= high, 0 <= column < mine.ground.width(), 0 <= from <= to <= mine.ground.height
  claim spec.column_value(mine, low, column, to) - spec.column_value(mine, low, column, from)
    <= spec.column_value(mine, high, column, to) - spec.column_value(mine, high, column, from)
  decreases to - from

  if from < to { run_gains(mine, low, high, column, from, to - 1) }
}

// The blocks that `a` digs and `b` doesn't can be taken from `a` at a low price, or added to `b` at
// a high one, where they're worth at least as much.
proof fn exchange(mine: Mine, low: Price, high: Price, a: [Int], b: [Int], count: Int) {
  require low <= high, is_floor(mine, a), is_floor(mine, b), 0 <= count <= a.size
  claim worth(mine, low, a, count) - worth(mine, low, shallower_of(a, b), count)
    <= worth(mine, high, deeper_of(a, b), count) - worth(mine, high, b, count)
  decreases count

  if count > 0 {
    column = count - 1
    exchange(mine, low, high, a, b, column)
    if b[column] <= a[column] {
      run_gains(mine, low, high, column, b[column] / block_size, a[column] / block_size)
    }
  }
}

proof fn both_are_floors(mine: Mine, a: [Int], b: [Int]) {
  require is_floor(mine, a), is_floor(mine, b)
  claim is_floor(mine, deeper_of(a, b)) and is_floor(mine, shallower_of(a, b))
}

pub proof fn best_floors_nest(mine: Mine, low: Price, inner: [Int], high: Price, outer: [Int]) {
  require low <= high, beats_all(mine, low, inner), beats_all(mine, high, outer)
  claim is_above(inner, outer)

  both_are_floors(mine, inner, outer)
  exchange(mine, low, high, inner, outer, inner.size)
  prove beats(mine, low, inner, shallower_of(inner, outer))
  prove beats(mine, high, outer, deeper_of(inner, outer))
}

// Any floor can be deepened to `inner` and trimmed to `outer` without losing anything.
pub proof fn best_between_is_best(
  mine: Mine,
  low: Price,
  inner: [Int],
  price: Price,
  floor: [Int],
  high: Price,
  outer: [Int],
) {
  require low <= price <= high, beats_all(mine, low, inner), beats_all(mine, high, outer)
  require is_between(mine, inner, floor, outer)
  require every other: Floor {
    if is_between(mine, inner, other, outer) { beats(mine, price, floor, other) }
  }

  claim beats_all(mine, price, floor)

  prove every other: Floor {
    if is_floor(mine, other) { beats(mine, price, floor, other) }
  } by {
    if is_floor(mine, other) {
      deepened = deeper_of(inner, other)
      both_are_floors(mine, inner, other)
      exchange(mine, low, price, inner, other, inner.size)
      prove beats(mine, low, inner, shallower_of(inner, other))

      trimmed = shallower_of(deepened, outer)
      both_are_floors(mine, deepened, outer)
      exchange(mine, price, high, deepened, outer, inner.size)
      prove beats(mine, high, outer, deeper_of(deepened, outer))
      prove is_between(mine, inner, trimmed, outer)
      prove beats(mine, price, floor, trimmed)
      prove if worth(mine, price, floor, floor.size) <= worth(mine, price, other, floor.size) {
        is_above(inner, shallower_of(inner, other)) and is_above(floor, trimmed)
      }

      prove if is_above(inner, shallower_of(inner, other)) { is_above(trimmed, other) }
    }
  }
}

// A floor that's the best at two prices is the best at all those between.
pub proof fn stays_best(mine: Mine, low: Price, price: Price, high: Price, floor: [Int]) {
  require low <= price <= high, beats_all(mine, low, floor), beats_all(mine, high, floor)
  claim beats_all(mine, price, floor)

  best_between_is_best(mine, low, floor, price, floor, high, floor)
}

proof fn worth_is_value(mine: Mine, price: Price, floor: [Int], pit: Pit, count: Int) {
  require is_floor(mine, floor), floor.size == pit.depths.size, 0 <= count <= floor.size
  require every column, depth in floor { depth / block_size == pit.depths[column] }
  claim worth(mine, price, floor, count) == range_list(0, count)
    .sum(column => spec.column_value(mine, price, column, pit.depths[column]))
  decreases count

  if count > 0 { worth_is_value(mine, price, floor, pit, count - 1) }
}

pub proof fn best_floor_gives_best_pit(mine: Mine, price: Price, floor: Floor) {
  require beats_all(mine, price, floor)
  claim spec.is_best(mine, price, pit_above(floor))

  pit = pit_above(floor)
  floor_gives_pit(mine, floor)
  worth_is_value(mine, price, floor, pit, floor.size)
  prove every other: Pit {
    if spec.is_allowed(mine, other) { spec.beats(mine, price, pit, other) }
  } by {
    if spec.is_allowed(mine, other) {
      pit_gives_floor(mine, other)
      worth_is_value(mine, price, floor_under(mine, other), other, floor.size)
      prove beats(mine, price, floor, floor_under(mine, other))
    }
  }
}

// Best floors that give the same pit are the same floor.
pub proof fn one_floor_gives_pit(mine: Mine, low: Price, inner: Floor, high: Price, outer: Floor) {
  require low <= high, beats_all(mine, low, inner), beats_all(mine, high, outer)
  require pit_above(inner) == pit_above(outer)
  claim inner == outer

  best_floors_nest(mine, low, inner, high, outer)

  // They're worth the same, so the better one is nowhere deeper.
  worth_is_value(mine, high, inner, pit_above(inner), inner.size)
  worth_is_value(mine, high, outer, pit_above(inner), inner.size)
  prove beats(mine, high, outer, inner)
}
