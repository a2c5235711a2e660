// Finds the most valuable floor by dynamic programming, a column at a time from the left. This is
// Lerchs and Grossmann's method for a cross section, with depths in meters so that it's exact for
// walls of any angle.
import ./floors { Floor, beats, is_above, is_between, is_floor }
import ./ground { Block, block_size }
import ./mine { Mine, block_limit, max_side }
import ./scores { Scores }
import ./search_proofs { is_table, is_traced, spans, traced_floor_wins }
import ./spec
import ./terms { Cents, Price, Rise }

// In a modest slice, no column gains or loses more cents than this.
const column_limit = max_side * block_limit

// The best floor that lies between `upper` and `lower`.
pub fn best_floor(mine: Mine, price: Price, upper: [Int], lower: [Int]) -> Floor {
  proved require mine.is_modest(),
    is_floor(mine, upper),
    is_floor(mine, lower),
    is_above(upper, lower)
  claim is_between(mine, upper, result, lower)
  claim every other: Floor {
    if is_between(mine, upper, other, lower) { beats(mine, price, result, other) }
  }

  table = score_table(mine, price, upper, lower)
  floor = trace_back(table, mine.terms.rise)
  prove every other: Floor {
    if is_between(mine, upper, other, lower) { beats(mine, price, floor, other) }
  } by {
    if is_between(mine, upper, other, lower) { traced_floor_wins(mine, price, table, floor, other) }
  }

  floor
}

fn score_table(mine: Mine, price: Price, upper: [Int], lower: [Int]) -> List<Scores> {
  proved require mine.is_modest(),
    is_floor(mine, upper),
    is_floor(mine, lower),
    is_above(upper, lower)
  claim result.size == upper.size and spans(result, upper, lower) and is_table(mine, price, result)
  claim never panics

  var table = List<Scores>()
  for column in 0..upper.size {
    invariant table.size == column and spans(table, upper, lower) and is_table(mine, price, table)
    invariant column == 0 or table[column - 1].is_within(column * column_limit)

    var scores = column_scores(mine, price, column, upper[column], lower[column])
    if column > 0 {
      scores.add_best_neighbors(table[column - 1], mine.terms.rise)
    }

    table.push(scores)
  }

  table
}

// What one column is worth by itself, at each depth.
fn column_scores(mine: Mine, price: Price, column: Int, top: Int, bottom: Int) -> Scores {
  proved require mine.is_modest(), 0 <= column < mine.ground.width()
  proved require 0 <= top <= bottom and bottom / block_size <= mine.ground.height
  claim never panics
  claim result.top == top and result.bottom() == bottom and result.is_within(column_limit)
  claim every at, score in result.values {
    score == spec.column_value(mine, price, column, (top + at) / block_size)
  }

  var totals: List<Cents> = [0]
  for row in 0..bottom / block_size {
    invariant totals.size == row + 1
    invariant every count, total in totals {
      total == spec.column_value(mine, price, column, count) and total.abs() <= count * block_limit
    }

    totals.push(totals[row] + mine.block_value(Block { column, row }, price))
  }

  Scores {
    top: Size(top),
    values: List.filled_by(bottom - top + 1, at => totals[(top + at) / block_size]),
  }
}

// Starts from the best score of the last column, and follows the choices that led to it.
fn trace_back(table: [Scores], rise: Rise) -> Floor {
  proved require table.size > 0 and table[table.size - 1].values.size > 0
  proved require every column in 0..table.size - 1 {
    table[column].reaches(table[column + 1], rise)
  }

  claim result.size == table.size and is_traced(table, rise, result, 0)

  last = table.size - 1
  var floor = List.filled(table.size, 0)
  floor[last] = table[last].best_depth(table[last].top, table[last].bottom())
  for column in reverse 0..last {
    invariant floor.size == table.size and is_traced(table, rise, floor, column)

    floor[column] = table[column].best_depth(floor[column + 1] - rise, floor[column + 1] + rise)
  }

  floor
}
