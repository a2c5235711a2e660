// Why the floor that's traced through the search's table is the best.
import ./floors { beats, is_floor, worth }
import ./ground { block_size }
import ./mine { Mine }
import ./scores { Scores }
import ./spec
import ./terms { Price }

pub spec fn spans(table: [Scores], upper: [Int], lower: [Int]) -> Bool {
  every column, scores in table {
    scores.top == upper[column] and scores.bottom() == lower[column]
  }
}

// Each score is its own column's value, plus the best score within reach to its left.
pub spec fn is_table(mine: Mine, price: Price, table: [Scores]) -> Bool {
  every column, scores in table {
    every at, score in scores.values {
      rest = score - spec.column_value(mine, price, column, (scores.top + at) / block_size)
      if column == 0 {
        rest == 0
      } else {
        table[column - 1].is_best_near(scores.top + at, mine.terms.rise, rest)
      }
    }
  }
}

// From the column `first` on, the floor takes the best depth that the next column allows.
pub spec fn is_traced(table: [Scores], rise: Int, floor: [Int], first: Int) -> Bool {
  last = table.size - 1
  table[last].is_best_depth(table[last].top, table[last].bottom(), floor[last])
    and every column in first..last {
      table[column].is_best_depth(floor[column + 1] - rise, floor[column + 1] + rise, floor[column])
    }
}

spec fn is_in_table(mine: Mine, table: [Scores], floor: [Int]) -> Bool {
  is_floor(mine, floor)
    and floor.size == table.size
    and every column, scores in table { scores.top <= floor[column] <= scores.bottom() }
}

pub proof fn traced_floor_wins(
  mine: Mine,
  price: Price,
  table: [Scores],
  floor: [Int],
  other: [Int],
) {
  require is_in_table(mine, table, floor), is_in_table(mine, table, other)
  require is_table(mine, price, table), is_traced(table, mine.terms.rise, floor, 0)
  claim beats(mine, price, floor, other)

  wins_up_to(mine, price, table, floor, other, table.size - 1)
}

// No floor does better than its score, and the traced floor does just that well. Another that does
// as well can't cross above the traced one, or the tracing would have gone that way.
proof fn wins_up_to(
  mine: Mine,
  price: Price,
  table: [Scores],
  floor: [Int],
  other: [Int],
  column: Int,
) {
  require is_in_table(mine, table, floor), is_in_table(mine, table, other), 0 <= column < table.size
  require is_table(mine, price, table), is_traced(table, mine.terms.rise, floor, 0)
  claim worth(mine, price, floor, column + 1) == table[column].at(floor[column])
  claim worth(mine, price, other, column + 1) <= table[column].at(other[column])
  claim if worth(mine, price, other, column + 1) == table[column].at(other[column])
      and floor[column] <= other[column] {
    every done in 0..column { floor[done] <= other[done] }
  }

  decreases column

  if column > 0 { wins_up_to(mine, price, table, floor, other, column - 1) }
}
