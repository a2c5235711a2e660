// Finds the most valuable floor by dynamic programming, a column at a time from the left. This is
// Lerchs and Grossmann's method for a cross section, with depths in meters so that it's exact for
// walls of any angle.
import ./floors { Floor }
import ./ground { Block, block_size }
import ./mine { Mine }
import ./terms { Cents, Price }

// For each depth that the floor may have in one column, from `top` down, the most that this column
// and those to its left can be worth.
type Scores { top: Int, values: List<Cents> }

fn Scores.bottom(self) -> Int { @top + @values.size - 1 }

fn Scores.at(self, depth: Int) -> Cents { @values[depth - @top] }

// The depth in `from..=to` that scores best. The shallowest wins a tie.
fn Scores.best_depth(self, from: Int, to: Int) -> Int {
  var best = max(from, @top)
  for depth in best + 1..=min(to, @bottom()) {
    if @at(depth) > @at(best) { best = depth }
  }

  best
}

// The best floor that lies between `upper` and `lower`.
pub fn best_floor(mine: Mine, price: Price, upper: [Int], lower: [Int]) -> Floor {
  var table = List<Scores>()
  for column in 0..upper.size {
    var scores = column_scores(mine, price, column, upper[column], lower[column])
    if column > 0 {
      scores.add_best_neighbors(table[column - 1], mine.terms.rise)
    }

    table.push(scores)
  }

  trace_back(table, mine.terms.rise)
}

// What one column is worth by itself, at each depth.
fn column_scores(mine: Mine, price: Price, column: Int, top: Int, bottom: Int) -> Scores {
  var totals: List<Cents> = [0]
  for row in 0..bottom / block_size {
    totals.push(totals[row] + mine.block_value(Block { column, row }, price))
  }

  Scores { top, values: List.filled_by(bottom - top + 1, at => totals[(top + at) / block_size]) }
}

fn Scores.add_best_neighbors(edit self, left: Scores, rise: Int) {
  for at in 0..@values.size {
    depth = @top + at
    @values[at] += left.at(left.best_depth(depth - rise, depth + rise))
  }
}

// Starts from the best score of the last column, and follows the choices that led to it.
fn trace_back(table: [Scores], rise: Int) -> Floor {
  last = table.size - 1
  var floor = List.filled(table.size, 0)
  floor[last] = table[last].best_depth(table[last].top, table[last].bottom())
  for column in reverse 0..last {
    floor[column] = table[column].best_depth(floor[column + 1] - rise, floor[column + 1] + rise)
  }

  floor
}
