// One column of the search's table.
import ./terms { Cents }

// For each depth that the floor may have in one column, from `top` down, the most that this column
// and those to its left can be worth.
pub data Scores { top: Size, values: List<Cents> }

pub fn Scores.bottom(self) -> Int { @top + @values.size - 1 }

pub fn Scores.at(self, depth: Int) -> Cents { @values[depth - @top] }

// The depth in `from..=to` that scores best. The shallowest wins a tie.
pub fn Scores.best_depth(self, from: Int, to: Int) -> Int {
  proved require max(from, @top) <= min(to, @bottom())
  claim @is_best_depth(from, to, result)

  var best = max(from, @top)
  for depth in best + 1..=min(to, @bottom()) {
    // It's the best of the depths that have been looked at.
    invariant @is_best_depth(from, depth - 1, best)

    if @at(depth) > @at(best) { best = depth }
  }

  best
}

pub spec fn Scores.is_best_depth(self, from: Int, to: Int, best: Int) -> Bool {
  max(from, @top) <= best <= min(to, @bottom())
    and every depth in max(from, @top)..=min(to, @bottom()) {
      @at(depth) < @at(best) or (@at(depth) == @at(best) and best <= depth)
    }
}

// Whether `score` is the best that a wall can reach from `depth` in the next column.
pub spec fn Scores.is_best_near(self, depth: Int, rise: Int, score: Int) -> Bool {
  any best in @top..=@bottom() {
    @is_best_depth(depth - rise, depth + rise, best) and score == @at(best)
  }
}

pub spec fn Scores.is_within(self, limit: Int) -> Bool {
  every value in @values { -limit <= value <= limit }
}

// Whether a wall can lead from this column to each depth of the next.
pub spec fn Scores.reaches(self, next: Scores, rise: Int) -> Bool {
  @values.size > 0 and rise >= 0 and @top <= next.top + rise and @bottom() >= next.bottom() - rise
}

pub fn Scores.add_best_neighbors(edit self, left: Scores, rise: Int) {
  proved require left.reaches(self, rise)
  claim @top == old @top and @values.size == old @values.size
  claim every at in 0..@values.size {
    left.is_best_near(@top + at, rise, @values[at] - old @values[at])
  }

  for at in 0..@values.size {
    depth = @top + at
    @values[at] += left.at(left.best_depth(depth - rise, depth + rise))
  }
}
