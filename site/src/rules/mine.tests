import ./helpers { mine_of, random_mine }
import ./models

// How many blocks of each row are in the wedge above the middle of the last row.
fn wedge_widths(rise: Rise) -> List<Int> {
  mine = mine_of(List.filled(5, "x{".".repeat(21)}x"), terms: Terms { rise })
  wedge = mine.wedge(Block { column: 11, row: 4 })
  List.filled_by(5, row => wedge.count(block => block.row == row))
}

test "a wedge widens faster as the walls get flatter" {
  expect wedge_widths(20) == [5, 3, 3, 1, 1]
  expect wedge_widths(10) == [9, 7, 5, 3, 1]
  expect wedge_widths(7) == [11, 9, 5, 3, 1]
  expect wedge_widths(5) == [17, 13, 9, 5, 1]
}

test "a wedge leaves out the air" {
  wedge = mine_of(["__..x", "x.h.x"]).wedge(Block { column: 2, row: 1 })
  expect wedge.map(block => (block.column, block.row)) == [(2, 0), (2, 1), (3, 0)]
}

test "a wedge is the smallest of the allowed pits that have its block" (seed: u64, rise: Rise) {
  mine = random_mine(seed, 8, 5, Terms { rise })
  pits = models.allowed_pits(mine)
  for block in models.rock_blocks(mine) {
    wedge = mine.wedge(block)
    is_locked = wedge.any(other => mine.ground.at(other) == :protected)
    smallest = pits.filter(pit => pit.has(block)).min_by(pit => pit.size)
    expect smallest.map(pit => pit.sorted_by(it => (it.column, it.row)))
      == if is_locked { none } else { wedge }
  }
}
