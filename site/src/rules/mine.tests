import ./helpers { mine_of }
import ./terms

// How many blocks of each row are in the wedge above the middle of the last row.
fn wedge_widths(rise: Rise) -> List<Int> {
  mine = mine_of(List.filled(5, "x{".".repeat(21)}x"), terms: Terms { rise })
  wedge = mine.wedge(Block { column: 11, row: 4 })
  List.filled_by(5, row => wedge.count(block => block.row == row))
}

test "a wedge widens faster as the walls get flatter" {
  expect wedge_widths(20) == [5, 3, 3, 1, 1]
  expect wedge_widths(10) == [9, 7, 5, 3, 1]
  expect wedge_widths(7) == [11, 9, 5, 3, 1]
  expect wedge_widths(5) == [17, 13, 9, 5, 1]
}

test "a wedge leaves out the air" {
  wedge = mine_of(["__..x", "x.h.x"]).wedge(Block { column: 2, row: 1 })
  expect wedge.map(block => (block.column, block.row)) == [(2, 0), (2, 1), (3, 0)]
}
