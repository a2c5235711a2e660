import ./rules/helpers { mine_of }

test "an area joins blocks only where they run down a column" {
  blocks = [(1, 2), (1, 3), (1, 5), (2, 6)].map(((column, row)) => Block { column, row })
  expect area(blocks) == "M10 20h10V40h-10zM10 50h10V60h-10zM20 60h10V70h-10z"
  expect area([]) == ""
}

test "each of two pits gets an outline, and the air between them has none" {
  ground = mine_of(["_______", "x.._..x", "x.....x"]).ground
  pit = Pit { depths: [1, 2, 3, 2, 1, 2, 1] }
  expect pit_outline(ground, pit) == "M10 10V20H20V30H30V20M50 10V20H60V10"
  expect pit_area(ground, pit) == "M10 10h10V20h-10zM20 10h10V30h-10zM50 10h10V20h-10z"
}
