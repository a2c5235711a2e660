import ./helpers as page_helpers { blocks_in, numbers_in }
import ./rules/helpers { mine_of, random_mine }
import ./rules/models
import ./rules/nest { Nest }
import ./rules/terms { Price, Rise, Terms }

test "an area joins blocks only where they run down a column" {
  blocks = [(1, 2), (1, 3), (1, 5), (2, 6)].map(((column, row)) => Block { column, row })
  expect area(blocks) == "M10 20h10V40h-10zM10 50h10V60h-10zM20 60h10V70h-10z"
  expect area([]) == ""
}

test "each of two pits gets an outline, and the air between them has none" {
  ground = mine_of(["_______", "x.._..x", "x.....x"]).ground
  pit = Pit { depths: [1, 2, 3, 2, 1, 2, 1] }
  expect pit_outline(ground, pit) == "M10 10V20H20V30H30V20M50 10V20H60V10"
  expect pit_area(ground, pit) == "M10 10h10V20h-10zM20 10h10V30h-10zM50 10h10V20h-10z"
}

test "an area fills just the blocks that it's given, in any order" (places: List<(u8, u8)>) {
  blocks = places.map(((column, row)) => Block { column: column % 3, row: row % 5 })
  expect blocks_in(area(blocks)) == blocks
}

// The deepest block of each column that an outline runs under.
fn blocks_on(outline: Str) -> List<Block> {
  var blocks = List<Block>()
  for stretch in outline.split('V') {
    if stretch.has('H') {
      numbers = numbers_in(stretch)
      blocks.push(Block { column: numbers[1] / 10 - 1, row: numbers[0] / 10 - 1 })
    }
  }

  blocks
}

test "a pit's area is its rock, and its outline runs under that" (
  seed: u64,
  rise: Rise,
  price: Price,
) {
  mine = random_mine(seed, 16, 7, Terms { rise })
  pit = Nest(mine).pit_at(price)
  dug = models.rock_blocks(mine).filter(block => pit.has(block))
  expect blocks_in(pit_area(mine.ground, pit)) == dug
  expect blocks_on(pit_outline(mine.ground, pit))
    == dug.filter(block => not dug.has(Block { ..block, row: block.row + 1 }))
}

test "an outline climbs to the ground beside it, but doesn't drop into a hollow" {
  ground = mine_of(["x._..x", "x._..x", "x._..x", "x....x"]).ground
  expect pit_outline(ground, Pit { depths: [0, 1, 0, 2, 0, 0] }) == "M10 0V10H20V10M30 20V20H40V0"
}
