import ./rules/helpers { mine_of, random_mine }
import ./rules/terms { Terms }

fn dragged(tool: Tool, tip: Tip, from: (Int, Int), to: (Int, Int)) -> List<Text> {
  var ground = mine_of(["_______", "x.....x", "x.....x", "x..l..x"]).ground
  Brush { tool, tip }.drag(
    edit ground,
    copy ground,
    Block { column: from.0, row: from.1 },
    Block { column: to.0, row: to.1 },
  )
  ground.lines()
}

test "a quick stroke leaves no gaps, in either direction" {
  line: List<Text> = ["_______", "xhh...x", "x..hhhx", "x..l..x"]
  expect dragged(:paint(:high), :small, (1, 1), (5, 2)) == line
  expect dragged(:paint(:high), :small, (5, 2), (1, 1)) == line
}

test "a wide brush paints neither the sky nor the ends" {
  expect dragged(:paint(:bonanza), :medium, (1, 1), (1, 1))
    == ["_______", "xbb...x", "xbb...x", "x..l..x"]
}

test "the large brush is round" {
  center = Block { column: 4, row: 4 }
  expect Tip.all.map(tip => Brush { tool: :paint(:low), tip }.footprint(Ground(9, 9), center).size)
    == [1, 9, 21]
}

test "the surface tool raises hills and cuts valleys, and keeps the rock that it stops on" {
  expect dragged(:surface, :large, (1, -2), (1, -2)) == ["_._____", "x.....x", "x.....x", "x..l..x"]
  expect dragged(:surface, :large, (2, 2), (3, 3)) == ["_______", "x.__..x", "x.._..x", "x..l..x"]
}

test "a surface that's drawn steeply upward keeps the ore under it" {
  var ground = mine_of(List.filled(6, "xhhhx")).ground
  Brush { tool: :surface, tip: :small }.drag(
    edit ground,
    copy ground,
    Block { column: 1, row: 5 },
    Block { column: 3, row: 1 },
  )
  expect ground.lines() == ["x___x", "x__hx", "x__hx", "x_hhx", "x_hhx", "xhhhx"]
}

test "inspecting, or a stroke outside the slice, changes nothing" {
  untouched: List<Text> = ["_______", "x.....x", "x.....x", "x..l..x"]
  expect dragged(:inspect, :large, (1, 1), (5, 3)) == untouched
  expect dragged(each(Tool.surface, :paint(:high)), :small, (-3, 1), (-1, 9)) == untouched
}

type Place = Int where -3 <= it < 12

test "a stroke is an unbroken line between its ends" (from: (Place, Place), to: (Place, Place)) {
  // The margin keeps the whole stroke inside the slice, and off its protected ends.
  (start, end) =
    (Block { column: from.0 + 4, row: from.1 + 4 }, Block { column: to.0 + 4, row: to.1 + 4 })
  var ground = mine_of(List.filled(17, "x{".".repeat(16)}x")).ground
  Brush { tool: :paint(:low), tip: :small }.drag(edit ground, copy ground, start, end)
  painted = ground.blocks().filter(block => ground.at(block) == :low)
  expect painted.has(start) and painted.has(end) and painted.size == steps_between(start, end) + 1
  expect painted.all(
    block => block == start or painted.any(other => {
      steps_between(block, other) == 1 and steps_between(start, other) < steps_between(start, block)
    })
  )
}

fn steps_between(a: Block, b: Block) -> Int {
  max((a.column - b.column).abs(), (a.row - b.row).abs())
}

// The claims would let the surface tool do nothing at all.
test "the surface follows the pointer" (
  seed: u64,
  first: (Place, Place),
  moves: List<(Place, Place)>,
) {
  start = random_mine(seed, 10, 8, Terms {}).ground
  var ground = copy start, from = Block { column: first.0, row: first.1 }
  for (column, row) in moves {
    Brush { tool: :surface, tip: :small }.drag(edit ground, start, from, Block { column, row })
    if 0 <= column < 10 { expect ground.surface(column) == row.clamp(0, 7) }
    from = Block { column, row }
  }
}
