fn hillside() -> Ground {
  Ground.from_lines(["____", "__.x", "x.hx", "xb.x"]) else panic("invalid")
}

fn painted(column: Int, row: Int, rock: Rock) -> List<Text> {
  var ground = hillside()
  ground.paint(Block { column, row }, rock)
  ground.lines()
}

test "paint changes one block underground" {
  expect painted(2, 3, :low) == ["____", "__.x", "x.hx", "xblx"]
}

test "rock in the sky stands on waste, and air takes away what's above it" {
  expect painted(1, 0, :medium) == ["_m__", "_..x", "x.hx", "xb.x"]
  expect painted(2, 2, :air) == ["____", "___x", "x._x", "xb.x"]
}

test "the ends stay protected, though their height can change" {
  expect painted(0, 1, :high) == ["____", "x_.x", "x.hx", "xb.x"]
  expect painted(3, 1, :air) == ["____", "__._", "x.hx", "xb.x"]
}

test "paint outside the slice does nothing" {
  (column, row) = each((-1, 2), (4, 2), (1, -1), (1, 4))
  expect painted(column, row, :high) == hillside().lines()
}

test "lines that no slice has are refused" {
  expect Ground.from_lines([]) is none
  expect Ground.from_lines(["x"]) is none
  expect Ground.from_lines(["x.x", "x."]) is none
  expect Ground.from_lines(["x.x", "x..x"]) is none
  expect Ground.from_lines(["x?x"]) is none
  expect Ground.from_lines(["x.x", "x_x"]) is none
  expect Ground.from_lines(["x.."]) is none
}

test "whatever is painted reads back" (dabs: List<(u8, u8, Rock)>) {
  var ground = Ground(5, 4)
  for (column, row, rock) in dabs {
    ground.paint(Block { column: column % 5, row: row % 4 }, rock)
  }

  expect Ground.from_lines(ground.lines()) == ground
}

// Saved slices depend on this, so it's tried on each slice of 3 by 2 that four letters can spell.
test "lines are read unless rock hangs in the air, or an end isn't protected" {
  for number in 0..4096 {
    letters = List.filled_by(6, at => "_.hx"[(number >> (2 * at)) & 3])
    lines: List<Text> = [letters[..3].utf8_lossy(), letters[3..].utf8_lossy()]
    hangs = [0, 1, 2].any(at => letters[at] != '_' and letters[at + 3] == '_')
    has_open_end = [0, 2, 3, 5].any(at => letters[at] is '.' | 'h')
    expect Ground.from_lines(lines)?.lines() == if hangs or has_open_end { none } else { lines }
  }
}
