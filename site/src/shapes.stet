// SVG paths for blocks and pits. They're in meters, from the top left corner of the slice.
import ./rules/ground { Block, Ground, Rock, block_size }
import ./rules/mine { Pit }

// Fills some blocks. Those that follow one another down a column become one rectangle.
pub fn area(blocks: [Block]) -> Text {
  var path = "", start = 0
  for at, block in blocks {
    if blocks.get(at + 1) == Block { ..block, row: block.row + 1 } { continue }
    (left, top) = (block.column * block_size, blocks[start].row * block_size)
    path.add("M{left} {top}h{block_size}V{(block.row + 1) * block_size}h-{block_size}z")
    start = at + 1
  }

  path
}

pub fn rock_area(ground: Ground, rock: Rock) -> Text {
  area(ground.blocks().filter(block => ground.at(block) == rock))
}

// Fills the rock that a pit takes out.
pub fn pit_area(ground: Ground, pit: Pit) -> Text {
  area(ground.blocks().filter(block => pit.has(block) and ground.at(block) != :air))
}

// The line of a pit's benches, from one rim to the other.
pub fn pit_outline(ground: Ground, pit: Pit) -> Text {
  var path = "", is_inside = false
  for column, depth in pit.depths {
    (left, surface) = (column * block_size, ground.surface(column))
    if depth > surface {
      if not is_inside {
        path.add("M{left} {min(ground.surface(column - 1), depth) * block_size}")
      }

      path.add("V{depth * block_size}H{left + block_size}")
    } else if is_inside {
      path.add("V{min(surface, pit.depths[column - 1]) * block_size}")
    }

    is_inside = depth > surface
  }

  path
}
