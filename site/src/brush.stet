// What each tool does to the ground.
import ./rules/ground { Block, Ground, Rock }

pub type Tool = paint(Rock) | surface | inspect

// A brush's width, in blocks.
pub table Tip | label: Str     | width: Int {
  small       | "Small brush"  | 1
  medium      | "Medium brush" | 3
  large       | "Large brush"  | 5
}

pub data Brush { tool: Tool, tip: Tip }

// The blocks of the slice that are under the brush. Only paint has a width.
pub fn Brush.footprint(self, ground: Ground, center: Block) -> List<Block> {
  radius = if @tool is :paint(_) { @tip.width / 2 } else { 0 }
  var blocks = List<Block>()
  for right in -radius..=radius {
    for down in -radius..=radius {
      block = Block { column: center.column + right, row: center.row + down }
      if right * right + down * down <= radius * (radius + 1) and ground.has(block) {
        blocks.push(block)
      }
    }
  }

  blocks
}

// A pointer reports only a few points of a quick stroke, so this fills in the line between two.
// `start` is the ground as it was when the whole stroke began.
pub fn Brush.drag(self, edit ground: Ground, start: Ground, from: Block, to: Block) {
  require start.width() == ground.width() and start.height == ground.height
  claim @could_make(start, old ground, ground)

  steps = max((to.column - from.column).abs(), (to.row - from.row).abs())
  for step in 0..=steps {
    column = part_way(from.column, to.column, step, steps)
    @dab(edit ground, start, Block { column, row: part_way(from.row, to.row, step, steps) })
  }
}

// No tool changes the slice's size. Paint only turns rock into the rock that's in hand, and
// inspecting changes nothing. The surface tool takes rock away, and any that it leaves is the rock
// that the stroke found there, or new ground in what was sky.
spec fn Brush.could_make(self, start: Ground, before: Ground, after: Ground) -> Bool {
  after.width() == before.width()
    and after.height == before.height
    and every column in 0..before.width() {
      every row in 0..before.height {
        (was, now) = (before.columns[column][row], after.columns[column][row])
        found = start.columns[column][row]
        new_ground: Rock = if before.is_end(column) { :protected } else { :waste }
        now == was or match @tool {
          :paint(rock) => was != :air and now == rock
          :surface => now == :air or now == if found == :air { new_ground } else { found }
          :inspect => false
        }
      }
    }
}

fn part_way(from: Int, to: Int, step: Int, steps: Int) -> Int {
  if steps == 0 { from } else { from + (2 * (to - from) * step + steps).floor_div(2 * steps) }
}

fn Brush.dab(self, edit ground: Ground, start: Ground, center: Block) {
  proved require start.width() == ground.width() and start.height == ground.height
  claim @could_make(start, old ground, ground)

  match @tool {
    // Paint stays out of the sky, or a wide brush would raise hills by accident.
    :paint(rock) => for block in @footprint(ground, center) {
      if ground.at(block) != :air { ground.paint(block, rock) }
    }
    :surface => @set_surface(edit ground, start, Block {
      ..center,
      row: center.row.clamp(0, ground.height - 1),
    })
    :inspect => {}
  }
}

// Makes a block the highest rock of its column. Rock that the stroke has cut away comes back as it
// was, and only the sky is filled with waste.
fn Brush.set_surface(self, edit ground: Ground, start: Ground, top: Block) {
  proved require @tool == :surface
  proved require start.width() == ground.width() and start.height == ground.height
  claim @could_make(start, old ground, ground)

  if not ground.has(top) { return }
  ground.paint(Block { ..top, row: top.row - 1 }, :air)
  for row in reverse top.row..ground.surface(top.column) {
    invariant @could_make(start, old ground, ground)
    invariant row == ground.height or ground.columns[top.column][row] != :air

    block = Block { ..top, row }
    ground.paint(block, if start.at(block) == :air { :waste } else { start.at(block) })
  }
}
