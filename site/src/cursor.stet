// The block that the pointer is over, or that the arrow keys have moved to.
import ./project
import ./rules/ground { Block }

pub var block: Block? = none

pub fn move_to(block: Block?) { @block = block }

pub fn hide() { @block = none }

// The first press of an arrow key only brings the cursor to the middle of the slice.
pub fn nudge(right: Int, down: Int) {
  ground = project.mine.ground
  @block = match @block {
    none => Block { column: ground.width() / 2, row: ground.height / 2 }
    some(from) => Block {
      column: (from.column + right).clamp(0, ground.width() - 1),
      row: (from.row + down).clamp(0, ground.height - 1),
    }
  }
}
