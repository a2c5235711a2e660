// The brush that's in hand, and the stroke that it's making.
import ./brush { Brush, Tip, Tool }
import ./project
import ./rules/ground { Block }

// Only the pointer that began a stroke can go on with it.
data Stroke { pointer: Int, last: Block, cursor_before: Block? }

var stroke: Stroke? = none

pub var brush = Brush { tool: :paint(:high), tip: :medium }

// The block that the pointer is over, or that the arrow keys have moved to.
pub var cursor: Block? = none

pub live is_painting = @stroke is not none and @brush.tool != :inspect

pub fn pick_tool(tool: Tool) { @brush.tool = tool }

pub fn pick_tip(tip: Tip) { @brush.tip = tip }

pub fn press(pointer: Int, block: Block) {
  if @stroke is some(begun) and begun.pointer != pointer { return }
  @stroke = Stroke { pointer, last: block, cursor_before: @cursor }
  move(pointer, block)
}

pub fn move(pointer: Int, block: Block) {
  if @stroke is some(begun) {
    if begun.pointer != pointer { return }
    paint(begun.last, block)
    @stroke = Stroke { ..begun, last: block }
  }

  @cursor = if project.mine.ground.has(block) { block } else { none }
}

pub fn release(pointer: Int) {
  if @stroke?.pointer == pointer { finish() }
}

// Keeps a stroke that's still being made, and lets the rest of its drag do nothing.
pub fn finish() {
  if @stroke.take() is not none { project.commit() }
}

// Takes back a stroke that's still being made.
pub fn abandon() {
  if @stroke.take() is not none { project.discard() }
}

// The stroke was the start of a pinch, so even the block that's being inspected stays the same.
pub fn take_back_touch() {
  if @stroke is some(begun) { @cursor = begun.cursor_before }
  abandon()
}

// The browser has taken a pointer over.
pub fn lose(pointer: Int) {
  if @stroke?.pointer == pointer { abandon() }
}

pub fn hide_cursor() { @cursor = none }

// The slice has lost the focus, perhaps to another window, so it may never hear a stroke end.
pub fn look_away() {
  hide_cursor()
  finish()
}

// The first press of an arrow key only brings the cursor to the middle of the slice.
pub fn nudge(right: Int, down: Int) {
  ground = project.mine.ground
  @cursor = match @cursor {
    none => Block { column: ground.width() / 2, row: ground.height / 2 }
    some(block) => Block {
      column: (block.column + right).clamp(0, ground.width() - 1),
      row: (block.row + down).clamp(0, ground.height - 1),
    }
  }
}

pub fn dab_at_cursor() {
  if @stroke is not none { return }
  block = @cursor else return
  paint(block, block)
  project.commit()
}

fn paint(from: Block, to: Block) {
  var mine = project.mine
  @brush.drag(edit mine.ground, project.saved.mine.ground, from, to)
  project.preview(mine)
}
