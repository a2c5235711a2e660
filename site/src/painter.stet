// The brush that's in hand, and the paint that it leaves. drag.stet says how a stroke ends.
import ./brush { Brush, Tip, Tool }
import ./cursor
import ./drag
import ./project
import ./rules/ground { Block }

pub var brush = Brush { tool: :paint(:high), tip: :medium }

// Where the latest stroke has got to.
var reached = Block { column: 0, row: 0 }

pub live is_painting = drag.is_on(:slice) and @brush.tool != :inspect

pub fn pick_tool(tool: Tool) { @brush.tool = tool }

pub fn pick_tip(tip: Tip) { @brush.tip = tip }

pub fn press(pointer: Int, block: Block) {
  if is_shut_out(pointer) { return }
  drag.begin(:slice, pointer)
  @reached = block
  move(pointer, block)
}

pub fn move(pointer: Int, block: Block) {
  if is_shut_out(pointer) { return }
  if drag.is_on(:slice) {
    paint(@reached, block)
    @reached = block
  }

  cursor.move_to(if project.mine.ground.has(block) { block } else { none })
}

pub fn dab_at_cursor() {
  if drag.is_on(:slice) { return }
  block = cursor.block else return
  paint(block, block)
  project.commit()
}

// Only the pointer that began a stroke can go on with it.
fn is_shut_out(pointer: Int) -> Bool { drag.pointer_on(:slice) is some(owner) and owner != pointer }

fn paint(from: Block, to: Block) {
  var mine = project.mine
  @brush.drag(edit mine.ground, project.saved.mine.ground, from, to)
  project.preview(mine)
}
