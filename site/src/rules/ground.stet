// A vertical slice of ground, cut into square blocks.

// A block's width and height, in meters.
pub const block_size = 10

// The letter stands for the rock when a slice is written as text.
pub table Rock | label: Str     | letter: u8 {
  air          | "Air"          | '_'
  waste        | "Waste rock"   | '.'
  low          | "Low grade"    | 'l'
  medium       | "Medium grade" | 'm'
  high         | "High grade"   | 'h'
  bonanza      | "Bonanza"      | 'b'
  protected    | "Protected"    | 'x'
}

pub fn Rock.is_ore(self) -> Bool { self is :low | :medium | :high | :bonanza }

// Columns count from the left, and rows from the top.
pub data Block { column: Int, row: Int }

pub type Ground { pub readonly height: Size, pub readonly columns: List<List<Rock>> }
  claim @columns.size >= 2
  claim every column in @columns { column.size == @height }
  // Nobody knows what lies beyond the slice, so its two ends are protected. That keeps every wall
  // of a pit inside it.
  claim every rock in @columns[0] { rock is :air | :protected }
  claim every rock in @columns[@columns.size - 1] { rock is :air | :protected }

// A slice that has nothing in it but air.
pub fn Ground.new(width: Size, height: Size) -> Ground {
  require width >= 2

  Ground { height, columns: List.filled(width, List.filled(height, Rock.air)) }
}

pub fn Ground.width(self) -> Size { @columns.size }

pub fn Ground.has(self, block: Block) -> Bool {
  0 <= block.column < @width() and 0 <= block.row < @height
}

pub fn Ground.at(self, block: Block) -> Rock { @columns[block.column][block.row] }

pub fn Ground.is_end(self, column: Int) -> Bool { column == 0 or column == @width() - 1 }

// The row of a column's highest rock, or the slice's height if it has none.
pub fn Ground.surface(self, column: Int) -> Size {
  @columns[column].find_where(rock => rock != :air) else @height
}

// Every block, a column at a time.
pub fn Ground.blocks(self) -> List<Block> {
  List.filled_by(@width() * @height, at => Block { column: at / @height, row: at % @height })
}

// Rock never hangs in the air. So air takes away all that's above it, and rock that's painted in
// the sky gets waste rock under it. A block that's outside the slice is ignored.
pub fn Ground.paint(edit self, block: Block, rock: Rock) {
  if not @has(block) { return }
  if rock == :air {
    for row in 0..=block.row { @set(block.column, row, :air) }
  } else {
    for row in block.row..@surface(block.column) { @set(block.column, row, :waste) }
    @set(block.column, block.row, rock)
  }
}

fn Ground.set(edit self, column: Int, row: Int, rock: Rock) {
  @columns[column][row] = if @is_end(column) and rock != :air { :protected } else { rock }
}

// One line of letters for each row.
pub fn Ground.lines(self) -> List<Text> {
  List.filled_by(@height, row => @columns.map(column => column[row].letter).utf8_lossy())
}

// Returns none unless the lines are just what `lines` gives for some slice.
pub fn Ground.from_lines(lines: [Text]) -> Ground? {
  width = (try lines.first()).size
  if width < 2 { return none }
  var ground = Ground(width, lines.size)
  for row, line in lines {
    for column, letter in line.bytes {
      ground.paint(Block { column, row }, try Rock.all.first_where(rock => rock.letter == letter))
    }
  }

  if ground.lines() == lines { ground } else { none }
}
