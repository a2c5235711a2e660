// A vertical slice of ground, cut into square blocks.

// A block's width and height, in meters.
pub const block_size = 10

// The letter stands for the rock when a slice is written as text.
pub table Rock | label: Str     | letter: u8 {
  air          | "Air"          | '_'
  waste        | "Waste rock"   | '.'
  low          | "Low grade"    | 'l'
  medium       | "Medium grade" | 'm'
  high         | "High grade"   | 'h'
  bonanza      | "Bonanza"      | 'b'
  protected    | "Protected"    | 'x'
}

pub fn Rock.is_ore(self) -> Bool { self is :low | :medium | :high | :bonanza }

// Columns count from the left, and rows from the top.
pub data Block { column: Int, row: Int }

// From the left column across, and then from the top.
pub spec fn precedes_by_column(a: Block, b: Block) -> Bool {
  a.column < b.column or (a.column == b.column and a.row < b.row)
}

// From the top row down, and then from the left.
pub spec fn precedes_by_row(a: Block, b: Block) -> Bool {
  a.row < b.row or (a.row == b.row and a.column < b.column)
}

// The blocks go down each column in turn, from the left, so none is there twice.
pub spec fn are_in_order(blocks: [Block]) -> Bool {
  every later in 0..blocks.size {
    every earlier in 0..later { precedes_by_column(blocks[earlier], blocks[later]) }
  }
}

pub type Ground { pub readonly height: Size, pub readonly columns: List<List<Rock>> }
  claim @columns.size >= 2
  claim every column in @columns { column.size == @height }
  // Nobody knows what lies beyond the slice, so its two ends are protected. So no pit digs either,
  // but a wedge can run out over one that has been cut down, and counts nothing beyond it.
  claim every rock in @columns[0] { rock is :air | :protected }
  claim every rock in @columns[@columns.size - 1] { rock is :air | :protected }
  // Rock never hangs in the air.
  claim every column in @columns {
    every lower, rock in column {
      if rock == :air {
        every upper in 0..lower { column[upper] == :air }
      }
    }
  }

// A slice that has nothing in it but air.
pub fn Ground.new(width: Size, height: Size) -> Ground {
  require width >= 2
  claim result.width() == width and result.height == height

  Ground { height, columns: List.filled(width, List.filled(height, Rock.air)) }
}

pub fn Ground.width(self) -> Size { @columns.size }

pub fn Ground.has(self, block: Block) -> Bool {
  0 <= block.column < @width() and 0 <= block.row < @height
}

pub fn Ground.at(self, block: Block) -> Rock { @columns[block.column][block.row] }

pub fn Ground.is_end(self, column: Int) -> Bool { column == 0 or column == @width() - 1 }

// The row of a column's highest rock, or the slice's height if it has none.
pub fn Ground.surface(self, column: Int) -> Size {
  @columns[column].find_where(rock => rock != :air) else @height
}

// Every block, a column at a time.
pub fn Ground.blocks(self) -> List<Block> {
  claim every block: Block { result.has(block) == @has(block) }
  claim are_in_order(result)

  blocks =
    List.filled_by(@width() * @height, at => Block { column: at / @height, row: at % @height })
  prove every block: Block {
    if @has(block) { blocks[block.column * @height + block.row] == block }
  }

  blocks
}

// Air takes away all that's above it, and rock that's painted in the sky gets waste rock under it.
// A block that's outside the slice is ignored.
pub fn Ground.paint(edit self, block: Block, rock: Rock) {
  claim @width() == old @width() and @height == old @height
  claim every column in 0..@width() {
    every row in 0..@height {
      @columns[column][row] == (old self).painted(block, rock, Block { column, row })
    }
  }

  if not @has(block) { return }
  if rock == :air {
    for row in 0..=block.row { @set(block.column, row, :air) }
  } else {
    spec surface = @surface(block.column)
    for row in reverse block.row..@surface(block.column) {
      invariant every column in 0..@width() {
        every at in 0..@height {
          @columns[column][at]
            == if column == block.column and row <= at < surface {
              if @is_end(column) { Rock.protected } else { Rock.waste }
            } else {
              old @columns[column][at]
            }
        }
      }

      @set(block.column, row, :waste)
    }

    @set(block.column, block.row, rock)
  }
}

// What's at `place` once `block` has been painted with `rock`.
pub spec fn Ground.painted(self, block: Block, rock: Rock, place: Block) -> Rock {
  was = @columns[place.column][place.row]
  if not @has(block) or place.column != block.column { return was }
  if rock == :air {
    return if place.row <= block.row { :air } else { was }
  }

  if place.row < block.row or (place.row > block.row and was != :air) { return was }
  if place.column == 0 or place.column == @columns.size - 1 { return :protected }
  if place.row == block.row { rock } else { :waste }
}

fn Ground.set(edit self, column: Int, row: Int, rock: Rock) {
  proved require 0 <= column < @width() and 0 <= row < @height
  proved require if rock == :air {
    row == 0 or @columns[column][row - 1] == :air
  } else {
    row == @height - 1 or @columns[column][row + 1] != :air
  }

  @columns[column][row] = if @is_end(column) and rock != :air { :protected } else { rock }
}

// One line of letters for each row.
pub fn Ground.lines(self) -> List<Text> {
  claim @is_written_as(result)

  List.filled_by(@height, row => @columns.map(column => column[row].letter).utf8_lossy())
}

pub spec fn Ground.is_written_as(self, lines: [Text]) -> Bool {
  lines.size == @height and every row, line in lines {
    line.size == @columns.size
      and every column, letter in line.bytes { letter == @columns[column][row].letter }
  }
}

// Returns none unless the lines are just what `lines` gives for some slice.
pub fn Ground.from_lines(lines: [Text]) -> Ground? {
  claim if result is some(ground) { ground.is_written_as(lines) }

  // So every slice reads back as it was, however it was painted.
  claim every written: Ground {
    if written.height > 0 and written.is_written_as(lines) { result == written }
  }

  width = (try lines.first()).size
  if width < 2 { return none }
  var ground = Ground(width, lines.size)
  for row, line in lines {
    invariant is_read_up_to(ground, lines, row, 0)

    for column, letter in line.bytes {
      invariant is_read_up_to(ground, lines, row, column)

      ground.paint(Block { column, row }, try Rock.all.first_where(rock => rock.letter == letter))
    }
  }

  if ground.lines() == lines { ground } else { none }
}

// If the lines are some slice's, `ground` matches it in all that's written before one letter.
spec fn is_read_up_to(ground: Ground, lines: [Text], row: Int, column: Int) -> Bool {
  every written: Ground {
    if written.is_written_as(lines) {
      ground.height == written.height
        and ground.columns.size == written.columns.size
        and every across in 0..written.columns.size {
          every down in 0..written.height {
            if down < row or (down == row and across < column) {
              ground.columns[across][down] == written.columns[across][down]
            }
          }
        }
    }
  }
}
