// What makes some blocks a pocket. None of this runs.
import ./ground { Block, Ground, precedes_by_column }

pub spec fn is_ore(ground: Ground, block: Block) -> Bool {
  ground.has(block) and ground.at(block) is :low | :medium | :high | :bonanza
}

// They meet at an edge or a corner, or are the same block.
pub spec fn touch(a: Block, b: Block) -> Bool {
  (a.column - b.column).abs() <= 1 and (a.row - b.row).abs() <= 1
}

// The blocks hang together, since each touches one that's listed before it.
pub spec fn is_connected(blocks: [Block]) -> Bool {
  every at in 1..blocks.size {
    any earlier in 0..at { touch(blocks[earlier], blocks[at]) }
  }
}

// No ore that touches the blocks is left out.
pub spec fn is_whole(ground: Ground, blocks: [Block]) -> Bool {
  every block in blocks {
    every other: Block {
      if is_ore(ground, other) and touch(block, other) { blocks.has(other) }
    }
  }
}

// The blocks are one whole body of ore, with none twice, and the leftmost comes first.
pub spec fn is_body(ground: Ground, blocks: [Block]) -> Bool {
  blocks.size > 0
    and (every block in blocks {
      is_ore(ground, block) and not precedes_by_column(block, blocks[0])
    })
    and (every at, block in blocks {
      every earlier in 0..at { blocks[earlier] != block }
    })
    and is_connected(blocks)
    and is_whole(ground, blocks)
}

// A is 1, Z is 26 and AA is 27.
pub spec fn place_in_alphabet(name: [u8]) -> Int {
  last = name.last() else return 0
  place_in_alphabet(name[..name.size - 1]) * 26 + Int(last) - 'A' + 1
}

// Ore that hangs together can't spread into a whole body from outside it.
pub proof fn stays_outside(ground: Ground, whole: [Block], blocks: [Block]) {
  require is_whole(ground, whole), is_connected(blocks), blocks.size > 0, not whole.has(blocks[0])
  require every block in blocks { is_ore(ground, block) }
  claim every block in blocks { not whole.has(block) }
}
