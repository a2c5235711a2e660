// A slice together with its terms, and the pits that might be dug in it.
import ./ground { Block, Ground, are_in_order, block_size }
import ./spec
import ./terms { Cents, Price, Rise, Terms }

pub data Mine { ground: Ground, terms: Terms }

// A modest slice has at most this many blocks each way, which is far more than the page's has. No
// block of one earns or costs more cents than `block_limit`, so no sum of money can overflow.
pub const max_side = 1000
pub const block_limit = 1_000_000_000_000

pub fn Mine.is_modest(self) -> Bool { @ground.width() <= max_side and @ground.height <= max_side }

// How many blocks are gone from the top of each column, counting air. A block can't be dug from
// under another, so every pit can be written this way.
pub data Pit { depths: List<Int> }

pub fn Pit.has(self, block: Block) -> Bool { block.row < @depths[block.column] }

// Whether `other` is in the wedge that widens upward from `block`, measured between their centers.
pub fn requires(block: Block, other: Block, rise: Rise) -> Bool {
  (block.column - other.column).abs() * rise <= (block.row - other.row) * block_size
}

pub fn Mine.block_value(self, block: Block, price: Price) -> Cents {
  claim result == spec.block_value(self, price, block)

  @terms.block_value(@ground.at(block), block.row, price)
}

// The rock that has to come out to mine a block, including that block.
pub fn Mine.wedge(self, block: Block) -> List<Block> {
  claim every other: Block {
    result.has(other)
      == (@ground.has(other)
        and @ground.at(other) != :air
        and spec.requires(block, other, @terms.rise))
  }

  claim are_in_order(result)

  @ground.blocks()
    .filter(other => requires(block, other, @terms.rise) and @ground.at(other) != :air)
}
