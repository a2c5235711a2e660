// The wedge that the page draws is just what the slope rule makes a pit dig.
import ./floor_proofs { floor_gives_pit }
import ./floors { Floor, depth_limit, pit_above }
import ./ground { Block, block_size }
import ./mine { Mine, Pit }
import ./nest { Nest }
import ./pockets { outlook }
import ./spec

// No pit can dig a block and leave any of its wedge.
pub proof fn wedge_must_come_off(mine: Mine, block: Block, pit: Pit) {
  require spec.is_allowed(mine, pit), spec.is_dug(mine, pit, block)
  claim every other in mine.wedge(block) { pit.has(other) }
}

// Nothing more has to come off. Unless the wedge has protected ground in it, it's a pit by itself.
pub proof fn wedge_is_enough(mine: Mine, block: Block) {
  require mine.ground.has(block)
  require every other in mine.wedge(block) { mine.ground.at(other) != :protected }
  claim spec.is_allowed(mine, wedge_pit(mine, block)) and wedge_pit(mine, block).has(block)
  claim every other: Block {
    if mine.ground.has(other) and mine.ground.at(other) != :air {
      wedge_pit(mine, block).has(other) == mine.wedge(block).has(other)
    }
  }

  floor = wedge_floor(mine, block)
  prove every column in 0..floor.size { floor[column] <= depth_limit(mine, column) } by {
    if mine.ground.columns[column].find(:protected) is some(row) {
      prove not mine.wedge(block).has(Block { column, row })
    }
  }

  floor_gives_pit(mine, floor)
}

// The page explains a locked block by the protected ground in its wedge.
pub proof fn wedge_explains_lock(nest: Nest, block: Block) {
  require nest.mine.ground.has(block)
  claim (outlook(nest, [block]) == :locked)
    == any other in nest.mine.wedge(block) { nest.mine.ground.at(other) == :protected }

  if nest.mine.wedge(block).all(other => nest.mine.ground.at(other) != :protected) {
    wedge_is_enough(nest.mine, block)
  }
}

pub spec fn wedge_pit(mine: Mine, block: Block) -> Pit {
  require mine.ground.has(block)

  pit_above(wedge_floor(mine, block))
}

spec fn wedge_floor(mine: Mine, block: Block) -> Floor {
  require mine.ground.has(block)

  range_list(0, mine.ground.width()).map(column => {
    max((block.row + 1) * block_size - (column - block.column).abs() * mine.terms.rise, 0)
  })
}
