// What each line of a ledger should hold. None of this runs.
import ./economics
import ./ground { Block }
import ./ledger { Ledger }
import ./mine { Mine, Pit }
import ./terms { Price }

pub type Line = blocks | ore_blocks | waste_blocks | copper | sales | digging | milling

pub spec fn amount(ledger: Ledger, line: Line) -> Int {
  match line {
    :blocks => ledger.ore_blocks + ledger.waste_blocks
    :ore_blocks => ledger.ore_blocks
    :waste_blocks => ledger.waste_blocks
    :copper => ledger.copper
    :sales => ledger.sales
    :digging => ledger.digging
    :milling => ledger.milling
  }
}

// What digging one block adds to a line.
pub spec fn entry(mine: Mine, price: Price, block: Block, line: Line) -> Int {
  (terms, rock) = (mine.terms, mine.ground.at(block))
  is_milled = economics.is_milled(terms, rock, price)
  match line {
    :blocks => if rock != :air { 1 } else { 0 }
    :ore_blocks => if is_milled { 1 } else { 0 }
    :waste_blocks => if rock != :air and not is_milled { 1 } else { 0 }
    :copper => if is_milled { economics.copper(terms, rock) } else { 0 }
    :sales => if is_milled { economics.sales(terms, rock, price) } else { 0 }
    :digging => economics.digging(terms, rock, block.row)
    :milling => if is_milled { economics.milling(terms) } else { 0 }
  }
}

// The sum of a line's entries for the top `depth` blocks of a column.
pub spec fn column_total(mine: Mine, price: Price, column: Int, depth: Int, line: Line) -> Int {
  range_list(0, depth).sum(row => entry(mine, price, Block { column, row }, line))
}

// The same for all that a pit digs in its first `count` columns.
pub spec fn total(mine: Mine, price: Price, pit: Pit, count: Int, line: Line) -> Int {
  range_list(0, count).sum(column => column_total(mine, price, column, pit.depths[column], line))
}
