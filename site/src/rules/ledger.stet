// What comes out of a pit, and what it earns and costs.
import ./ground { Block }
import ./ledger_spec { Line, amount, column_total, entry, total }
import ./mine { Mine, Pit, block_limit, max_side }
import ./spec
import ./terms { Cents, Price }

// Ore that isn't worth milling counts as waste. `copper` is in hundredths of a tonne.
pub data Ledger {
  ore_blocks: Int = 0,
  waste_blocks: Int = 0,
  copper: Int = 0,
  sales: Cents = 0,
  digging: Cents = 0,
  milling: Cents = 0,
}

pub fn Ledger.value(self) -> Cents { @sales - @digging - @milling }

pub fn Ledger.blocks(self) -> Int { @ore_blocks + @waste_blocks }

pub fn Ledger.of_pit(mine: Mine, pit: Pit, price: Price) -> Ledger {
  require mine.is_modest() and pit.depths.size == mine.ground.width()
  require pit.depths.all(depth => 0 <= depth <= mine.ground.height)
  claim never panics
  claim result.value() == spec.value(mine, price, pit)
  claim every line: Line {
    amount(result, line) == total(mine, price, pit, pit.depths.size, line)
  }

  claim result.blocks() == total(mine, price, pit, pit.depths.size, :blocks)
  claim if result.value() > 0 { 0 < result.ore_blocks <= result.blocks() }

  var ledger = Ledger {}
  for column, depth in pit.depths {
    // The value so far is that of the columns that are done.
    invariant ledger.sales - ledger.digging - ledger.milling
      == range_list(0, column).sum(done => spec.column_value(mine, price, done, pit.depths[done]))
    invariant every line: Line {
      amount(ledger, line) == total(mine, price, pit, column, line)
    }

    invariant ledger.has_at_most(column * max_side)

    spec before = ledger.sales - ledger.digging - ledger.milling
    for row in 0..depth {
      invariant ledger.sales - ledger.digging - ledger.milling
        == before + spec.column_value(mine, price, column, row)
      invariant every line: Line {
        amount(ledger, line)
          == total(mine, price, pit, column, line) + column_total(mine, price, column, row, line)
      }

      invariant ledger.has_at_most(column * max_side + row)

      ledger.add(mine, Block { column, row }, price)
    }
  }

  ledger
}

// No line is larger than this many blocks could make it.
spec fn Ledger.has_at_most(self, blocks: Int) -> Bool {
  every line: Line { 0 <= amount(self, line) <= blocks * block_limit }
}

fn Ledger.add(edit self, mine: Mine, block: Block, price: Price) {
  claim every line: Line {
    amount(self, line) == amount(old self, line) + entry(mine, price, block, line)
  }

  (terms, rock) = (mine.terms, mine.ground.at(block))
  if rock == :air { return }
  @digging += terms.digging_cost(rock, block.row)
  if terms.is_milled(rock, price) {
    @ore_blocks += 1
    @copper += terms.copper(rock)
    @sales += terms.sales(rock, price)
    @milling += terms.milling_cost()
  } else {
    @waste_blocks += 1
  }
}
