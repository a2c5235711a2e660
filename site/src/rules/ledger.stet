// What comes out of a pit, and what it earns and costs.
import ./ground { Block }
import ./mine { Mine, Pit }
import ./spec
import ./terms { Cents, Price }

// Ore that isn't worth milling counts as waste. `copper` is in hundredths of a tonne.
pub data Ledger {
  ore_blocks: Int = 0,
  waste_blocks: Int = 0,
  copper: Int = 0,
  sales: Cents = 0,
  digging: Cents = 0,
  milling: Cents = 0,
}

pub fn Ledger.value(self) -> Cents { @sales - @digging - @milling }

pub fn Ledger.blocks(self) -> Int { @ore_blocks + @waste_blocks }

pub fn Ledger.of_pit(mine: Mine, pit: Pit, price: Price) -> Ledger {
  claim result.value() == spec.value(mine, price, pit)

  var ledger = Ledger {}
  for column, depth in pit.depths {
    invariant ledger.sales - ledger.digging - ledger.milling
      == range_list(0, column).sum(done => spec.column_value(mine, price, done, pit.depths[done]))

    spec before = ledger.sales - ledger.digging - ledger.milling
    for row in 0..depth {
      invariant ledger.sales - ledger.digging - ledger.milling
        == before + spec.column_value(mine, price, column, row)

      ledger.add(mine, Block { column, row }, price)
    }
  }

  ledger
}

fn Ledger.add(edit self, mine: Mine, block: Block, price: Price) {
  (terms, rock) = (mine.terms, mine.ground.at(block))
  if rock == :air { return }
  @digging += terms.digging_cost(rock, block.row)
  if terms.is_milled(rock, price) {
    @ore_blocks += 1
    @copper += terms.copper(rock)
    @sales += terms.sales(rock, price)
    @milling += terms.milling_cost()
  } else {
    @waste_blocks += 1
  }
}
