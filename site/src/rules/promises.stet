// The harms that a pit must never do, stated apart from the rules that prevent them.
import ./ground { Block, Rock, block_size }
import ./ledger { Ledger }
import ./mine { Pit }
import ./nest { Nest }
import ./spec
import ./terms { Price, Terms }

// Protected ground isn't dug, and it isn't tunneled under either.
pub proof fn never_undermines(nest: Nest, price: Price, block: Block, deeper: Int) {
  require nest.mine.ground.has(block), nest.mine.ground.at(block) == :protected, block.row <= deeper
  claim not nest.pit_at(price).has(Block { ..block, row: deeper })
}

// Between any two columns, however far apart, the pit is no more than a block deeper than the
// chosen slope allows.
pub proof fn never_too_steep(nest: Nest, price: Price, high: Int, low: Int) {
  require 0 <= high < nest.mine.ground.width(), 0 <= low < nest.mine.ground.width()
  claim (nest.pit_at(price).depths[low] - nest.pit_at(price).depths[high] - 1) * block_size
    < (low - high).abs() * nest.mine.terms.rise

  pit = nest.pit_at(price)
  if pit.depths[low] > pit.depths[high] {
    deepest = Block { column: low, row: pit.depths[low] - 1 }
    first_left = Block { column: high, row: pit.depths[high] }
    prove spec.is_dug(nest.mine, pit, deepest) and nest.mine.ground.has(first_left)
    prove not spec.requires(deepest, first_left, nest.mine.terms.rise)
  }
}

// The pit never loses money, and if no pit makes any, nothing is dug.
pub proof fn never_loses_money(nest: Nest, price: Price) {
  claim spec.value(nest.mine, price, nest.pit_at(price)) > 0
    or every depth in nest.pit_at(price).depths { depth == 0 }

  nothing = Pit { depths: List.filled(nest.mine.ground.width(), 0) }

  // Digging nothing is one of the pits that the best has to beat.
  prove spec.beats(nest.mine, price, nest.pit_at(price), nothing)
}

// The nested pits start from this one, which isn't drawn.
pub proof fn never_digs_for_nothing(nest: Nest) {
  claim every depth in nest.pit_at(0).depths { depth == 0 }

  never_loses_money(nest, 0)
}

// The page says to dig nothing when the ledger has no blocks, and otherwise divides by its ore.
pub proof fn never_digs_only_waste(nest: Nest, price: Price, ledger: Ledger) {
  require ledger == Ledger.of_pit(nest.mine, nest.pit_at(price), price)
  claim if ledger.blocks() == 0 {
    ledger.value() == 0 and every depth in nest.pit_at(price).depths { depth == 0 }
  } else {
    ledger.value() > 0 and ledger.ore_blocks > 0
  }

  never_loses_money(nest, price)
}

// Finding copper in a block never makes it worth less than waste, so the mill is never run at a
// loss. Nor is a block worth more for lying deeper, or less at a higher price.
pub proof fn never_values_backward(terms: Terms, rock: Rock, row: u16, price: Price, more: Price) {
  require price <= more
  claim terms.block_value(rock, row, price) >= terms.block_value(:waste, row, price)
  claim terms.block_value(rock, Int(row) + 1, price) <= terms.block_value(rock, row, price)
  claim terms.block_value(rock, row, more) >= terms.block_value(rock, row, price)
}
