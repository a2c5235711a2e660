// The harm that a hold must never do, stated apart from the rule that prevents it.
import ./choice { Choice, are_one_size }
import ./choice_proofs { none_apart }
import ./choice_spec { agrees }
import ./ground { Block }
import ./nest { Nest }
import ./pushbacks { pit_prices }
import ./terms { Price }

// If any row has just the blocks that she chose, then those are the blocks that are held, whatever
// has become of the ground and the terms.
pub proof fn never_swaps_chosen_pit(choice: Choice, nest: Nest, row: Price) {
  require are_one_size(choice.mine, nest.mine), pit_prices(nest).has(row)
  require every block: Block { agrees(choice, nest.mine, nest.pit_at(row), block) }
  claim every block: Block {
    agrees(choice, nest.mine, nest.pit_at(choice.nearest_in(nest)), block)
  }

  // That row differs by no blocks, so nor does the nearest.
  width = nest.mine.ground.width()
  none_apart(choice, nest.mine, nest.pit_at(row), width)
  none_apart(choice, nest.mine, nest.pit_at(choice.nearest_in(nest)), width)
}
