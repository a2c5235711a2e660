// The pit that's on show, which is the held one or else the best, and the figures that follow.
import ./block_model
import ./market
import ./project
import ./rules/candidates { compare_pits, pit_number }
import ./rules/ledger { Ledger }
import ./rules/nest { Nest }
import ./rules/pockets { Pocket, find_pockets }
import ./rules/schedule { Schedule }
import ./rules/terms { Price }

// This follows each dab of a stroke, and each step of the wall's slider.
pub live now = figures_of(project.nest)

// Redrawing the long tables at each dab would slow a stroke by a third, so they read this, which
// waits for its end.
pub live settled = figures_of(project.settled_nest)

// `number` is the pit's row in "Pit by pit", or 0 if it's empty.
pub data Held { best_at: Price, number: Size }

// A pit is named by a price at which it's best, which is always called `best_at`. The same price
// names another pit in another nest, so the two are only paired here.
pub helper figures_of(nest: Nest) {
  pub live held = project.hold.best_at_in(nest)
    .map(best_at => Held { best_at, number: pit_number(nest, best_at) })

  live best_at = @held?.best_at else market.price

  pub live pit = nest.pit_at(@best_at)
  pub live ledger = Ledger.of_pit(nest.mine, @pit, market.price)
  pub live schedule = Schedule.of_pit(nest, @best_at, market.price)

  // A hold changes none of these.
  pub live best_ledger = Ledger.of_pit(nest.mine, nest.pit_at(market.price), market.price)
  pub live candidates = compare_pits(nest, market.price)
  pub live pockets = find_pockets(nest)

  pub fn has_reached(pocket: Pocket) -> Bool { pocket.joins_by(@best_at) }

  pub fn to_csv() -> Text { block_model.to_csv(nest, @best_at, market.price) }
}
