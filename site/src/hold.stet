// The pit that she holds on show while the price moves.
import storage
import ./rules/choice { Choice }
import ./rules/nest { Nest }
import ./rules/terms { Price }
import ./save { Update }

// `settled` has the pits of the mine that's saved.
pub helper held_pit(settled: Nest) {
  // A price at which the held pit is best, in the mine that's saved.
  live slot = storage.slot<Price?>("ore-pit.hold", none, on.outside_change: choose_saved(settled))

  // Each tab has its own, which a change that's made in that tab leaves alone.
  var chosen: Choice? = @slot.value.map(best_at => Choice(settled, best_at))

  // A price at which the held pit is best in a nest, or none if nothing is held.
  pub fn best_at_in(nest: Nest) -> Price? {
    choice = try @chosen

    // An old save may hold an empty pit though there are rows, and does so until the mine changes.
    if nest.mine == choice.mine { choice.best_at } else { choice.nearest_in(nest) }
  }

  pub fn choose(best_at: Price?) {
    @chosen = best_at.map(price => Choice(settled, price))
    @slot.set(best_at)
  }

  pub fn let_go() { choose(none) }

  // Keeps the hold and its saved price in step with the saved mine.
  pub fn follow(update: Update) {
    known = copy @slot.value
    @slot.read_again()
    match update {
      // The pit that another tab has left on show counts here as the chosen one.
      :outside(_) => choose_saved(settled)
      :own(before, is_stored) => {
        // A tab that was frozen may have missed another's choice, and mustn't write over it.
        if @slot.value != known { choose_saved(Nest(before)) }
        best_at = best_at_in(settled)
        if is_stored and best_at != @slot.value { @slot.set(best_at) }
      }
    }
  }

  fn choose_saved(nest: Nest) { @chosen = @slot.value.map(best_at => Choice(nest, best_at)) }
}
