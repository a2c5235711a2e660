// The pit that she holds on show while the price moves.
import storage
import ./rules/choice { Choice }
import ./rules/nest { Nest }
import ./rules/terms { Price }

// `settled` has the pits of the mine that's saved.
pub helper held_pit(settled: Nest) {
  // A price at which the held pit is best, in the mine that's saved.
  live saved = storage.slot<Price?>("ore-pit.hold", none, on.outside_change: choose_saved())

  // Each tab has its own, which a change that's made in that tab leaves alone.
  var chosen: Choice? = @saved.value.map(price => Choice(settled, price))

  // A price at which the held pit is best in a nest, or none if nothing is held.
  pub fn best_at_in(nest: Nest) -> Price? {
    choice = try @chosen

    // An old save may hold an empty pit though there are rows, and does so until the mine changes.
    if nest.mine == choice.mine { choice.best_at } else { choice.nearest_in(nest) }
  }

  pub fn choose(best_at: Price?) {
    @chosen = best_at.map(price => Choice(settled, price))
    @saved.set(best_at)
  }

  pub fn let_go() { choose(none) }

  // The mine has been saved, and the held pit may be best at another price in it.
  pub fn save() {
    best_at = best_at_in(settled)
    if best_at != @saved.value { @saved.set(best_at) }
  }

  // The pit that another tab has left on show counts here as the chosen one.
  pub fn choose_saved() { @chosen = @saved.value.map(price => Choice(settled, price)) }

  // A tab that was frozen may have missed another's choice, and mustn't write over it.
  pub fn catch_up() {
    known = copy @saved.value
    @saved.read_again()
    if @saved.value != known { choose_saved() }
  }
}
