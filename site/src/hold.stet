// The pit that she holds on show while the price moves.
import storage
import ./rules/choice { Choice }
import ./rules/nest { Nest }
import ./rules/terms { Price }

// `shown` has the pits of the mine that's on show, and `settled` those of the one that's saved.
pub helper held_pit(shown: Nest, settled: Nest) {
  // A price at which the held pit is best, in the mine that's saved.
  live saved = storage.slot<Price?>("ore-pit.hold", none, on.outside_change: choose_saved())

  // Each tab has its own, which a change that's made in that tab leaves alone.
  var chosen: Choice? = @saved.value.map(price => Choice(settled, price))

  // A price at which the held pit is best, in each of the two mines.
  pub live best_at = @chosen.map(choice => price_in(shown, choice))
  pub live settled_best_at = @chosen.map(choice => price_in(settled, choice))

  pub fn choose(best_at: Price?) {
    @chosen = best_at.map(price => Choice(settled, price))
    @saved.set(best_at)
  }

  pub fn let_go() { choose(none) }

  // The mine has been saved, and the held pit may be best at another price in it.
  pub fn save() {
    if @settled_best_at != @saved.value { @saved.set(@settled_best_at) }
  }

  // The pit that another tab has left on show counts here as the chosen one.
  pub fn choose_saved() { @chosen = @saved.value.map(price => Choice(settled, price)) }

  // A tab that was frozen may have missed another's choice, and mustn't write over it.
  pub fn catch_up() {
    known = copy @saved.value
    @saved.read_again()
    if @saved.value != known { choose_saved() }
  }
}

// An old save may hold an empty pit though there are rows, and does so until the mine changes.
fn price_in(nest: Nest, choice: Choice) -> Price {
  if nest.mine == choice.mine { choice.best_at } else { choice.nearest_in(nest) }
}
