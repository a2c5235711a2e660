// The pits that are best at some price, compared at one price.
import ./nest { Nest }
import ./pushbacks { pit_prices, pushback }
import ./schedule { Schedule, Totals }
import ./terms { Price }

pub data Candidate { best_from: Price, totals: Totals }

// Every different pit but the empty one, from the smallest. Each is the one before and one more
// pushback, so a single schedule grows through them all.
pub fn compare_pits(nest: Nest, price: Price) -> List<Candidate> {
  var found = List<Candidate>(), schedule = Schedule(nest.mine, price)
  for best_from in pit_prices(nest) {
    schedule.dig(pushback(nest, best_from))
    found.push(Candidate { best_from, totals: schedule.totals() })
  }

  found
}

// The position of the highest present value, or none if none is above $0. The first wins a tie.
pub fn most_valuable(pits: [Candidate]) -> Size? {
  highest = try pits.map(pit => pit.totals.present_value).max()
  pits.find_where(pit => pit.totals.present_value == highest and highest > 0)
}

// The number of the pit that's best at a price, counting from 1. It's 0 for the empty pit.
pub fn pit_number(nest: Nest, price: Price) -> Size {
  pit_prices(nest).count(from => from <= price)
}
