// The pits that are best at some price, compared at one price.
import ./nest { Nest }
import ./pushbacks { pit_prices, pushback }
import ./schedule { Schedule, Totals }
import ./schedule_proofs { next_pit_is_ordered, only_one_schedule, same_pit_since, starts_empty }
import ./schedule_spec { blocks_of }
import ./spec { price_of_pit }
import ./terms { Price }

// `best_at` is the lowest price at which the pit is best.
pub data Candidate { best_at: Price, totals: Totals }

// Every different pit but the empty one, from the smallest. Each is the one before and one more
// pushback, so a single schedule grows through them all.
pub fn compare_pits(nest: Nest, price: Price) -> List<Candidate> {
  claim result.map(pit => pit.best_at) == pit_prices(nest)
  claim every pit in result {
    pit.totals == Schedule.of_pit(nest, pit.best_at, price).totals()
  }

  var found = List<Candidate>(), schedule = Schedule(nest.mine, price)
  prices = pit_prices(nest)
  proof starts_empty(nest)
  for at, best_at in prices {
    // So far it's the schedule of the pit before this one.
    invariant schedule.is_of(nest, price_of_pit(prices, at), price)

    proof next_pit_is_ordered(nest, at, blocks_of(schedule.digs))
    schedule.dig(pushback(nest, best_at))
    proof only_one_schedule(nest, best_at, price, schedule, Schedule.of_pit(nest, best_at, price))
    found.push(Candidate { best_at, totals: schedule.totals() })
  }

  found
}

// The position of the highest present value, or none if none is above $0. The first wins a tie.
pub fn most_valuable(pits: [Candidate]) -> Size? {
  claim (result is none) == every pit in pits { pit.totals.present_value <= 0 }
  claim if result is some(marked) {
    marked < pits.size and every at, pit in pits {
      lead = pits[marked].totals.present_value - pit.totals.present_value
      lead > 0 or (lead == 0 and marked <= at)
    }
  }

  highest = try pits.map(pit => pit.totals.present_value).max()
  pits.find_where(pit => pit.totals.present_value == highest and highest > 0)
}

// The number of the pit that's best at a price, counting from 1. It's 0 for the empty pit.
pub fn pit_number(nest: Nest, best_at: Price) -> Size {
  claim result <= pit_prices(nest).size
  claim nest.pit_at(best_at) == nest.pit_at(price_of_pit(pit_prices(nest), result))

  prices = pit_prices(nest)
  number = prices.find_where(from => from > best_at) else prices.size
  proof same_pit_since(nest, number, best_at)
  number
}
