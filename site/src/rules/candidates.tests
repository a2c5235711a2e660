import ./helpers { mine_of, random_mine }
import ./models
import ./terms { Discount, Hundredths, Rise, Terms, max_price }

test "each row has the figures of its pit, when that's planned by itself" (
  seed: u64,
  discount: Discount,
  rise: Rise,
  price: Price,
) {
  (keeps_digging, rock) = each((false, 13), (true, 13), (true, 25))
  rock_a_year = Hundredths.units(rock)
  terms = Terms { rock_a_year, ore_a_year: 0.10, discount, rise, keeps_digging }
  mine = random_mine(seed, 24, 6, terms)
  nest = Nest(mine)
  for pit in compare_pits(nest, price) {
    years = models.years_by_trying(nest, pit.best_at, price)
    blocks = years.flat_map(year => year)
    ore_blocks = blocks.count(block => models.is_milled(mine, block, price))
    cash = years.map(year => year.sum(block => models.value_in_cents(mine, block, price)))
    discounted =
      List.filled_by(cash.size, at => models.discounted_by_years(cash[at], discount, at + 1))
    expect pit.totals == Totals {
      ore_blocks,
      waste_blocks: blocks.size - ore_blocks,
      cash: cash.sum(),
      years: years.size,
      present_value: discounted.sum(),
    }
  }
}

test "there's a row for each price that digs more rock than a dollar less does" {
  nest = Nest(random_mine(each(1, 2, 3), 12, 6, Terms {}))
  (pits, rock) = (compare_pits(nest, 9000), models.rock_blocks(nest.mine))
  var prices = List<Price>(), dug = 0
  for price in 0..=max_price {
    pit = nest.pit_at(Price(price))
    count = rock.count(block => pit.has(block))
    if count != dug { prices.push(Price(price)) }
    dug = count
    expect pit_number(nest, Price(price)) == prices.size
  }

  expect prices.size > 1 and pits.map(pit => pit.best_at) == prices
}

test "a slice that's never worth digging has no rows" {
  expect compare_pits(Nest(mine_of(each(["___"], ["x.x"], ["xxx", "xbx"]))), 9000).is_empty()
}

fn marked(present_values: [Int]) -> Size? {
  most_valuable(present_values.map(present_value => Candidate {
    best_at: 1,
    totals: Totals { ore_blocks: 1, waste_blocks: 0, cash: 1, years: 1, present_value },
  }))
}

test marked {
  []           => none
  [-5, 0]      => none
  [-5, 1]      => 1
  [3, 7, 7, 2] => 1
}
