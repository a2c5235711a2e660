// The nested pits that the page draws, one for each $2,000 of price.
import ./rules/mine { Pit }
import ./rules/nest { Nest, pits_nest }
import ./rules/spec
import ./rules/terms { Price, max_price }

const step = 2000

pub const band_prices: List<Price> = List.filled_by(max_price / step, at => Price((at + 1) * step))

pub data Band { key price: Price, pit: Pit }

// The largest comes first, so that each is drawn over the one that holds it. A pit that's the same
// as a cheaper one is left out.
pub fn nested_pits(nest: Nest) -> List<Band> {
  claim never panics
  claim every band in result { is_band(nest, band) }
  claim every at in 1..result.size { result[at].price < result[at - 1].price }

  // None is missing.
  claim every price: Price {
    if is_new_at(nest, price) { result.any(band => band.price == price) }
  }

  var bands = List<Band>(), inner = nest.pit_at(0)
  for at, price in band_prices {
    invariant inner == nest.pit_at(at * 2000)
    invariant every band in bands { is_band(nest, band) and band.price <= at * 2000 }
    invariant every later in 1..bands.size { bands[later - 1].price < bands[later].price }
    invariant every done: Price {
      if done <= at * 2000 and is_new_at(nest, done) { bands.any(band => band.price == done) }
    }

    pit = nest.pit_at(price)
    if pit != inner { bands.push(Band { price, pit }) }
    inner = pit
  }

  bands.reversed()
}

// The price is a multiple of $2,000, and its pit isn't that of the one before.
spec fn is_new_at(nest: Nest, price: Price) -> Bool {
  price > 0 and price % 2000 == 0 and nest.pit_at(price) != nest.pit_at(price - 2000)
}

spec fn is_band(nest: Nest, band: Band) -> Bool {
  is_new_at(nest, band.price) and band.pit == nest.pit_at(band.price)
}

// Each is the best pit at its price, and fits inside the one that it's drawn over.
pub proof fn bands_are_best(nest: Nest) {
  spec bands = nested_pits(nest)
  claim every band in bands { spec.is_best(nest.mine, band.price, band.pit) }
  claim every at in 1..bands.size { spec.is_inside(bands[at].pit, bands[at - 1].pit) } by {
    pits_nest(nest, bands[at].price, bands[at - 1].price)
  }
}
