// The nested pits that the page draws, one for each $2,000 of price.
import ./rules/mine { Pit }
import ./rules/nest { Nest }
import ./rules/terms { Price, max_price }

const step = 2000

pub const band_prices: List<Price> = List.filled_by(max_price / step, at => Price((at + 1) * step))

pub data Band { key price: Price, pit: Pit }

// The largest comes first, so that each is drawn over the one that holds it. A pit that's the same
// as a cheaper one is left out.
pub fn nested_pits(nest: Nest) -> List<Band> {
  var bands = List<Band>(), inner = nest.pit_at(0)
  for price in band_prices {
    pit = nest.pit_at(price)
    if pit != inner { bands.push(Band { price, pit }) }
    inner = pit
  }

  bands.reversed()
}
