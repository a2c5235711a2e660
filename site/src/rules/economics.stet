// What a block earns and costs, from the tonnes and percentages that README.md gives. None of this
// runs. It shares no formula and no constant with terms.stet, so that a slip there is caught.
import ./ground { Rock }
import ./terms { Price, Terms }

const tonnes = 10_000

// The rows above this one are hills.
const level_row = 5

// How many parts in 10,000 of a rock are copper.
pub spec fn grade(terms: Terms, rock: Rock) -> Int {
  match rock {
    :low => terms.low.units
    :medium => terms.medium.units
    :high => terms.high.units
    :bonanza => terms.bonanza.units
    else => 0
  }
}

// The copper that the mill would recover from a block, in hundredths of a tonne.
pub spec fn copper(terms: Terms, rock: Rock) -> Int {
  in_the_rock = 100 * tonnes * grade(terms, rock) / 10_000
  in_the_rock * terms.recovery / 100
}

// A hundredth of a tonne sells for as many cents as a tonne does for dollars.
pub spec fn sales(terms: Terms, rock: Rock, price: Price) -> Int { copper(terms, rock) * price }

pub spec fn milling(terms: Terms) -> Int { tonnes * terms.processing.units }

// Digging costs more for each row below level ground, and no less in a hill.
pub spec fn digging(terms: Terms, rock: Rock, row: Int) -> Int {
  if rock == :air { return 0 }
  hauling = if row > level_row { (row - level_row) * terms.hauling.units } else { 0 }
  tonnes * (terms.mining.units + hauling)
}

// Ore is milled only if its copper more than pays for the milling.
pub spec fn is_milled(terms: Terms, rock: Rock, price: Price) -> Bool {
  rock is :low | :medium | :high | :bonanza and sales(terms, rock, price) > milling(terms)
}

pub spec fn value(terms: Terms, rock: Rock, row: Int, price: Price) -> Int {
  if is_milled(terms, rock, price) {
    sales(terms, rock, price) - milling(terms) - digging(terms, rock, row)
  } else {
    -digging(terms, rock, row)
  }
}
