// How the pit's size and value grow with the price, as paths for the charts. Across, a path's
// units are dollars of price. Down, they run from 0 at the top of its scale to `chart_height`.
import ./rules/ledger { Ledger }
import ./rules/nest { Nest }
import ./rules/terms { Price, max_price }

pub const chart_height = 1000

// The value is worked out at this step of price, and drawn straight in between.
const value_step = 250

// `top` is the amount that the top of the chart stands for.
pub data Curve { top: Int, path: Text }

// The number of blocks that are dug, which jumps wherever a new shell begins.
pub fn size_curve(nest: Nest) -> Curve {
  curve(
    nest.shells.flat_map(shell => {
      blocks = ledger_at(nest, shell.from).blocks()
      [(Int(shell.from), blocks), (min(shell.to + 1, max_price), blocks)]
    }),
    least_top: 100,
  )
}

// The pit's value, in whole dollars.
pub fn value_curve(nest: Nest) -> Curve {
  prices = List.filled_by(max_price / value_step + 1, at => Price(at * value_step))
  curve(
    prices.map(price => (Int(price), ledger_at(nest, price).value() / 100)),
    least_top: 1_000_000,
  )
}

fn ledger_at(nest: Nest, price: Price) -> Ledger {
  Ledger.of_pit(nest.mine, nest.pit_at(price), price)
}

fn curve(points: [(Int, Int)], least_top: Int = 1) -> Curve {
  most = points.map(point => point.1).max() else panic("a curve has some points")
  top = round_up(most, least_top)
  line = points.map(((price, amount)) => "L{price} {chart_height - amount * chart_height / top}")
  Curve { top, path: "M0 {chart_height}{line.join("")}V{chart_height}z" }
}

// The least amount that's a few times a power of ten, and a whole number of `unit`s.
fn round_up(amount: Int, unit: Int) -> Int {
  if amount > 20 * unit {
    round_up(amount, 10 * unit)
  } else {
    max(amount.ceil_div(unit), 1) * unit
  }
}

expect [0, 100, 101, 1950, 2001].map(amount => round_up(amount, 100)) == [100, 100, 200, 2000, 3000]
