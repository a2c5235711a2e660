// How the page writes its numbers.
import math { pi }
import ./rules/ground { block_size }
import ./rules/terms { Cents, Rise, block_tonnes, datum_row }

pub fn dollars(amount: Int) -> Text { "{sign(amount)}${amount.abs().with_commas()}" }

// Nothing is rounded, but a whole number of dollars is written without its cents.
pub fn money(amount: Cents) -> Text {
  whole = "{sign(amount)}${(amount.abs() / 100).with_commas()}"
  if amount % 100 == 0 { whole } else { "{whole}.{(amount.abs() % 100).zero_pad(2)}" }
}

fn sign(amount: Int) -> Str {
  if amount < 0 { "−" } else { "" }
}

// The weight of some blocks, in millions of tonnes.
pub fn megatonnes(blocks: Int) -> Text { "{(F64(blocks * block_tonnes) / 1e6).to_fixed(2)} Mt" }

// How far the top of a row is below level ground. It's negative in a hill.
pub fn depth_of(row: Int) -> Int { (row - datum_row) * block_size }

pub fn level(depth: Int) -> Text {
  if depth < 0 { "{-depth} m up" } else { "{depth} m down" }
}

// It's rounded down, except that only none at all is 0%.
pub fn percent(part: Int, whole: Int) -> Int {
  require 0 <= part <= whole and whole > 0
  claim (result == 0) == (part == 0) and (result == 100) == (part == whole)
  claim (result * whole - part * 100).abs() < whole

  // So a pocket is shown as 50% dug from the price at which it's half dug.
  claim (result >= 50) == (2 * part >= whole)

  max(part * 100 / whole, min(part, 1))
}

// A wall's angle from level, to the nearest degree.
pub fn angle(rise: Rise) -> Text {
  "{((F64(rise) / F64(block_size)).atan() * 180.0 / pi).to_fixed(0)}°"
}

expect angle(4) == "22°" and angle(10) == "45°" and angle(28) == "70°"
expect [0, 5, -250, 123_456_700].map(money) == ["$0", "$0.05", "−$2.50", "$1,234,567"]
expect megatonnes(1234) == "12.34 Mt"
expect [0, 1, 999, 1000].map(part => percent(part, 1000)) == [0, 1, 99, 100]
