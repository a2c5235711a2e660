// The costs, grades, wall angle and pace that a mine works with, and what they make a block worth.
import json { Json }
import ./economics
import ./ground { Rock }

// A block is 10 m square, the slice is 40 m thick, and a cubic meter of rock weighs 2.5 tonnes.
pub const block_tonnes = 10_000

// The first row below level ground. Those above it leave room for hills.
pub const datum_row = 5

pub const max_price = 20_000
pub const max_rate = 500
pub const max_grade = 20

// Dollars for a tonne of copper.
pub type Price = Int where 0 <= it <= max_price

// Every amount of money is a whole number of cents, so that sums are exact.
pub type Cents = Int

pub type Hundredths = Decimal(2)

// Dollars for a tonne of rock.
pub type Rate = Hundredths where 0 <= it <= max_rate

// The percentage of a rock's weight that is copper.
pub type Grade = Hundredths where 0 <= it <= max_grade

pub type Recovery = Int where 0 <= it <= 100

pub const min_rise = 4
pub const max_rise = 28

// How many meters a wall may drop across the width of one block, so 10 is 45 degrees.
pub type Rise = Int where min_rise <= it <= max_rise

pub const min_capacity: Hundredths = 0.10
pub const max_capacity: Hundredths = 20

// Millions of tonnes a year. A hundredth of that is one block.
pub type Capacity = Hundredths where min_capacity <= it <= max_capacity

pub const max_discount = 30

// A percentage for each year.
pub type Discount = Int where 0 <= it <= max_discount

pub data Terms {
  mining: Rate = 3.50,
  // This is added to the cost of mining for each row below level ground.
  hauling: Rate = 0.10,
  processing: Rate = 14.00,
  recovery: Recovery = 90,
  rise: Rise = 10,
  low: Grade = 0.25,
  medium: Grade = 0.50,
  high: Grade = 1.00,
  bonanza: Grade = 2.00,
  // These say when a pit's money comes, and have no part in choosing the pit.
  rock_a_year: Capacity = 0.50,
  ore_a_year: Capacity = 0.15,
  discount: Discount = 10,
  // Whether a year goes on with waste once the mill is full.
  keeps_digging: Bool = false,
}

pub Terms is Json

pub fn Terms.grade(self, rock: Rock) -> Grade {
  claim result.units == economics.grade(self, rock)

  match rock {
    :low => @low
    :medium => @medium
    :high => @high
    :bonanza => @bonanza
    :air | :waste | :protected => 0
  }
}

// The copper that the mill would get from one block, in hundredths of a tonne. A block's tonnes and
// the two percentages cancel so that nothing is rounded.
pub fn Terms.copper(self, rock: Rock) -> Int {
  claim result * 10_000 * 100 == 100 * block_tonnes * @grade(rock).units * @recovery
  claim result == economics.copper(self, rock)

  @grade(rock).units * @recovery
}

pub fn Terms.sales(self, rock: Rock, price: Price) -> Cents { @copper(rock) * price }

pub fn Terms.milling_cost(self) -> Cents { @processing.units * block_tonnes }

pub fn Terms.digging_cost(self, rock: Rock, row: Int) -> Cents {
  if rock == :air { return 0 }
  (@mining.units + @hauling.units * max(row - datum_row, 0)) * block_tonnes
}

// Ore that wouldn't pay for its milling goes to the dump with the waste.
pub fn Terms.is_milled(self, rock: Rock, price: Price) -> Bool {
  claim result == economics.is_milled(self, rock, price)

  @sales(rock, price) > @milling_cost()
}

pub fn Terms.block_value(self, rock: Rock, row: Int, price: Price) -> Cents {
  claim result == economics.value(self, rock, row, price)

  // Only ore can make money, and air can't lose any.
  claim if not rock.is_ore() { result <= 0 }
  claim if rock == :air { result == 0 }

  max(@sales(rock, price) - @milling_cost(), 0) - @digging_cost(rock, row)
}
