// What money that comes later is worth now.
import big
import ./terms { Cents, Discount }

// One over (1 + rate) to the power `year`, as an exact fraction. Its parts outgrow an Int within
// ten years, and a float would round some halves the wrong way.
pub type Factor {
  pub readonly rate: Discount,
  pub readonly year: Int,
  numerator: big.Integer,
  denominator: big.Integer,
}
  claim @year >= 0 and @numerator.value() == big.power(100, @year)
  claim @denominator.value() == big.power(100 + @rate, @year)
  claim 0 < @numerator.value() <= @denominator.value()

pub fn Factor.new(rate: Discount) -> Factor {
  claim result.rate == rate and result.year == 0

  one = big.Integer.from_int(1)
  Factor { rate, year: 0, numerator: one, denominator: one }
}

pub fn Factor.next(self) -> Factor {
  claim result.rate == @rate and result.year == @year + 1

  Factor {
    rate: @rate,
    year: @year + 1,
    numerator: @numerator.mul_int(100),
    denominator: @denominator.mul_int(100 + @rate),
  }
}

// To the nearest cent, with halves away from zero.
pub fn Factor.discount(self, cash: Cents) -> Cents {
  claim never panics except ["deep recursion"]
  claim is_discounted(result, cash, @rate, @year)

  // Waiting never makes a gain or a loss larger, or turns one into the other.
  claim min(cash, 0) <= result <= max(cash, 0)

  rounded = @numerator.mul_int(cash).div_rounded(@denominator, :half_up)
  proof if rounded is some(amount) {
    stays_within(amount.value(), cash, @numerator.value(), @denominator.value())
  }

  rounded?.to_int() else panic("it's no larger than the cash")
}

// Whether `amount` is `cash` over (1 + rate) to the power `year`, as a schedule rounds it.
pub spec fn is_discounted(amount: Int, cash: Int, rate: Int, year: Int) -> Bool {
  (exact, scale) = (cash * big.power(100, year), big.power(100 + rate, year))
  miss = (amount * scale - exact).abs()
  2 * miss < scale or (2 * miss == scale and (amount * scale).abs() > exact.abs())
}

proof fn stays_within(amount: Int, cash: Int, numerator: Int, denominator: Int) {
  require 0 < numerator <= denominator,
    (amount * denominator - cash * numerator).abs() < denominator
  claim min(cash, 0) <= amount <= max(cash, 0)
}

pub proof fn rounds_one_way(a: Int, b: Int, cash: Int, rate: Discount, year: Int) {
  require is_discounted(a, cash, rate, year), is_discounted(b, cash, rate, year)
  claim a == b
}
