// What money that comes later is worth now.
import big
import ./terms { Cents, Discount }

// One over (1 + rate) to the power `year`, as an exact fraction. Its parts outgrow an Int within
// ten years, and a float would round some halves the wrong way.
pub type Factor {
  pub readonly rate: Discount,
  pub readonly year: Int,
  numerator: big.Integer,
  denominator: big.Integer,
}

pub fn Factor.new(rate: Discount) -> Factor {
  one = big.Integer.from_int(1)
  Factor { rate, year: 0, numerator: one, denominator: one }
}

pub fn Factor.next(self) -> Factor {
  Factor {
    rate: @rate,
    year: @year + 1,
    numerator: @numerator.mul_int(100),
    denominator: @denominator.mul_int(100 + @rate),
  }
}

// To the nearest cent, with halves away from zero.
pub fn Factor.discount(self, cash: Cents) -> Cents {
  rounded = @numerator.mul_int(cash).div_rounded(@denominator, :half_up)
  rounded?.to_int() else panic("it's no larger than the cash")
}
