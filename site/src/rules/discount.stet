// What money that comes later is worth now.
import big
import ./terms { Cents, Discount }

// Divides by (1 + rate) to the power `year`, to the nearest cent, with halves away from zero. The
// powers outgrow an Int within ten years, and a float would round some halves the wrong way.
pub fn discounted(cash: Cents, rate: Discount, year: Size) -> Cents {
  dividend = big.Integer.from_int(100).pow(year).mul_int(cash)
  divisor = big.Integer.from_int(100 + rate).pow(year)
  dividend.div_rounded(divisor, :half_up)?.to_int() else panic("it's no larger than the cash")
}

test discounted {
  4_464_500_00, 10, 1 => 4_058_636_36
  -157_000_00, 10, 2  => -129_752_07
  123, 0, 186         => 123
  // These are exact halves.
  3, 20, 1            => 3
  -3, 20, 1           => -3
  18, 20, 2           => 13
  -18, 20, 2          => -13
}
