import ./models

fn discounted(cash: Cents, rate: Discount, year: Int) -> Cents {
  var factor = Factor(rate)
  for _ in 0..year { factor = factor.next() }
  factor.discount(cash)
}

test discounted {
  4_464_500_00, 10, 1 => 4_058_636_36
  -157_000_00, 10, 2  => -129_752_07
  123, 0, 186         => 123
  // These are exact halves.
  3, 20, 1            => 3
  -3, 20, 1           => -3
  18, 20, 2           => 13
  -18, 20, 2          => -13
}

// No pit on the page takes more years, or makes more money.
type Late = Int where 1 <= it <= 186
type Cash = Int where -8_000_000_000_000 <= it <= 8_000_000_000_000

test "discounting is exact however late the year" (cash: Cash, rate: Discount, year: Late) {
  expect discounted(cash, rate, year) == models.discounted_by_years(cash, rate, year)
}
