const dollars = 100

test "ore is worth its copper, less the costs of digging and milling it" {
  // 10,000 t at 1% and 90% is 90 t of copper, or $810,000. Milling is $140,000.
  expect Terms {}.block_value(:high, datum_row, 9000) == (810_000 - 140_000 - 35_000) * dollars
  expect Terms {}.block_value(:bonanza, datum_row, 9000) == (1_620_000 - 175_000) * dollars
}

test "each row below level ground costs more to haul, and a hill costs no less" {
  expect Terms {}.block_value(:waste, datum_row + 7, 9000) == -42_000 * dollars
  expect Terms {}.block_value(:waste, 0, 9000) == -35_000 * dollars
  expect Terms {}.block_value(:air, 20, 9000) == 0
}

test "ore that wouldn't pay for the mill is dumped, and loses no more than waste does" {
  // Low grade gives 22.5 t of copper, which covers $140,000 of milling from $6,222.23.
  expect not Terms {}.is_milled(:low, 6222) and Terms {}.is_milled(:low, 6223)
  expect Terms {}.block_value(:low, datum_row, 6222) == -35_000 * dollars
  expect Terms {}.block_value(:low, datum_row, 6223) == -35_000 * dollars + 1750
}

test "waste isn't milled even when that's free" {
  expect not Terms { processing: 0 }.is_milled(:waste, max_price)
}

test "ore whose copper just equals the milling isn't milled" {
  // 100 t of copper at $1,400 is the $140,000 that milling costs.
  terms = Terms { recovery: 100 }
  expect not terms.is_milled(:high, 1400) and terms.is_milled(:high, 1401)
}
