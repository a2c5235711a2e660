import test_tabs { css }
import ../deposits { Deposit }
import ../helpers { enter, open_with, pit_value }
import ../rules/ground { Block }
import ../rules/mine { Mine }
import ../rules/terms { Terms }

with test_tabs

// Level ground, with a bonanza block 20 m down, and low grade ore on the surface above it.
fn small_find() -> Mine {
  var ground = Deposit.blank.ground()
  ground.paint(Block { column: 10, row: 7 }, :bonanza)
  ground.paint(Block { column: 10, row: 5 }, :low)
  Mine { ground, terms: Terms {} }
}

test "the figures are those of the pit, worked out by hand" {
  tab = open_with(small_find())

  // Nine blocks are dug, five at $35,000, three at $36,000 and one at $37,000. The two of ore give
  // 180 t and 22.5 t of copper.
  expect pit_value(tab) == "$1,222,500"
  expect tab.texts(css(".results dd"))
    == ["$1,822,500", "−$320,000", "−$280,000", "0.02 Mt", "0.07 Mt", "3.5 : 1"]

  // At this price the low grade block isn't worth milling.
  enter(tab, "Copper price", "5001")
  expect pit_value(tab) == "$440,180"
  expect tab.texts(css(".results dd"))
    == ["$900,180", "−$320,000", "−$140,000", "0.01 Mt", "0.08 Mt", "8.0 : 1"]
}

test "the largest figures that the fields allow are still exact" {
  var ground = Deposit.blank.ground()
  for block in ground.blocks() { ground.paint(block, :bonanza) }
  terms = Terms { mining: 0.01, hauling: 0, processing: 0, recovery: 100, rise: 20, bonanza: 20 }
  tab = open_with(Mine { ground, terms })
  enter(tab, "Copper price", "20000")

  // The top two rows have 62 blocks, the next two 60, and so on down to 34. That's 1,440 blocks,
  // each worth $40,000,000 less $100.
  expect pit_value(tab) == "$57,599,856,000"
}
