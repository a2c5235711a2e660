import test_tabs { BrowserTab, css, open_tab }
import ../deposits { Deposit }
import ../helpers { drawn_blocks, open_with, point_at_block }
import ../rules/mine { Mine }
import ../rules/terms { Terms }

with test_tabs

fn readout_at(tab: BrowserTab, column: Int, row: Int) -> Text {
  point_at_block(tab, column, row)
  tab.texts(css(".readout")).join("")
}

test "pointing at a block draws its wedge, and adds it up" {
  // On level ground, that's five blocks at $35,000, three at $36,000 and this one.
  tab = open_tab("/")
  expect readout_at(tab, 44, 7)
    == "Waste rock, 20 m down. Worth −$37,000. With the 8 blocks in its wedge, −$320,000. Joins the pit at $7,654."
  expect drawn_blocks(tab, ".wedge").map(block => (block.column, block.row))
    == [(42, 5), (43, 5), (43, 6), (44, 5), (44, 6), (44, 7), (45, 5), (45, 6), (46, 5)]
  expect drawn_blocks(tab, ".obstacles").is_empty()
  expect readout_at(tab, 44, 5).contains("Nothing has to come off first.")
  expect readout_at(tab, 28, 29).ends_with("Not dug by $20,000.")
}

test "a locked block shows the protected ground that's in its way" {
  tab = open_tab("/")
  expect readout_at(tab, 56, 16)
    == "Bonanza, 110 m down. Worth $1,434,000. Locked, since its wedge has protected ground in it."
  expect drawn_blocks(tab, ".obstacles").has(Block { column: 56, row: 3 })
  expect readout_at(tab, 56, 3) == "Protected, 20 m up. No pit may touch it."
}

test "the sky has no wedge" {
  tab = open_tab("/")
  expect readout_at(tab, 5, 1).starts_with("Drag to paint.")
  expect drawn_blocks(tab, ".wedge").is_empty()
}

test "a wedge's total counts the ore in it at the present price" {
  tab = open_with(two_blocks_of_ore())

  // Digging is $320,000, and each of the two earns $810,000 less $140,000 of milling.
  expect readout_at(tab, 10, 7).contains("With the 8 blocks in its wedge, $1,020,000.")
}

fn two_blocks_of_ore() -> Mine {
  var ground = Deposit.blank.ground()
  for row in 6..=7 { ground.paint(Block { column: 10, row }, :high) }
  Mine { ground, terms: Terms {} }
}
