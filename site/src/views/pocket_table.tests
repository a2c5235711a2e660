import test_tabs { BrowserTab, css, open_tab }
import ../deposits { Deposit }
import ../helpers {
  click_block, drawn_blocks, enter, open_deposit, open_with, point_at_block, ridge, totals,
}
import ../rules/ground { Block }
import ../rules/mine { Mine }
import ../rules/models
import ../rules/terms { Terms }

with test_tabs

fn column(tab: BrowserTab, number: Int) -> List<Text> {
  tab.texts(css(".pockets tbody tr > :is(td, th):nth-child({number})"))
}

// The deepest pocket of Copper Ridge is its only ore below this row.
fn is_deep_ore(block: Block) -> Bool { block.row > 20 and ridge().ground.at(block).is_ore() }

test "the pockets are listed in the order that they join, and tagged with the same prices" {
  tab = open_tab("/")
  expect column(tab, 1) == ["A", "B", "D", "C", "E"]
  expect column(tab, 2) == ["$3,271", "$4,816", "$7,654", "$13,892", "Locked by protected ground"]
  expect tab.texts(css(".tag")).sorted()
    == ["A $3,271", "B $4,816", "C $13,892", "D $7,654", "E locked"]
  expect tab.texts(css(".tag .joined")).sorted() == ["A", "B", "D"]
  expect (tab.attribute(css(".joins > span", text: "C"), "style") else "").contains("69.46%")
}

test "the deep pocket is in the pit at its price, and not at a dollar less" {
  set_time_limit(2m)

  expect not models.best_by_cutting(ridge(), 13_800).any(is_deep_ore)
  expect models.best_by_cutting(ridge(), 13_900).any(is_deep_ore)

  tab = open_tab("/")
  tab.click("C joins at $13,892")
  expect drawn_blocks(tab, ".dug").any(is_deep_ore) and tab.count(css(".tag .joined")) == 4
  enter(tab, "Copper price", "13891")
  expect not drawn_blocks(tab, ".dug").any(is_deep_ore) and tab.count(css(".tag .joined")) == 3
}

test "a pocket that costs too much says so" {
  tab = open_tab("/")
  enter(tab, "Digging", "9")
  expect column(tab, 2).has("Not by $20,000") and tab.texts(css(".tag")).has("C not by $20k")
}

test "a pocket's row has its depth, its size, its grade and how much of it is dug" {
  var ground = Deposit.blank.ground()
  ground.paint(Block { column: 10, row: 6 }, :bonanza)
  for row in 7..=8 { ground.paint(Block { column: 10, row }, :medium) }
  tab = open_with(Mine { ground, terms: Terms {} })
  enter(tab, "Copper price", "8000")

  // The first block needs $141,000 of digging and $140,000 of milling, for 180 t of copper. The
  // second needs $179,000 more and its milling, for 45 t. The third needs $254,000 more.
  expect tab.texts(css(".pockets tbody tr > *"))
    == ["A", "$1,562", "$7,089", "10 m down", "30,000 t", "1.00%", "66%"]
}

test "a slice that's peppered with ore lists its pockets a page at a time" {
  var ground = Deposit.blank.ground()
  for block in ground.blocks().filter(block => block.column % 2 == 1 and block.row % 2 == 1) {
    ground.paint(block, :medium)
  }

  tab = open_with(Mine { ground, terms: Terms {} })

  // There are 31 columns of 15.
  expect tab.has_text(css(".pockets"), "of 465") and column(tab, 1).size == 25
}

// Opens Barren ground, and paints single blocks of bonanza at each (column, row).
fn open_painted(places: [(Int, Int)]) -> BrowserTab {
  tab = open_tab("/")
  open_deposit(tab, "Barren ground")
  tab.click("Bonanza")
  tab.click("Small brush")
  for (across, down) in places { click_block(tab, across, down) }
  tab
}

test "an end column locks the ore beside it, until Surface cuts that column down" {
  set_time_limit(2m)

  tab = open_painted([(2, 15)])
  expect column(tab, 2) == ["Locked by protected ground"]
  tab.click("Surface")
  click_block(tab, 0, 29)
  expect column(tab, 2) == ["$17,028"]
  enter(tab, "Copper price", "18000")
  expect totals(tab) == ["$175,000", "$175,000", "−$7,438.01"]
}

test "a thin vein gives deep ore a shallow pocket's price, but pointing at it gives its own" {
  set_time_limit(2m)

  tab = open_painted([(30, 5), (30, 15)])
  expect column(tab, 2) == ["$973", "Not by $20,000"]
  tab.click("Low grade")
  for row in 6..15 { click_block(tab, 30, row) }
  expect column(tab, 2) == ["$973"] and column(tab, 3) == ["$16,060"]
  point_at_block(tab, 30, 15)
  expect tab.has_text(css(".readout"), "Joins the pit at $16,060.")
}
