import random
import test_tabs { BrowserTab, css, open_tab }
import ../deposits { Deposit }
import ../helpers {
  enter, keep_digging, open_deposit, open_one_bonanza, open_strip, open_with, pit_value, table_row,
}
import ../rules/ground { Rock }
import ../rules/mine { Mine }
import ../rules/models
import ../rules/nest { Nest }
import ../rules/terms { Terms }

with test_tabs

fn marked_pits(tab: BrowserTab) -> List<Text> {
  tab.texts(css(".pits tr:has(.mark) > :first-child"))
}

fn row_count(tab: BrowserTab) -> Int { tab.count(css(".pits tbody tr")) }

test "Copper Ridge has fifteen pits, and the ninth is marked" {
  tab = open_tab("/")
  expect row_count(tab) == 15 and marked_pits(tab) == ["9"]
  expect [1, 5, 9, 15].map(pit => table_row(tab, ".pits", pit)) == [
    "1 | Hold | $3,271 | 0.17 Mt | 0.22 Mt | $5,726,500 | 2 | $5,101,611.57",
    "5 | Hold | $6,312 | 0.52 Mt | 1.98 Mt | $16,086,000 | 6 | $10,370,539.97",
    "9 | Hold | $8,267 | 0.76 Mt | 3.20 Mt | $17,611,000 | 10 | $10,660,551.42",
    "15 | Hold | $16,238 | 1.09 Mt | 5.24 Mt | $12,988,500 | 15 | $9,126,371.55",
  ]

  expect tab.has_text(css(".pits"), "pit 9 has the highest present value, $10,660,551.42.")
}

fn present_value(tab: BrowserTab, pit: Int) -> Text {
  tab.texts(css(".pits tbody tr:nth-child({pit}) > :last-child")).join("")
}

test "the marked pit may be smaller than the best one, and the smaller wins a tie" {
  tab = open_tab("/")
  enter(tab, "Copper price", "8000")
  expect pit_value(tab) == "$12,802,000" and marked_pits(tab) == ["5"]
  expect present_value(tab, 5) == "$7,882,214.70" and present_value(tab, 7) == "$7,682,422.31"
  enter(tab, "Discount rate", "0")
  expect present_value(tab, 7) == "$12,802,000" and present_value(tab, 8) == "$12,802,000"
  expect marked_pits(tab) == ["7"]
}

test "one block of bonanza has one pit" {
  tab = open_one_bonanza()
  expect row_count(tab) == 1
  expect table_row(tab, ".pits", 1)
    == "1 | Hold | $3,967 | 0.01 Mt | 0.15 Mt | $906,000 | 2 | $719,586.78"
}

test "a pit that digs on when the mill is full takes no waste from a larger pit" {
  tab = open_strip()
  first = "1 | Hold | $1,945 | 0.20 Mt | 0.00 Mt | $12,700,000 | 2 | $11,283,057.85"
  expect table_row(tab, ".pits", 1) == first
  tab.click(keep_digging)
  expect row_count(tab) == 2 and marked_pits(tab) == ["2"]
  expect [1, 2].map(pit => table_row(tab, ".pits", pit))
    == [first, "2 | Hold | $5,806 | 0.21 Mt | 0.24 Mt | $13,275,000 | 2 | $11,729,256.20"]

  tab.click("Hold pit 1")
  expect table_row(tab, ".years", 1).starts_with("1 | 0.15 Mt | 0.00 Mt |")
  expect table_row(tab, ".years", 2).starts_with("2 | 0.05 Mt | 0.00 Mt |")
  expect table_row(tab, ".years", 3).starts_with("All years |")
}

test "the page says why no pit is marked, and why none is listed" {
  tab = open_tab("/")
  open_deposit(tab, "The Twins")
  expect row_count(tab) == 1 and marked_pits(tab).is_empty()
  expect table_row(tab, ".pits", 1).starts_with("1 | Hold | $11,100 | ")
  expect table_row(tab, ".pits", 1).contains(" | −$6,329,000 | 15 | −$8,352,044.66")
  expect tab.has_text(css(".pits"), "no pit has a present value above $0, so none is marked.")
  open_deposit(tab, "Barren ground")
  expect row_count(tab) == 0
  expect tab.is_visible(
    "No pit makes money at any price up to $20,000, so there are none to compare."
  )
}

test "the mark stays with its pit when the rows are sorted" {
  tab = open_tab("/")
  for _ in 0..2 { tab.click("Present value") }
  expect table_row(tab, ".pits", 1).starts_with("9 | ") and marked_pits(tab) == ["9"]
}

test "a hundred pits are listed a page at a time, and the last can be held for its many years" {
  set_time_limit(3m)

  var ground = Deposit.blank.ground(), rng = random.new(1)
  for block in ground.blocks() {
    ground.paint(block, [Rock.waste, :low, :low, :low, :medium][rng.below(5)])
  }

  terms = each(
    Terms { rise: 28, hauling: 0.70, rock_a_year: 0.10 },
    Terms { rise: 28, hauling: 0.70, rock_a_year: 0.14, ore_a_year: 0.10, keeps_digging: true },
  )

  nest = Nest(Mine { ground, terms })
  (count, years) = (nest.shells.size - 1, models.years_by_trying(nest, 20_000, 9000).size)
  expect count >= 100 and years >= 100

  tab = open_with(nest.mine)
  expect row_count(tab) == 25 and tab.has_text(css(".pits"), "of {count}")
  tab.click("Pit")
  tab.click("Hold pit {count}")
  expect tab.has_text(css(".years"), "the held pit takes {years} years")
  expect tab.texts(css(".total > :last-child")) == [present_value(tab, 1)]
  expect tab.texts(css(".total > :nth-child(4)")) == [pit_value(tab)]
  tab.click("By year")
  expect tab.count(css("[data-year]")) == years and tab.count(css(".key .year small")) <= 12
}
