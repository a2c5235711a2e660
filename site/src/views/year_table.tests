import test_tabs { BrowserTab, css, open_tab }
import ../helpers {
  drawn_blocks, enter, keep_digging, open_deposit, open_one_bonanza, open_strip, pit_value,
  point_at_block, table_row,
}

with test_tabs

test "Copper Ridge takes ten years, and the totals are the pit's" {
  tab = open_tab("/")
  expect tab.count(css(".years tbody tr:not(.total)")) == 10
  expect [1, 2, 3, 10].map(year => table_row(tab, ".years", year)) == [
    "1 | 0.15 Mt | 0.22 Mt | $4,464,500 | $4,464,500 | $4,058,636.36",
    "2 | 0.03 Mt | 0.47 Mt | −$157,000 | $4,307,500 | −$129,752.07",
    "3 | 0.00 Mt | 0.50 Mt | −$1,799,000 | $2,508,500 | −$1,351,615.33",
    "10 | 0.07 Mt | 0.00 Mt | $350,000 | $17,611,000 | $134,940.15",
  ]

  expect table_row(tab, ".years", 11)
    == "All years | 0.76 Mt | 3.20 Mt | $17,611,000 |  | $10,660,551.42"
}

test "one block of bonanza takes two years, worked out by hand" {
  tab = open_one_bonanza()
  expect [1, 2, 3].map(year => table_row(tab, ".years", year)) == [
    "1 | 0.00 Mt | 0.10 Mt | −$353,000 | −$353,000 | −$320,909.09",
    "2 | 0.01 Mt | 0.05 Mt | $1,259,000 | $906,000 | $1,040,495.87",
    "All years | 0.01 Mt | 0.15 Mt | $906,000 |  | $719,586.78",
  ]

  // The mill's limit has room to spare, and a rate of 0% leaves the cash as it is.
  enter(tab, "Rock dug a year", "0.16")
  enter(tab, "Discount rate", "0")
  expect table_row(tab, ".years", 1) == "1 | 0.01 Mt | 0.15 Mt | $906,000 | $906,000 | $906,000"
  expect tab.has_text(css(".years"), "takes 1 year, and has a present value of $906,000.")
}

test "an empty pit has no years" {
  tab = open_tab("/")
  open_deposit(tab, "The Twins")
  expect tab.count(css(".years tr")) == 0
  expect tab.is_visible("Nothing is dug, so there are no years to plan.")
}

test "a long schedule is listed a page at a time, with the totals of it all" {
  tab = open_tab("/")
  enter(tab, "Rock dug a year", "0.10")
  expect tab.has_text(css(".years"), "of 40") and tab.count(css(".years tbody tr")) == 26
  expect table_row(tab, ".years", 26).starts_with("All years | 0.76 Mt | 3.20 Mt | $17,611,000")
}

fn total_cash(tab: BrowserTab) -> Text { tab.texts(css(".total > :nth-child(4)")).join("") }

test "the picture follows a stroke, and the tables catch up when it ends" {
  set_time_limit(2m)

  tab = open_tab("/")
  tab.click("By year")
  before = table_row(tab, ".pits", 1)
  point_at_block(tab, 30, 6)
  tab.pointer_down()
  expect drawn_blocks(tab, "[data-year='1']").any(block => block.column == 30)
  expect pit_value(tab) != "$17,611,000"
  is_kept = each(true, false)
  if is_kept { tab.pointer_up() } else { tab.press("escape") }
  expect total_cash(tab) == pit_value(tab)
  expect (table_row(tab, ".pits", 1) != before) == is_kept
}

fn expect_plan(tab: BrowserTab, years: Int, present_value: Str) {
  expect tab.has_text(
    css(".years"),
    "takes {years} years, and has a present value of {present_value}.",
  )
}

test "digging on when the mill is full saves the strip a year" {
  tab = open_strip()
  expect_plan(tab, 3, "$11,661,344.85")
  tab.click(keep_digging)
  expect_plan(tab, 2, "$11,729,256.20")
  expect pit_value(tab) == "$13,275,000"
  expect [1, 2, 3].map(year => table_row(tab, ".years", year)) == [
    "1 | 0.15 Mt | 0.10 Mt | $9,174,000 | $9,174,000 | $8,340,000",
    "2 | 0.06 Mt | 0.14 Mt | $4,101,000 | $13,275,000 | $3,389,256.20",
    "All years | 0.21 Mt | 0.24 Mt | $13,275,000 |  | $11,729,256.20",
  ]
}

test "digging on lowers the present value when it only brings the costs forward" {
  tab = open_strip()
  enter(tab, "Rock dug a year", "0.50")
  enter(tab, "Ore milled a year", "0.10")
  expect_plan(tab, 3, "$11,387,603.30")
  tab.click(keep_digging)
  expect_plan(tab, 3, "$11,316,033.06")
  expect table_row(tab, ".years", 1).starts_with("1 | 0.10 Mt | 0.24 Mt | $5,484,000 |")
  expect table_row(tab, ".years", 2).starts_with("2 | 0.10 Mt | 0.00 Mt | $6,350,000 |")
  expect table_row(tab, ".years", 3).starts_with("3 | 0.01 Mt | 0.00 Mt | $1,441,000 |")
}

test "ore that isn't milled at the present price is dug as waste when the mill is full" {
  tab = open_strip(cover: :low)
  enter(tab, "Copper price", "6000")
  tab.click(keep_digging)
  expect table_row(tab, ".years", 1).starts_with("1 | 0.15 Mt | 0.10 Mt | $5,124,000 |")
  expect_plan(tab, 2, "$6,485,454.55")
  expect tab.has_text(css(".pits"), "pit 1 has the highest present value, $6,485,537.19.")
  tab.click("By year")
  expect drawn_blocks(tab, "[data-year='1']").any(block => block.column == 45 and block.row == 5)
}

test "digging on saves Copper Ridge a year, unless its mill is never full" {
  tab = open_tab("/")
  tab.click(keep_digging)
  expect_plan(tab, 9, "$10,877,734.19")
  expect pit_value(tab) == "$17,611,000"
  expect table_row(tab, ".years", 1).starts_with("1 | 0.15 Mt | 0.35 Mt | $4,009,500 |")
  expect table_row(tab, ".years", 9).starts_with("9 | 0.09 Mt | 0.00 Mt | $1,600,000 |")
  enter(tab, "Ore milled a year", "20")
  expect_plan(tab, 8, "$11,419,313.90")
  tab.click(keep_digging)
  expect_plan(tab, 8, "$11,419,313.90")
}
