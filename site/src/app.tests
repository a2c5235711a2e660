import test_tabs { BrowserTab, css, open_tab, wait }
import ./helpers {
  click_block, download, drawn_blocks, enter, open_deposit, open_on_phone, pit_value,
  point_at_block, ridge, set_wall, table_row, thumb_at, totals,
}
import ./rules/ground { Rock }
import ./rules/models

with test_tabs

test "the first screen draws each rock where it lies" {
  (tab, ground) = (open_tab("/"), ridge().ground)
  for rock in [Rock.low, :medium, :high, :bonanza, :protected] {
    expect drawn_blocks(tab, "path[data-rock={rock.name}]")
      == ground.blocks().filter(block => ground.at(block) == rock)
  }
}

test "the pit that's drawn is the minimum cut, and its value is the sum of its blocks" {
  set_time_limit(2m)

  tab = open_tab("/")
  for price in [4000, 9000, 18_000] {
    tab.type("Price slider", "{price}")
    blocks = drawn_blocks(tab, ".dug")
    expect blocks == models.best_by_cutting(ridge(), price)
    cents = blocks.sum(block => models.value_in_cents(ridge(), block, price))
    expect pit_value(tab) == "${(cents / 100).with_commas()}"
  }
}

test "nothing is dug when every pit would lose money" {
  tab = open_tab("/")
  tab.type("Price slider", "3000")
  expect drawn_blocks(tab, ".dug").is_empty() and pit_value(tab) == "$0"
  expect tab.has_text(css(".results"), "the best plan is to dig nothing")
}

test "README.md's example runs as shown" {
  tab = open_tab("/")
  expect pit_value(tab) == "$17,611,000" and tab.is_visible("The best pit at $9,000 a tonne")
  open_deposit(tab, "Barren ground")
  tab.click(css(".toolbar button", text: "2.00% ore"))
  tab.click("Small brush")
  point_at_block(tab, 32, 8)
  expect tab.has_text(css(".readout"), "Waste rock, 30 m down.")
  click_block(tab, 32, 8)
  expect drawn_blocks(tab, ".dug").size == 16 and pit_value(tab) == "$906,000"
  expect tab.texts(css(".tag")) == ["A $3,967"]
  enter(tab, "Rock dug a year", "0.10")
  expect [1, 2].map(year => table_row(tab, ".years", year)) == [
    "1 | 0.00 Mt | 0.10 Mt | −$353,000 | −$353,000 | −$320,909.09",
    "2 | 0.01 Mt | 0.05 Mt | $1,259,000 | $906,000 | $1,040,495.87",
  ]

  expect tab.has_text(css(".years"), "takes 2 years")
}

test "the page fits a phone" {
  tab = open_tab("/")
  tab.resize(360, 740)
  expect not tab.overflows_horizontally(css("html"))
}

test "random use doesn't break the page" {
  set_time_limit(3m)

  open_tab("/").run_random_steps(60)
}

test "the axis, the tags and the scenery are where the ground is" {
  tab = open_tab("/")
  picture = tab.bounding_box(css(".picture"))
  block = picture.width / 64.0

  // Level ground is five rows down, so 100 m is fifteen.
  tick = tab.bounding_box(css(".axis span", text: "100 m"))
  expect (tick.y + tick.height / 2.0 - picture.y - 15.0 * block).abs() < 2.0

  // The deep pocket is centered on column 30, and its last row is 26.
  tag = tab.bounding_box(css(".tag", text: "C $13,892"))
  expect (tag.x + tag.width / 2.0 - picture.x - 30.5 * block).abs() < 2.0
  expect 27.0 <= (tag.y - picture.y) / block < 28.0

  // Eight columns are protected at the surface, apart from the ends.
  expect tab.count(css(".tree")) + tab.count(css(".wall")) == 8
}

test "a touch that's interrupted, or that turns into a scroll, changes nothing" {
  set_time_limit(2m)

  (control, is_scroll) = each(
    (css(".picture > svg"), false),
    (css(".charts"), false),
    (css(".charts"), true),
    ("Price slider", false),
    ("Price slider", true),
    ("Steepest wall", false),
    ("Steepest wall", true),
  )

  tab = open_on_phone()
  before = pit_value(tab)
  (x, y) = if control == css(".picture > svg") { (250.0, 100.0) } else { (250.0, 8.0) }
  tab.finger_down(control, x, y)
  if is_scroll {
    tab.finger_move(control, x, y - 150.0)
    tab.finger_up()
  } else {
    tab.finger_move(control, x + 30.0, y)
    expect pit_value(tab) != before
    tab.cancel_touch()
  }

  expect pit_value(tab) == before and tab.is_disabled("Undo")
  expect tab.value("Price slider") == "9000" and tab.value("Steepest wall") == "10"
  tab.reload()
  expect pit_value(tab) == before
}

// The years and the CSV add up to the ledger, and a tab that opens the save shows just the same.
fn expect_all_agree(tab: BrowserTab) {
  expect totals(tab)[1] == pit_value(tab)
  saved = open_tab("/")
  expect saved.texts(css(".summary, .walls, table")) == tab.texts(css(".summary, .walls, table"))
  expect saved.value("Steepest wall") == tab.value("Steepest wall")

  cents = download(tab).sum(row => if row.in_pit { row.value_usd.units } else { 0 })
  expect pit_value(tab) == "${(cents / 100).with_commas()}"
}

type Meanwhile = nothing | undo | redo | focus_leaves | other_tab

test "once a drag has ended, the figures, the CSV and the save agree, whatever came during it" {
  set_time_limit(2m)

  (tab, wall) = (open_tab("/"), "Steepest wall")
  (control, start, middle, end) =
    each((wall, 22, 22, 10), (wall, 10, 22, 18), (css(".picture > svg"), 305, 335, 365))

  (xs, y) = if control == wall {
    ([start, middle, end].map(rise => thumb_at(tab, wall, rise)), 8.0)
  } else {
    ([start, middle, end].map(x => F64(x)), 75.0)
  }

  tab.point_at(control, xs[0], y)
  tab.pointer_down()
  tab.point_at(control, xs[1], y)
  match each(Meanwhile.all) {
    :nothing => {}
    :undo => tab.press("ctrl+z")
    :redo => tab.press("ctrl+shift+z")
    :focus_leaves => tab.press("tab")
    :other_tab => {
      set_wall(open_tab("/"), 14)
      wait(1s)
    }
  }

  tab.point_at(control, xs[2], y)
  tab.pointer_up()
  expect_all_agree(tab)
}
