import test_tabs { BrowserTab, css, open_tab }
import ../helpers {
  drawn_blocks, enter, keep_digging, open_on_phone, open_one_bonanza, open_strip, ridge,
}
import ../rules/models
import ../rules/nest { Nest }

with test_tabs

test "each year's blocks are drawn in a color of their own" {
  tab = open_tab("/")
  tab.click("By year")
  nest = Nest(ridge())
  years = models.years_by_trying(nest, 9000, 9000)
  for at, blocks in years {
    expect drawn_blocks(tab, "[data-year='{at + 1}']")
      == blocks.sorted_by(block => (block.column, block.row))
  }

  styles = [1, 2, 10].map(year => tab.attribute(css("[data-year='{year}']"), "style"))
  expect styles[0] != styles[1] and styles[1] != styles[2]
  expect tab.count(css("[data-year]")) == 10 and tab.count(css(".dug")) == 0
  expect tab.texts(css(".key .year")) == List.filled_by(10, at => "{at + 1}")
}

test "choosing a year outlines what has been dug by its end" {
  tab = open_one_bonanza()
  tab.press_in("Outline year 1", "enter")
  expect tab.attribute("By year", "aria-pressed") == "true"
  expect tab.attribute("Outline year 1", "aria-pressed") == "true"

  // The top row is seven blocks, from x 270. The left three of the next row start at x 280.
  expect tab.attribute(css(".year-end"), "d")
    == "M270 50V60H280V70H290V70H300V70H310V60H320V60H330V60H340V50"

  tab.type("Outline what's dug by", "End of year 2")
  expect tab.attribute(css(".year-end"), "d") == tab.attribute(css(".outline"), "d")
  tab.click("Outline year 2")
  expect tab.count(css(".year-end")) == 0 and tab.count(css("[data-year]")) == 2
}

test "no year is outlined in another view, or once the pit has no such year" {
  tab = open_tab("/")
  tab.click("Outline year 10")
  expect tab.count(css(".year-end")) == 1
  enter(tab, "Copper price", "4000")
  expect tab.count(css(".year-end")) == 0 and tab.value("Outline what's dug by") == "0"
  enter(tab, "Copper price", "0")
  expect tab.is_visible("Nothing is dug.") and tab.is_disabled("Outline what's dug by")
  enter(tab, "Copper price", "9000")
  expect tab.count(css(".year-end")) == 1
  tab.click("This pit")
  expect tab.count(css(".year-end")) == 0 and tab.count(css("[data-year]")) == 0
}

test "the readout gives a block's year, for anyone who can't tell the colors apart" {
  tab = open_one_bonanza()
  tab.click("By year")
  tab.focus(css(".picture > svg"))

  // The cursor starts at column 32 of row 15, and row 6 is 10 m down.
  for _ in 0..10 { tab.press("up") }
  expect tab.has_text(css(".readout"), "Joins at $3,967. Dug in year 2.")
  for _ in 0..2 { tab.press("left") }
  expect tab.has_text(css(".readout"), "Dug in year 1.")
}

test "the colors, the outline and the readout follow the switch" {
  tab = open_strip()
  tab.click("Outline year 1")
  ore = List.filled_by(15, at => (5 + at, 5))
  expect first_year(tab) == ore
  tab.click(keep_digging)
  expect first_year(tab)
    == ore + [(41, 5), (42, 5), (42, 6)] + List.filled_by(7, at => (43 + at, 5))

  // The ore and the waste each get a line of their own, from rim to rim.
  over_ore = "M50 50{List.filled_by(15, at => "V60H{60 + 10 * at}").join("")}V50"
  over_waste = "M410 50V60H420V70H430V60H440V60H450V60H460V60H470V60H480V60H490V60H500V50"
  expect tab.attribute(css(".year-end"), "d") == over_ore + over_waste

  // The first key puts the cursor at column 32 of row 15.
  tab.focus(css(".picture > svg"))
  for key in List.filled(10, "up") + List.filled(10, "right") { tab.press(key) }
  expect tab.has_text(css(".readout"), "Joins at $5,806. Dug in year 1.")
  tab.press("right")
  expect tab.has_text(css(".readout"), "Joins at $5,806. Dug in year 2.")
}

fn first_year(tab: BrowserTab) -> List<(Int, Int)> {
  drawn_blocks(tab, "[data-year='1']").map(block => (block.column, block.row))
}

test "on a phone, a pit can be held and a year outlined, and the slider stays where it is" {
  set_time_limit(2m)

  tab = open_on_phone()
  tab.tap("Hold pit 9")
  tab.tap("Outline year 3")
  expect tab.count(css(".year-end")) == 1 and not tab.overflows_horizontally(css("html"))
  tab.tap("Let go")
  height = tab.bounding_box(css(".stage")).height
  tab.type("Price slider", "0")
  expect tab.count(css("[data-year]")) == 0 and tab.bounding_box(css(".stage")).height == height
}
