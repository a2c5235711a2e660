// Ways for page tests to open the page, use it, and read back what it shows.
import csv
import json
import test_tabs { BrowserTab, css, open_blank_tab, open_tab }
import ./deposits { Deposit }
import ./document { Document }
import ./rules/ground { Block, Rock }
import ./rules/mine { Mine }
import ./rules/terms { Hundredths, Terms }

// Copper Ridge, which the page first opens with.
pub fn ridge(terms: Terms = Terms {}) -> Mine { Mine { ground: Deposit.ridge.ground(), terms } }

// The whole numbers in a text, in order.
pub fn numbers_in(text: Str) -> List<Int> {
  spaced = text.bytes.map(byte => if byte.is_digit() { byte } else { u8(' ') }).utf8_lossy()
  spaced.words().list().filter_map(word => word.to_int())
}

// The blocks that a path fills, a column at a time.
pub fn drawn_blocks(tab: BrowserTab, selector: Str) -> List<Block> {
  blocks_in(tab.attribute(css(selector), "d") else panic("that isn't a path"))
}

pub fn blocks_in(path: Str) -> List<Block> {
  numbers_in(path).chunks(5).list().flat_map(rectangle => {
    (column, top, bottom) = (rectangle[0] / 10, rectangle[1] / 10, rectangle[3] / 10)
    List.filled_by(bottom - top, down => Block { column, row: top + down })
  })
}

pub fn pit_value(tab: BrowserTab) -> Text { tab.texts(css(".results .value")).join("") }

pub fn point_at_block(tab: BrowserTab, column: Int, row: Int) {
  tab.point_at(css(".picture > svg"), F64(column * 10 + 5), F64(row * 10 + 5))
}

pub fn click_block(tab: BrowserTab, column: Int, row: Int) {
  point_at_block(tab, column, row)
  tab.pointer_down()
  tab.pointer_up()
}

// Paints a patch in the middle of the slice, which Copper Ridge has as waste.
pub fn paint_middle(tab: BrowserTab, rock: Str) {
  tab.click(rock)
  tab.focus(css(".picture > svg"))
  tab.press("down")
  tab.press("space")
}

// Where a rock is drawn, as (column, row).
pub fn places_of(tab: BrowserTab, rock: Str) -> List<(Int, Int)> {
  drawn_blocks(tab, "path[data-rock={rock}]").map(block => (block.column, block.row))
}

pub fn enter(tab: BrowserTab, field: Str, text: Str) {
  tab.type(field, text)
  tab.press("enter")
}

pub fn set_wall(tab: BrowserTab, rise: Int) {
  tab.type("Steepest wall", "{rise}")
  tab.press("tab")
}

pub fn open_deposit(tab: BrowserTab, name: Str) {
  tab.click("Deposits")
  tab.click(name)
}

pub fn shows_twins(tab: BrowserTab) -> Bool { tab.count(css(".tag")) == 2 }

pub fn open_on_phone(browser: Str = "tab") -> BrowserTab {
  tab = open_blank_tab(browser: browser)
  tab.add_touch_screen()
  tab.resize(390, 800)
  tab.visit("/")
  tab
}

pub fn open_with(mine: Mine) -> BrowserTab {
  tab = open_tab("/")
  tab.store(:unsent, "ore-pit.mine", json.encode(Document.from_mine(mine)))
  tab.reload()
  tab
}

// Barren ground with one block of bonanza, 30 m down, that's dug ten blocks a year.
pub fn open_one_bonanza() -> BrowserTab {
  var ground = Deposit.blank.ground()
  ground.paint(Block { column: 30, row: 8 }, :bonanza)
  open_with(Mine { ground, terms: Terms { rock_a_year: 0.10 } })
}

// Twenty blocks of high grade along the top row of rock, and one of bonanza, 40 m down. `cover` is
// the top block over the bonanza.
pub fn open_strip(cover: Rock = :waste) -> BrowserTab {
  var ground = Deposit.blank.ground()
  for column in 5..25 { ground.paint(Block { column, row: 5 }, :high) }
  ground.paint(Block { column: 45, row: 9 }, :bonanza)
  ground.paint(Block { column: 45, row: 5 }, cover)
  open_with(Mine { ground, terms: Terms { rock_a_year: 0.25 } })
}

pub fn copied_address(tab: BrowserTab) -> Text {
  tab.click("Copy a link to this slice")
  (_, code) = (tab.copied() else "").cut('#')
  "/#{code else panic("the link has a fragment")}"
}

pub data CsvRow {
  x_m: Int,
  depth_m: Int,
  rock: Text,
  value_usd: Hundredths,
  in_pit: Bool,
  joins_at_usd: Int?,
  year: Int?,
}

CsvRow is csv.Csv

// Presses the button, which has to give just one file, and reads that.
pub fn download(tab: BrowserTab) -> List<CsvRow> {
  before = tab.downloads().size
  tab.click("Download the blocks as CSV")
  [file] = tab.downloads()[before..] else panic("there should be one file")
  csv.decode<CsvRow>(file.text(), ',')
}

pub const keep_digging = "Keep digging when the mill is full"

// The cells of one row of a panel's table, counting from 1.
pub fn table_row(tab: BrowserTab, panel: Str, number: Int) -> Text {
  tab.texts(css("{panel} tbody tr:nth-child({number}) > *")).join(" | ")
}

// What the ledger says, and then the years' cash and present value.
pub fn totals(tab: BrowserTab) -> List<Text> {
  [pit_value(tab)] + tab.texts(css(".years .total > :is(:nth-child(4), :nth-child(6))"))
}

// How many pixels along a slider its thumb is at a value. The thumb is 16 pixels wide.
pub fn thumb_at(tab: BrowserTab, slider: Str, value: Int) -> F64 {
  (low, high) = if slider == "Steepest wall" { (4, 28) } else { (0, 20_000) }
  8.0 + (tab.bounding_box(slider).width - 16.0) * F64(value - low) / F64(high - low)
}
