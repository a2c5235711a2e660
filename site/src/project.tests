import test_tabs { BrowserTab, css, open_tab, wait }
import ./helpers { enter, pit_value, places_of }

with test_tabs

// Paints a patch in the middle of the slice, which Copper Ridge has as waste.
fn paint_middle(tab: BrowserTab, rock: Str) {
  tab.click(rock)
  tab.focus(css(".picture > svg"))
  tab.press("down")
  tab.press("space")
}

test "the slice, the terms and the price are still there after a reload" {
  tab = open_tab("/")
  paint_middle(tab, "Bonanza")
  enter(tab, "Milling", "12.25")
  enter(tab, "Copper price", "7777")
  before = pit_value(tab)
  tab.reload()
  expect places_of(tab, "bonanza").has((32, 15))
  expect tab.value("Milling") == "12.25" and tab.value("Copper price") == "7,777"
  expect pit_value(tab) == before
}

test "two tabs build on each other's work, and neither can undo the other's" {
  (first, second) = (open_tab("/"), open_tab("/"))
  paint_middle(first, "Bonanza")
  wait(1s)
  enter(second, "Milling", "20")
  wait(1s)
  expect places_of(second, "bonanza").has((32, 15))
  expect first.value("Milling") == "20.00" and first.is_disabled("Undo")
}

test "a damaged save gives the first example" {
  tab = open_tab("/")
  fresh = pit_value(tab)
  tab.store(:local, "ore-pit.mine", `{"rows":["x.x"],"terms":{}}`)
  tab.store(:local, "ore-pit.price", "-5")
  tab.reload()
  expect pit_value(tab) == fresh
}

test "painting and undo go on working when the browser can't save" {
  tab = open_tab("/")
  tab.set_storage_full(true)
  paint_middle(tab, "Bonanza")
  expect places_of(tab, "bonanza").has((32, 15))
  tab.click("Undo")
  expect not places_of(tab, "bonanza").has((32, 15))
}
