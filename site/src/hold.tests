import codec
import json
import random
import test_tabs { BrowserTab, css, open_tab, wait }
import ./document { Document }
import ./helpers {
  click_block, copied_address, drawn_blocks, enter, open_deposit, pit_value, ridge, set_wall,
  table_row, thumb_at, totals,
}
import ./rules/mine { Mine }
import ./rules/models
import ./rules/nest { Nest }
import ./rules/terms { Terms }

with test_tabs

fn open_holding(number: Int) -> BrowserTab {
  tab = open_tab("/")
  tab.click("Hold pit {number}")
  tab
}

fn heading(tab: BrowserTab) -> Text { tab.texts(css(".results h2 strong")).join("") }

// The ledger and both tables have the same pit.
fn expect_held(tab: BrowserTab, number: Int, value: Str) {
  expect heading(tab) == "Pit {number} is held" and totals(tab)[..2] == [value, value]
  expect tab.is_visible("Let go of pit {number}")
}

fn ore_and_waste(tab: BrowserTab) -> Text { tab.texts(css(".results .rock dd"))[..2].join(", ") }

test "a change of cost keeps the held pit, and so do a reload and a link" {
  tab = open_holding(3)
  expect_held(tab, 3, "$15,490,500")
  enter(tab, "Digging", "3.51")
  expect_held(tab, 3, "$15,467,200")
  enter(tab, "Digging", "5")
  expect table_row(tab, ".pits", 3).starts_with("3 | Let go | $6,157 |")
  friend = open_tab(copied_address(tab), browser: "friend")
  for shown in [tab, friend, tab] {
    expect_held(shown, 3, "$11,995,500")
    expect ore_and_waste(shown) == "0.48 Mt, 1.85 Mt"
    shown.reload()
  }
}

// Opens Copper Ridge as an earlier version saved or linked it, with the price of a held row.
fn open_old(is_link: Bool, terms: Terms, held: Int) -> BrowserTab {
  document = json.encode(Document.from_mine(ridge(terms: terms)))
  if is_link {
    return open_tab(
      "/#{codec.base64_url("\{\"document\":{document},\"price\":9000,\"held\":{held}}")}"
    )
  }

  tab = open_tab("/")
  tab.store(:unsent, "ore-pit.mine", document, is_heard: false)
  tab.store(:local, "ore-pit.hold", "{held}", is_heard: false)
  tab.reload()
  tab
}

test "an old save or link opens with the pit that it always did, which is then the chosen one" {
  tab = open_old(each(true, false), Terms { mining: 3.51 }, 4816)
  expect_held(tab, 2, "$5,948,500")
  blocks = drawn_blocks(tab, ".dug")
  enter(tab, "Digging", "3.50")
  expect drawn_blocks(tab, ".dug") == blocks
}

test "an old hold may be empty though there are rows, until the next change" {
  tab = open_old(each(true, false), Terms { processing: 15 }, 3271)
  expect heading(tab) == "An empty pit is held" and pit_value(tab) == "$0"
  expect tab.has_text(
    css(".results .beside"),
    "The held pit is empty, since nothing is worth digging at $3,271. At this price, the best pit is",
  )
  expect tab.count(css(".years tr, .pits button.primary")) == 0
  enter(tab, "Milling", "16")
  expect heading(tab) == "Pit 1 is held"
  tab.click("Undo")
  expect heading(tab) == "An empty pit is held"
}

test "a tab that missed another's hold takes it up, and doesn't write over it" {
  tab = open_holding(9)
  tab.store(:local, "ore-pit.hold", "4816", is_heard: false)
  enter(tab, "Digging", "3.51")
  expect_held(tab, 3, "$15,467,200")
  tab.reload()
  expect_held(tab, 3, "$15,467,200")
}

test "a hold lasts through changes that the browser can't save" {
  tab = open_tab("/")
  tab.set_storage_full(true)
  tab.click("Hold pit 3")
  enter(tab, "Digging", "3.51")
  expect_held(tab, 3, "$15,467,200")
  tab.set_storage_full(false)
  enter(tab, "Digging", "5")
  tab.reload()
  expect_held(tab, 3, "$11,995,500")
}

test "during a drag of the wall, the ledger has the nearest pit, and the tables keep theirs" {
  tab = open_holding(3)
  tab.point_at("Steepest wall", thumb_at(tab, "Steepest wall", 22), 8)
  tab.pointer_down()
  expect heading(tab) == "Pit 11 is held" and totals(tab)[..2] == ["$17,374,000", "$15,490,500"]
  expect tab.is_visible("Let go of pit 3")
  tab.pointer_up()
  expect_held(tab, 11, "$17,374,000")
}

test "another wall holds the nearest pit, and going back brings back the one that was chosen" {
  tab = open_holding(3)
  set_wall(tab, 7)
  expect_held(tab, 3, "$14,139,000")
  expect tab.texts(css(".walls output")) == ["35°"] and ore_and_waste(tab) == "0.47 Mt, 2.10 Mt"
  set_wall(tab, 22)
  expect_held(tab, 11, "$17,374,000")
  expect ore_and_waste(tab) == "0.40 Mt, 1.24 Mt"
  if each("slider", "undo") == "slider" {
    set_wall(tab, 10)
  } else {
    for _ in 0..2 { tab.click("Undo") }
  }

  expect_held(tab, 3, "$15,490,500")
}

fn paint_top(tab: BrowserTab, rock: Str, columns: [Int]) {
  tab.click(rock)
  for column in columns { click_block(tab, column, 5) }
}

test "painting holds the nearest row, the smaller of two that tie, or nothing if there's none" {
  set_time_limit(2m)

  tab = open_tab("/")
  open_deposit(tab, "Barren ground")
  tab.click("Small brush")
  paint_top(tab, "Bonanza", [10, 20])
  tab.click("Hold pit 1")
  expect_held(tab, 1, "$2,890,000")
  chosen = drawn_blocks(tab, ".dug")
  paint_top(tab, "High grade", [20])
  expect_held(tab, 2, "$2,080,000")
  expect drawn_blocks(tab, ".dug") == chosen
  paint_top(tab, "High grade", [30])
  expect_held(tab, 1, "$1,445,000")
  paint_top(tab, "Waste rock", [10, 20, 30])
  expect heading(tab) == "An empty pit is held" and pit_value(tab) == "$0"
  for _ in 0..5 { tab.click("Undo") }
  expect_held(tab, 1, "$2,890,000")
  expect drawn_blocks(tab, ".dug") == chosen
}

test "one cent swaps none of Copper Ridge's pits" {
  set_time_limit(2m)

  tab = open_tab("/")
  for number in 1..=15 {
    tab.click("Hold pit {number}")
    chosen = drawn_blocks(tab, ".dug")
    enter(tab, "Digging", "3.51")
    expect drawn_blocks(tab, ".dug") == chosen
    tab.click("Undo")
  }
}

fn saved_mine(tab: BrowserTab) -> Mine {
  text = tab.stored(:unsent, "ore-pit.mine") else return ridge()

  json.decode<Document>(text).mine()
}

test "whatever is done in either of two tabs, both show the row that's nearest to the choice" {
  set_time_limit(2m)

  var rng = random.new(each(1, 2, 3, 4, 5, 6))
  tabs = [open_holding(3 + rng.below(8)), open_tab("/")]
  var shown = drawn_blocks(tabs[0], ".dug")
  var chosen = [shown, shown]
  for _ in 0..12 {
    (acting, before) = (rng.below(2), saved_mine(tabs[0]))
    tab = tabs[acting]
    match rng.below(8) {
      0 | 1 => set_wall(tab, 6 + rng.below(20))
      2 => enter(tab, "Digging", "{2 + rng.below(3)}.{rng.below(10)}")
      3 | 4 => {
        tab.click(["Bonanza", "Protected", "Surface"][rng.below(3)])
        tab.focus(css(".picture > svg"))
        for key in List.filled(1 + rng.below(12), "up") + ["space"] { tab.press(key) }
      }
      5 => if tab.is_enabled("Undo") { tab.click("Undo") }
      6 => {
        tab.reload()
        chosen[acting] = copy shown
      }
      else => if tab.is_visible("Hold pit 2") {
        tab.click("Hold pit 2")
        shown = copy models.pit_rows(Nest(before))[1]
        chosen = [shown, shown]
      }
    }

    wait(1s)
    if saved_mine(tab) != before {
      shown = models.nearest_row(Nest(saved_mine(tab)), chosen[acting])
      chosen[1 - acting] = copy shown
    }

    for either in tabs {
      expect drawn_blocks(either, ".dug") == shown and totals(either)[1] == pit_value(either)
    }
  }
}
