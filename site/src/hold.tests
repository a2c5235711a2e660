import codec
import json
import random
import test_tabs { BrowserTab, css, open_tab, wait }
import ./document { Document }
import ./helpers {
  click_block, copied_address, download, drawn_blocks, enter, keep_digging, open_deposit, pit_value,
  places_of, ridge, set_wall, table_row, thumb_at, totals,
}
import ./rules/mine { Mine }
import ./rules/models
import ./rules/nest { Nest }
import ./rules/terms { Terms }

with test_tabs

fn open_holding(number: Int) -> BrowserTab {
  tab = open_tab("/")
  tab.click("Hold pit {number}")
  tab
}

fn heading(tab: BrowserTab) -> Text { tab.texts(css(".results h2")).join("") }

// The ledger and both tables have the same pit.
fn expect_held(tab: BrowserTab, number: Int, value: Str) {
  expect heading(tab) == "Pit {number} is held, at $9,000 a tonne"
  expect totals(tab)[..2] == [value, value]
  expect tab.is_visible("Let go of pit {number}")
}

fn ore_and_waste(tab: BrowserTab) -> Text { tab.texts(css(".results .rock dd"))[..2].join(", ") }

// Copper Ridge's ninth pit, when copper has fallen to $6,000.
fn open_ninth_held() -> BrowserTab {
  tab = open_tab("/")
  tab.press_in("Hold pit 9", "enter")
  enter(tab, "Copper price", "6000")
  tab
}

fn beside(tab: BrowserTab) -> Text { tab.texts(css(".results .beside")).join("") }

fn outline(tab: BrowserTab) -> Text? { tab.attribute(css(".outline"), "d") }

fn expect_ninth_is_held(tab: BrowserTab) {
  expect heading(tab) == "Pit 9 is held, at $6,000 a tonne" and pit_value(tab) == "$3,286,000"
  expect tab.texts(css(".results .rock dd")) == ["0.52 Mt", "3.44 Mt", "6.6 : 1"]
  expect beside(tab) == "At this price, the best pit is worth $5,237,000."
  expect tab.has_text(
    css(".years"),
    "the held pit takes 9 years, and has a present value of $1,914,553.23.",
  )
}

test "a held pit stays on show as copper falls, until it's let go" {
  tab = open_tab("/")
  before = outline(tab)
  tab.click("Hold pit 9")
  expect heading(tab) == "Pit 9 is held, at $9,000 a tonne" and tab.is_focused("Let go of pit 9")
  enter(tab, "Copper price", "6000")
  expect outline(tab) == before
  expect_ninth_is_held(tab)

  enter(tab, "Copper price", "3000")
  expect pit_value(tab) == "−$9,424,000" and beside(tab) == "At this price, digging nothing wins."
  expect tab.count(css(".pits .mark")) == 0
  enter(tab, "Copper price", "0")
  expect tab.texts(css(".results .rock dd")) == ["0.00 Mt", "3.96 Mt", "No ore"]

  enter(tab, "Copper price", "3000")
  tab.click(each("Let go", "Let go of pit 9"))
  expect heading(tab) == "The best pit at $3,000 a tonne" and pit_value(tab) == "$0"
  expect outline(tab) == "" and tab.count(css(".years tr")) == 0
}

test "a hold is saved, shared by tabs, and linked" {
  tab = open_ninth_held()
  tab.reload()
  expect_ninth_is_held(tab)
  expect_ninth_is_held(open_tab(copied_address(tab), browser: "friend"))
  open_tab("/").click("Let go")
  wait(1s)
  expect heading(tab) == "The best pit at $6,000 a tonne"
}

test "the held pit doesn't move while the price rises" {
  set_time_limit(2m)

  tab = open_ninth_held()
  before = outline(tab)
  tab.set_frame_rate(4)
  tab.click("Watch it rise")
  always(() => outline(tab) == before, () => wait(6s))
  tab.click("Stop here")
  expect heading(tab).starts_with("Pit 9 is held, at $1") and outline(tab) == before
}

fn dug_now(tab: BrowserTab) -> List<Text> { tab.texts(css(".pockets tbody tr > :last-child")) }

fn unheld_parts(tab: BrowserTab) -> List<Text?> {
  [".worth", ".size", ".line[data-band='8000']"].map(path => tab.attribute(css(path), "d"))
    + [some(tab.texts(css(".tag, .joins .joined")).join(" "))]
}

test "a hold changes what's dug now, but not the charts, the nested pits or the join prices" {
  tab = open_tab("/")
  at_9000 = dug_now(tab)
  enter(tab, "Copper price", "6000")
  before = unheld_parts(tab)
  expect dug_now(tab) != at_9000 and tab.count(css(".tag .joined")) == 2
  tab.click("Hold pit 9")
  expect dug_now(tab) == at_9000 and tab.count(css(".tag .joined")) == 3
  expect unheld_parts(tab) == before
}

test "the download is of the held pit, at the present price" {
  dug = download(open_ninth_held()).filter(row => row.in_pit)
  expect dug.size == 396 and dug.sum(row => row.value_usd.units) == 3_286_000_00
  expect dug.all(row => row.year is some(1..=9)) and dug.any(row => row.year == 9)
}

test "the held pit follows the ground, and Undo keeps the hold" {
  tab = open_ninth_held()
  tab.click("Protected")
  tab.click("Small brush")

  // The cursor starts at column 32 of row 15.
  tab.focus(css(".picture > svg"))
  for key in List.filled(11, "up") + List.filled(10, "right") + ["space"] { tab.press(key) }
  expect places_of(tab, "protected").has((42, 5))
  expect not drawn_blocks(tab, ".dug").any(block => block.column == 42 and block.row == 5)
  expect tab.texts(css(".results .rock dd"))[..2] == ["0.38 Mt", "2.18 Mt"]
  expect table_row(tab, ".years", 7).starts_with("All years | 0.38 Mt | 2.18 Mt | $4,977,000 |")
  expect pit_value(tab) == "$4,977,000"
  tab.click("Undo")
  expect_ninth_is_held(tab)
}

test "a held pit may be empty, and can still be let go" {
  tab = open_tab("/")
  tab.click("Hold pit 1")
  enter(tab, "Recovered by the mill", "0")
  expect heading(tab) == "An empty pit is held, at $9,000 a tonne" and pit_value(tab) == "$0"
  expect beside(tab)
    == "The held pit is empty, since nothing is worth digging at $20,000. At this price, digging nothing wins."
  expect outline(tab) == "" and tab.count(css(".years tr, .pits button.primary")) == 0
  tab.click("Let go")
  tab.click("Undo")
  expect heading(tab) == "The best pit at $9,000 a tonne" and outline(tab) != ""
}

type Way = example | surprise | link | join_price | half_price

test "an example, a link with no hold and a pocket's price each let go" {
  address = copied_address(open_tab("/", browser: "sender"))
  tab = open_ninth_held()
  match each(Way.all) {
    :example => open_deposit(tab, "Copper Ridge")
    :surprise => open_deposit(tab, "Surprise me")
    :link => tab.visit(address)
    :join_price => tab.click("B joins at $4,816")
    :half_price => tab.click("B is half dug at $4,816")
  }

  expect heading(tab).starts_with("The best pit at")
  if tab.is_enabled("Undo") { tab.click("Undo") }
  tab.reload()
  expect heading(tab).starts_with("The best pit at")
}

test "the key's prices, and an example or a link that's declined, keep the hold" {
  address = copied_address(open_tab("/", browser: "sender"))
  tab = open_ninth_held()
  tab.click("Set the price to $6,000")

  // Ore this deep changes no pit, but it's her own work.
  tab.click("Low grade")
  tab.focus(css(".picture > svg"))
  for key in List.filled(15, "down") + ["space"] { tab.press(key) }
  open_deposit(tab, "The Twins")
  tab.click("Keep mine")
  tab.visit(address)
  tab.click("Keep mine")
  expect_ninth_is_held(tab)
}

test "a change of cost keeps the held pit, and so do a reload and a link" {
  tab = open_holding(3)
  expect_held(tab, 3, "$15,490,500")
  enter(tab, "Digging", "3.51")
  expect_held(tab, 3, "$15,467,200")
  enter(tab, "Digging", "5")
  expect table_row(tab, ".pits", 3).starts_with("3 | Let go | $6,157 |")
  friend = open_tab(copied_address(tab), browser: "friend")
  for shown in [tab, friend, tab] {
    expect_held(shown, 3, "$11,995,500")
    expect ore_and_waste(shown) == "0.48 Mt, 1.85 Mt"
    shown.reload()
  }
}

// Opens Copper Ridge as an earlier version saved or linked it, with the price of a held row.
fn open_old(is_link: Bool, terms: Terms, best_at: Int) -> BrowserTab {
  document = json.encode(Document.from_mine(ridge(terms: terms)))
  if is_link {
    return open_tab(
      "/#{codec.base64_url("\{\"document\":{document},\"price\":9000,\"held\":{best_at}}")}"
    )
  }

  tab = open_tab("/")
  tab.store(:unsent, "ore-pit.mine", document, is_heard: false)
  tab.store(:local, "ore-pit.hold", "{best_at}", is_heard: false)
  tab.reload()
  tab
}

test "an old save or link opens with the pit that it always did, which is then the chosen one" {
  tab = open_old(each(true, false), Terms { mining: 3.51 }, 4816)
  expect_held(tab, 2, "$5,948,500")
  blocks = drawn_blocks(tab, ".dug")
  enter(tab, "Digging", "3.50")
  expect drawn_blocks(tab, ".dug") == blocks
}

test "an old hold may be empty though there are rows, until the next change" {
  tab = open_old(each(true, false), Terms { processing: 15 }, 3271)
  expect heading(tab) == "An empty pit is held, at $9,000 a tonne" and pit_value(tab) == "$0"
  expect tab.has_text(
    css(".results .beside"),
    "The held pit is empty, since nothing is worth digging at $3,271. At this price, the best pit is",
  )
  expect tab.count(css(".years tr, .pits button.primary")) == 0
  enter(tab, "Milling", "16")
  expect heading(tab) == "Pit 1 is held, at $9,000 a tonne"
  tab.click("Undo")
  expect heading(tab) == "An empty pit is held, at $9,000 a tonne"
}

test "a tab that missed another's hold takes it up, and doesn't write over it" {
  tab = open_holding(9)
  tab.store(:local, "ore-pit.hold", "4816", is_heard: false)
  enter(tab, "Digging", "3.51")
  expect_held(tab, 3, "$15,467,200")
  tab.reload()
  expect_held(tab, 3, "$15,467,200")
}

test "a hold lasts through changes that the browser can't save" {
  tab = open_tab("/")
  tab.set_storage_full(true)
  tab.click("Hold pit 3")
  enter(tab, "Digging", "3.51")
  expect_held(tab, 3, "$15,467,200")
  tab.set_storage_full(false)
  enter(tab, "Digging", "5")
  tab.reload()
  expect_held(tab, 3, "$11,995,500")
}

test "during a drag of the wall, the ledger has the nearest pit, and the tables keep theirs" {
  tab = open_holding(3)
  tab.point_at("Steepest wall", thumb_at(tab, "Steepest wall", 22), 8)
  tab.pointer_down()
  expect heading(tab) == "Pit 11 is held, at $9,000 a tonne"
  expect totals(tab)[..2] == ["$17,374,000", "$15,490,500"]
  expect tab.is_visible("Let go of pit 3")
  tab.pointer_up()
  expect_held(tab, 11, "$17,374,000")
}

test "another wall holds the nearest pit, and going back brings back the one that was chosen" {
  tab = open_holding(3)
  set_wall(tab, 7)
  expect_held(tab, 3, "$14,139,000")
  expect tab.texts(css(".walls output")) == ["35°"] and ore_and_waste(tab) == "0.47 Mt, 2.10 Mt"
  set_wall(tab, 22)
  expect_held(tab, 11, "$17,374,000")
  expect ore_and_waste(tab) == "0.40 Mt, 1.24 Mt"
  if each("slider", "undo") == "slider" {
    set_wall(tab, 10)
  } else {
    for _ in 0..2 { tab.click("Undo") }
  }

  expect_held(tab, 3, "$15,490,500")
}

test "the ledger, the years, the picture and the CSV agree on a held pit, after other changes" {
  tab = open_holding(9)
  set_wall(tab, 22)
  tab.click(keep_digging)
  enter(tab, "Copper price", "6000")
  expect heading(tab) == "Pit 34 is held, at $6,000 a tonne"
  expect totals(tab) == ["$5,848,000", "$5,848,000", "$4,904,215.04"]
  tab.click("By year")
  expect tab.count(css(".years tbody tr:not(.total)")) == 7 and tab.count(css("[data-year]")) == 7
  dug = download(tab).filter(row => row.in_pit)
  expect dug.size == 342 and dug.sum(row => row.value_usd.units) == 5_848_000_00
  expect dug.filter_map(row => row.year).max() == 7
}

test "a hold that has become empty comes back in its own tab, but a link to it has an empty pit" {
  tab = open_holding(3)
  enter(tab, "Recovered by the mill", "0")
  friend = open_tab(copied_address(tab), browser: "friend")
  for shown in [tab, friend] {
    expect heading(shown) == "An empty pit is held, at $9,000 a tonne"
    enter(shown, "Recovered by the mill", "90")
  }

  expect_held(tab, 3, "$15,490,500")
  expect_held(friend, 1, "$5,726,500")
}

fn paint_top(tab: BrowserTab, rock: Str, columns: [Int]) {
  tab.click(rock)
  for column in columns { click_block(tab, column, 5) }
}

test "painting holds the nearest row, the smaller of two that tie, or nothing if there's none" {
  set_time_limit(2m)

  tab = open_tab("/")
  open_deposit(tab, "Barren ground")
  tab.click("Small brush")
  paint_top(tab, "Bonanza", [10, 20])
  tab.click("Hold pit 1")
  expect_held(tab, 1, "$2,890,000")
  chosen = drawn_blocks(tab, ".dug")
  paint_top(tab, "High grade", [20])
  expect_held(tab, 2, "$2,080,000")
  expect drawn_blocks(tab, ".dug") == chosen
  paint_top(tab, "High grade", [30])
  expect_held(tab, 1, "$1,445,000")
  paint_top(tab, "Waste rock", [10, 20, 30])
  expect heading(tab) == "An empty pit is held, at $9,000 a tonne" and pit_value(tab) == "$0"
  for _ in 0..5 { tab.click("Undo") }
  expect_held(tab, 1, "$2,890,000")
  expect drawn_blocks(tab, ".dug") == chosen
}

test "one cent swaps none of Copper Ridge's pits" {
  set_time_limit(2m)

  tab = open_tab("/")
  for number in 1..=15 {
    tab.click("Hold pit {number}")
    chosen = drawn_blocks(tab, ".dug")
    enter(tab, "Digging", "3.51")
    expect drawn_blocks(tab, ".dug") == chosen
    tab.click("Undo")
  }
}

fn saved_mine(tab: BrowserTab) -> Mine {
  text = tab.stored(:unsent, "ore-pit.mine") else return ridge()

  json.decode<Document>(text).mine()
}

test "whatever is done in either of two tabs, both show the row that's nearest to the choice" {
  set_time_limit(2m)

  var rng = random.new(each(1, 2, 3, 4, 5, 6))
  tabs = [open_holding(3 + rng.below(8)), open_tab("/")]
  var shown = drawn_blocks(tabs[0], ".dug")
  var chosen = [shown, shown]
  for _ in 0..12 {
    (acting, before) = (rng.below(2), saved_mine(tabs[0]))
    tab = tabs[acting]
    match rng.below(8) {
      0 | 1 => set_wall(tab, 6 + rng.below(20))
      2 => enter(tab, "Digging", "{2 + rng.below(3)}.{rng.below(10)}")
      3 | 4 => {
        tab.click(["Bonanza", "Protected", "Surface"][rng.below(3)])
        tab.focus(css(".picture > svg"))
        for key in List.filled(1 + rng.below(12), "up") + ["space"] { tab.press(key) }
      }
      5 => if tab.is_enabled("Undo") { tab.click("Undo") }
      6 => {
        tab.reload()
        chosen[acting] = copy shown
      }
      else => if tab.is_visible("Hold pit 2") {
        tab.click("Hold pit 2")
        shown = copy models.pit_rows(Nest(before))[1]
        chosen = [shown, shown]
      }
    }

    wait(1s)
    if saved_mine(tab) != before {
      shown = models.nearest_row(Nest(saved_mine(tab)), chosen[acting])
      chosen[1 - acting] = copy shown
    }

    for either in tabs {
      expect drawn_blocks(either, ".dug") == shown and totals(either)[1] == pit_value(either)
    }
  }
}
