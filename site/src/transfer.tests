import test_tabs { BrowserTab, css, open_tab }
import ./helpers {
  copied_address, download, drawn_blocks, enter, keep_digging, open_one_bonanza, open_strip,
  paint_middle, pit_value, places_of, shows_twins,
}

with test_tabs

// A link to the twins at $12,000, with cheap milling.
fn twins_address() -> Text {
  tab = open_tab("/", browser: "sender")
  helpers.open_deposit(tab, "The Twins")
  enter(tab, "Milling", "10")
  enter(tab, "Copper price", "12000")
  copied_address(tab)
}

test "opening a deposit keeps the terms, and can be undone" {
  tab = open_tab("/")
  enter(tab, "Milling", "10")
  before = pit_value(tab)
  helpers.open_deposit(tab, "Barren ground")
  expect pit_value(tab) == "$0" and tab.value("Milling") == "10.00"
  expect tab.has_text(css(".pockets"), "There's no ore yet.")
  tab.click("Undo")
  expect pit_value(tab) == before
}

fn shows_painting(tab: BrowserTab) -> Bool { places_of(tab, "protected").has((32, 15)) }

test "one look at an example doesn't cost someone the ground that she painted" {
  tab = open_tab("/")
  paint_middle(tab, "Protected")
  helpers.open_deposit(tab, "The Twins")
  tab.reload()
  expect shows_painting(tab)
}

fn is_asking(tab: BrowserTab) -> Bool { tab.is_visible("Keep mine") }

test "nothing replaces painted ground until she agrees, and Undo then brings it back" {
  set_time_limit(2m)

  source = each(Deposit.all.map(deposit => Text(deposit.label)) + ["Surprise me", twins_address()])
  tab = open_tab("/")
  helpers.open_deposit(tab, "Surprise me")
  paint_middle(tab, "Protected")
  for answer in ["Keep mine", "Open"] {
    if source.starts_with("/#") { tab.visit(source) } else { helpers.open_deposit(tab, source) }
    expect is_asking(tab) and shows_painting(tab)
    tab.click(answer)
    expect shows_painting(tab) == (answer == "Keep mine")
  }

  tab.click("Undo")
  expect shows_painting(tab)
}

test "going from one example to another asks nothing, whatever the terms" {
  tab = open_tab("/")
  enter(tab, "Milling", "10")
  for name in Deposit.all.map(deposit => deposit.label)
      + ["Surprise me", "Surprise me", "The Twins"] {
    helpers.open_deposit(tab, name)
    expect not is_asking(tab)
  }

  expect shows_twins(tab)
}

test "each surprise is different" {
  tab = open_tab("/")
  helpers.open_deposit(tab, "Surprise me")
  first = places_of(tab, "low")
  helpers.open_deposit(tab, "Surprise me")
  expect places_of(tab, "low") != first
}

test "a link opens for a friend, and a reload doesn't undo what they do next" {
  tab = open_tab(twins_address())
  expect shows_twins(tab)
    and tab.value("Milling") == "10.00"
    and tab.value("Copper price") == "12,000"
  enter(tab, "Milling", "11")
  tab.reload()
  expect shows_twins(tab) and tab.value("Milling") == "11.00"
  expect not tab.is_visible("Open the shared slice?")
}

test "a link asks before it replaces someone's own work" {
  address = twins_address()
  tab = open_tab("/")
  enter(tab, "Milling", "20")
  tab.visit(address)
  expect tab.is_visible("Open the shared slice?")
  tab.click("Keep mine")
  expect not shows_twins(tab) and tab.value("Copper price") == "9,000"

  tab.visit(address)
  tab.click("Open")
  expect shows_twins(tab)
  tab.click("Undo")
  expect not shows_twins(tab) and tab.value("Milling") == "20.00"
}

test "a link to the slice that's already open only sets the price" {
  address = twins_address()
  tab = open_tab(address)
  enter(tab, "Copper price", "5000")
  tab.visit(address)
  expect not tab.is_visible("Open the shared slice?") and tab.value("Copper price") == "12,000"
}

test "opening a deposit keeps the price" {
  tab = open_tab("/")
  enter(tab, "Copper price", "5000")
  helpers.open_deposit(tab, "The Twins")
  expect shows_twins(tab) and tab.value("Copper price") == "5,000"
}

test "a damaged link says so, and changes nothing" {
  tab = open_tab(twins_address().first_bytes(90))
  expect tab.is_visible("That link is damaged or cut short, so it couldn't be opened.")
  expect tab.count(css(".tag")) == 5
}

test "the download's blocks are the ones that are drawn, and add up to the pit's value" {
  tab = open_tab("/")
  enter(tab, "Copper price", "9001")
  rows = download(tab)
  expect rows.all(row => row.in_pit == (row.year is not none))
  dug = rows.filter(row => row.in_pit)
  expect tab.downloads().map(file => file.name) == ["blocks-at-9001.csv"]
  expect dug.map(row => (row.x_m / 10, row.depth_m / 10 + 5))
    == drawn_blocks(tab, ".dug").map(it => (it.column, it.row))
  expect rows.all(row => row.in_pit == (row.joins_at_usd is some(from) and from <= 9001))

  // $43,335,000 of sales at $9,000 is 4,815 t of copper, so each dollar more adds $4,815.
  expect dug.sum(row => row.value_usd.units) == 17_615_815_00 and pit_value(tab) == "$17,615,815"
}

test "the download has each block's year" {
  second_row =
    download(open_one_bonanza()).filter(row => row.depth_m == 10 and 270 <= row.x_m <= 330)
  expect second_row.map(row => row.year) == [none, 1, 1, 1, 2, 2, none]
}

test "the download's years follow the switch" {
  tab = open_strip()
  tab.click(keep_digging)
  years = Map.of(download(tab), row => ((row.x_m, row.depth_m), row.year else 0))
  expect [(190, 0), (490, 0), (420, 10), (200, 0), (430, 10)].map(place => years[place])
    == [1, 1, 1, 2, 2]
}
