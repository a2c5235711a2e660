import test_tabs { BrowserTab, css, open_tab, wait }
import ./helpers {
  copied_address, download, drawn_blocks, enter, open_deposit, pit_value, places_of, table_row,
}

with test_tabs

// Copper Ridge's ninth pit, when copper has fallen to $6,000.
fn open_held() -> BrowserTab {
  tab = open_tab("/")
  tab.press_in("Hold pit 9", "enter")
  enter(tab, "Copper price", "6000")
  tab
}

fn heading(tab: BrowserTab) -> Text { tab.texts(css(".results h2")).join("") }

fn beside(tab: BrowserTab) -> Text { tab.texts(css(".results .beside")).join("") }

fn outline(tab: BrowserTab) -> Text? { tab.attribute(css(".outline"), "d") }

fn expect_ninth_is_held(tab: BrowserTab) {
  expect heading(tab) == "Pit 9 is held, at $6,000 a tonne" and pit_value(tab) == "$3,286,000"
  expect tab.texts(css(".results .rock dd")) == ["0.52 Mt", "3.44 Mt", "6.6 : 1"]
  expect beside(tab) == "At this price, the best pit is worth $5,237,000."
  expect tab.has_text(
    css(".years"),
    "the held pit takes 9 years, and has a present value of $1,914,553.23.",
  )
}

test "a held pit stays on show as copper falls, until it's let go" {
  tab = open_tab("/")
  before = outline(tab)
  tab.click("Hold pit 9")
  expect heading(tab) == "Pit 9 is held, at $9,000 a tonne" and tab.is_focused("Let go of pit 9")
  enter(tab, "Copper price", "6000")
  expect outline(tab) == before
  expect_ninth_is_held(tab)

  enter(tab, "Copper price", "3000")
  expect pit_value(tab) == "−$9,424,000" and beside(tab) == "At this price, digging nothing wins."
  expect tab.count(css(".pits .mark")) == 0
  enter(tab, "Copper price", "0")
  expect tab.texts(css(".results .rock dd")) == ["0.00 Mt", "3.96 Mt", "No ore"]

  enter(tab, "Copper price", "3000")
  tab.click(each("Let go", "Let go of pit 9"))
  expect heading(tab) == "The best pit at $3,000 a tonne" and pit_value(tab) == "$0"
  expect outline(tab) == "" and tab.count(css(".years tr")) == 0
}

test "a hold is saved, shared by tabs, and linked" {
  tab = open_held()
  tab.reload()
  expect_ninth_is_held(tab)
  expect_ninth_is_held(open_tab(copied_address(tab), browser: "friend"))
  open_tab("/").click("Let go")
  wait(1s)
  expect heading(tab) == "The best pit at $6,000 a tonne"
}

test "the held pit doesn't move while the price rises" {
  set_time_limit(2m)

  tab = open_held()
  before = outline(tab)
  tab.set_frame_rate(4)
  tab.click("Watch it rise")
  always(() => outline(tab) == before, () => wait(6s))
  tab.click("Stop here")
  expect heading(tab).starts_with("Pit 9 is held, at $1") and outline(tab) == before
}

fn dug_now(tab: BrowserTab) -> List<Text> { tab.texts(css(".pockets tbody tr > :last-child")) }

fn unheld_parts(tab: BrowserTab) -> List<Text?> {
  [".worth", ".size", ".line[data-band='8000']"].map(path => tab.attribute(css(path), "d"))
    + [some(tab.texts(css(".tag, .joins .joined")).join(" "))]
}

test "a hold changes what's dug now, but not the charts, the nested pits or the join prices" {
  tab = open_tab("/")
  at_9000 = dug_now(tab)
  enter(tab, "Copper price", "6000")
  before = unheld_parts(tab)
  expect dug_now(tab) != at_9000 and tab.count(css(".tag .joined")) == 2
  tab.click("Hold pit 9")
  expect dug_now(tab) == at_9000 and tab.count(css(".tag .joined")) == 3
  expect unheld_parts(tab) == before
}

test "the download is of the held pit, at the present price" {
  dug = download(open_held()).filter(row => row.in_pit)
  expect dug.size == 396 and dug.sum(row => row.value_usd.units) == 3_286_000_00
  expect dug.all(row => row.year is some(1..=9)) and dug.any(row => row.year == 9)
}

test "the held pit follows the ground, and Undo keeps the hold" {
  tab = open_held()
  tab.click("Protected")
  tab.click("Small brush")

  // The cursor starts at column 32 of row 15.
  tab.focus(css(".picture > svg"))
  for key in List.filled(11, "up") + List.filled(10, "right") + ["space"] { tab.press(key) }
  expect places_of(tab, "protected").has((42, 5))
  expect not drawn_blocks(tab, ".dug").any(block => block.column == 42 and block.row == 5)
  expect tab.texts(css(".results .rock dd"))[..2] == ["0.38 Mt", "2.18 Mt"]
  expect table_row(tab, ".years", 7).starts_with("All years | 0.38 Mt | 2.18 Mt | $4,977,000 |")
  expect pit_value(tab) == "$4,977,000"
  tab.click("Undo")
  expect_ninth_is_held(tab)
}

test "a held pit may be empty, and can still be let go" {
  tab = open_tab("/")
  tab.click("Hold pit 1")
  enter(tab, "Recovered by the mill", "0")
  expect heading(tab) == "An empty pit is held, at $9,000 a tonne" and pit_value(tab) == "$0"
  expect beside(tab)
    == "The held pit is empty, since nothing is worth digging at $20,000. At this price, digging nothing wins."
  expect outline(tab) == "" and tab.count(css(".years tr, .pits button.primary")) == 0
  tab.click("Let go")
  tab.click("Undo")
  expect heading(tab) == "The best pit at $9,000 a tonne" and outline(tab) != ""
}

type Way = example | surprise | link | join_price | half_price

test "an example, a link with no hold and a pocket's price each let go" {
  address = copied_address(open_tab("/", browser: "sender"))
  tab = open_held()
  match each(Way.all) {
    :example => open_deposit(tab, "Copper Ridge")
    :surprise => open_deposit(tab, "Surprise me")
    :link => tab.visit(address)
    :join_price => tab.click("B joins at $4,816")
    :half_price => tab.click("B is half dug at $4,816")
  }

  expect heading(tab).starts_with("The best pit at")
  if tab.is_enabled("Undo") { tab.click("Undo") }
  tab.reload()
  expect heading(tab).starts_with("The best pit at")
}

test "the key's prices, and an example or a link that's declined, keep the hold" {
  address = copied_address(open_tab("/", browser: "sender"))
  tab = open_held()
  tab.click("Set the price to $6,000")

  // Ore this deep changes no pit, but it's her own work.
  tab.click("Low grade")
  tab.focus(css(".picture > svg"))
  for key in List.filled(15, "down") + ["space"] { tab.press(key) }
  open_deposit(tab, "The Twins")
  tab.click("Keep mine")
  tab.visit(address)
  tab.click("Keep mine")
  expect_ninth_is_held(tab)
}
