import test_tabs { BrowserTab, css, open_tab }
import ../deposits { Deposit }
import ../helpers { drawn_blocks, enter, open_on_phone, pit_value }
import ../rules/models

with test_tabs

fn expect_pit_for(tab: BrowserTab, terms: Terms) {
  mine = Mine { ground: Deposit.ridge.ground(), terms }
  blocks = models.best_by_cutting(mine, 9000)
  expect drawn_blocks(tab, ".dug") == blocks
  cents = blocks.sum(block => models.value_in_cents(mine, block, 9000))
  expect pit_value(tab) == "${(cents / 100).with_commas()}"
}

test "every field reaches the pit, and Reset puts them all back" {
  set_time_limit(2m)

  tab = open_tab("/")
  tab.type("Steepest wall", "13")
  enter(tab, "Digging", "2.75")
  enter(tab, "Extra per 10 m of depth", "0.2")
  enter(tab, "Milling", "11")
  enter(tab, "Copper in Low grade", "0.3")
  enter(tab, "Copper in Medium grade", "0.65")
  enter(tab, "Copper in High grade", "1.1")
  enter(tab, "Copper in Bonanza", "2.4")
  enter(tab, "Recovered by the mill", "83")
  expect_pit_for(tab, Terms {
    rise: 13,
    mining: 2.75,
    hauling: 0.20,
    processing: 11,
    recovery: 83,
    low: 0.30,
    medium: 0.65,
    high: 1.10,
    bonanza: 2.40,
  })

  expect tab.texts(css(".walls output")) == ["52°"]
  expect tab.texts(css("button[aria-label=Bonanza]")) == ["2.40% ore"]

  tab.click("Reset walls, costs and grades")
  expect_pit_for(tab, Terms {})
  expect tab.value("Digging") == "3.50"
}

test "an entry that makes no sense changes nothing" {
  tab = open_tab("/")
  before = pit_value(tab)
  for (field, text) in [
    ("Digging", "-1"), ("Digging", ""), ("Milling", "lots"), ("Milling", "500.01"),
    ("Copper in Bonanza", "21"), ("Recovered by the mill", "101"),
  ] {
    enter(tab, field, text)
    expect pit_value(tab) == before and tab.is_disabled("Undo")
  }

  expect tab.value("Digging") == "3.50"
  expect tab.is_visible("Recovered by the mill takes a whole number from 0 to 100.")
}

test "a change of cost or of slope can be undone" {
  tab = open_tab("/")
  before = pit_value(tab)
  enter(tab, "Milling", "30")
  tab.type("Steepest wall", "20")
  tab.click("Undo")
  expect tab.value("Steepest wall") == "10" and tab.value("Milling") == "30.00"
  tab.click("Undo")
  expect tab.value("Milling") == "14.00" and pit_value(tab) == before
}

test "a sign that's out of place isn't dropped to make some other number" {
  tab = open_tab("/")
  for (field, text) in [
    ("Extra per 10 m of depth", "5%"), ("Digging", "3$50"), ("Copper in Bonanza", "1%5"),
    ("Copper in Bonanza", "$12"), ("Copper price", "90%"),
  ] {
    before = tab.value(field)
    enter(tab, field, text)
    expect tab.value(field) == before
  }
}

test "after a touch on the wall's slider is interrupted, the slope that's shown is the saved one" {
  tab = open_on_phone()
  tab.focus("Steepest wall")
  tab.finger_down("Steepest wall", 250, 8)
  tab.finger_move("Steepest wall", 280, 8)
  expect tab.value("Steepest wall") != "10"
  tab.cancel_touch()
  shown = tab.value("Steepest wall")
  tab.reload()
  expect tab.value("Steepest wall") == shown
}
