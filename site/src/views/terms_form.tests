import codec
import test_tabs { BrowserTab, css, open_tab }
import ../helpers {
  copied_address, drawn_blocks, enter, keep_digging, open_on_phone, pit_value, places_of, ridge,
  thumb_at, totals,
}
import ../rules/models

with test_tabs

fn expect_pit_for(tab: BrowserTab, terms: Terms) {
  mine = ridge(terms: terms)
  blocks = models.best_by_cutting(mine, 9000)
  expect drawn_blocks(tab, ".dug") == blocks
  cents = blocks.sum(block => models.value_in_cents(mine, block, 9000))
  expect pit_value(tab) == "${(cents / 100).with_commas()}"
}

test "every field reaches the pit, and Reset puts them all back" {
  set_time_limit(2m)

  tab = open_tab("/")
  tab.type("Steepest wall", "13")
  enter(tab, "Digging", "2.75")
  enter(tab, "Extra per 10 m of depth", "0.2")
  enter(tab, "Milling", "11")
  enter(tab, "Copper in Low grade", "0.3")
  enter(tab, "Copper in Medium grade", "0.65")
  enter(tab, "Copper in High grade", "1.1")
  enter(tab, "Copper in Bonanza", "2.4")
  enter(tab, "Recovered by the mill", "83")
  expect_pit_for(tab, Terms {
    rise: 13,
    mining: 2.75,
    hauling: 0.20,
    processing: 11,
    recovery: 83,
    low: 0.30,
    medium: 0.65,
    high: 1.10,
    bonanza: 2.40,
  })

  expect tab.texts(css(".walls output")) == ["52°"]
  expect tab.texts(css("button[aria-label=Bonanza]")) == ["2.40% ore"]

  tab.click("Reset walls, costs and grades")
  expect_pit_for(tab, Terms {})
  expect tab.value("Digging") == "3.50"
}

test "an entry that makes no sense changes nothing" {
  tab = open_tab("/")
  before = pit_value(tab)
  for (field, text) in [
    ("Digging", "-1"), ("Digging", ""), ("Milling", "lots"), ("Milling", "500.01"),
    ("Copper in Bonanza", "21"), ("Recovered by the mill", "101"),
  ] {
    enter(tab, field, text)
    expect pit_value(tab) == before and tab.is_disabled("Undo")
  }

  expect tab.value("Digging") == "3.50"
  expect tab.is_visible("Recovered by the mill takes a whole number from 0 to 100.")
}

test "a change of cost or of slope can be undone" {
  tab = open_tab("/")
  before = pit_value(tab)
  enter(tab, "Milling", "30")
  tab.type("Steepest wall", "20")
  tab.click("Undo")
  expect tab.value("Steepest wall") == "10" and tab.value("Milling") == "30.00"
  tab.click("Undo")
  expect tab.value("Milling") == "14.00" and pit_value(tab) == before
}

test "a sign that's out of place isn't dropped to make some other number" {
  tab = open_tab("/")
  for (field, text) in [
    ("Extra per 10 m of depth", "5%"), ("Digging", "3$50"), ("Copper in Bonanza", "1%5"),
    ("Copper in Bonanza", "$12"), ("Copper price", "90%"),
  ] {
    before = tab.value(field)
    enter(tab, field, text)
    expect tab.value(field) == before
  }
}

test "after a touch on the wall's slider is interrupted, the slope that's shown is the saved one" {
  tab = open_on_phone()
  tab.focus("Steepest wall")
  tab.finger_down("Steepest wall", 250, 8)
  tab.finger_move("Steepest wall", 280, 8)
  expect tab.value("Steepest wall") != "10"
  tab.cancel_touch()
  shown = tab.value("Steepest wall")
  tab.reload()
  expect tab.value("Steepest wall") == shown
}

fn schedule_terms(tab: BrowserTab) -> List<Text> {
  ["Rock dug a year", "Ore milled a year", "Discount rate"].map(field => tab.value(field))
}

test "the schedule's terms are undone, saved and reset, and change no pit" {
  tab = open_tab("/")
  before = drawn_blocks(tab, ".dug")
  expect schedule_terms(tab) == ["0.50", "0.15", "10"]
  enter(tab, "Rock dug a year", "20")
  enter(tab, "Ore milled a year", "0.1")
  enter(tab, "Discount rate", "30")
  expect drawn_blocks(tab, ".dug") == before and pit_value(tab) == "$17,611,000"
  tab.click("Undo")
  expect schedule_terms(tab) == ["20.00", "0.10", "10"]
  tab.click("Redo")
  tab.reload()
  expect schedule_terms(tab) == ["20.00", "0.10", "30"]
  tab.click("Reset walls, costs and grades")
  expect schedule_terms(tab) == ["0.50", "0.15", "10"]
}

test "a limit or a rate that's out of range is refused, with what the field takes" {
  tab = open_tab("/")
  for field in ["Rock dug a year", "Ore milled a year"] {
    for text in ["0.09", "20.01", "0.125"] { enter(tab, field, text) }
    expect tab.is_visible("{field} takes a number from 0.10 to 20.00, with up to two decimals.")
  }

  for text in ["31", "7.5"] { enter(tab, "Discount rate", text) }
  expect tab.is_visible("Discount rate takes a whole number from 0 to 30.")
  expect schedule_terms(tab) == ["0.50", "0.15", "10"] and tab.is_disabled("Undo")
}

test "a save from before the schedule opens with its own terms, and the schedule's first" {
  rows = List.filled(5, `"64_"`) + List.filled(24, `"x62.x"`) + [`"x30.b31.x"`]
  terms = `"mining":2.75,"hauling":0.20,"processing":11.00,"recovery":83,"rise":13`
  grades = `"low":0.30,"medium":0.65,"high":1.10,"bonanza":2.40`
  tab = open_tab("/")
  tab.store(:unsent, "ore-pit.mine", "\{\"rows\":[{rows.join(",")}],\"terms\":\{{terms},{grades}}}")
  tab.store(:local, "ore-pit.price", "12345")
  tab.reload()
  expect places_of(tab, "bonanza") == [(31, 29)] and tab.value("Copper price") == "12,345"
  expect tab.value("Digging") == "2.75" and tab.value("Copper in Bonanza") == "2.40"
  expect schedule_terms(tab) == ["0.50", "0.15", "10"]
}

fn expect_switch(tab: BrowserTab, is_on: Bool) {
  expect tab.is_checked(keep_digging) == is_on
  expect tab.has_text(css(".years"), if is_on { "takes 9 years" } else { "takes 10 years" })
}

test "the switch works by keyboard, is undone, saved, linked and reset, and changes no pit" {
  tab = open_tab("/")
  before = drawn_blocks(tab, ".dug")
  expect_switch(tab, false)
  tab.press_in("Discount rate", "tab")
  tab.press("space")
  expect_switch(tab, true)
  expect drawn_blocks(tab, ".dug") == before and tab.is_focused(keep_digging)

  by_keys = each(true, false)
  if by_keys { tab.press("ctrl+z") } else { tab.click("Undo") }
  expect_switch(tab, false)
  if by_keys { tab.press("ctrl+shift+z") } else { tab.click("Redo") }
  expect_switch(tab, true)
  tab.reload()
  expect_switch(tab, true)
  expect_switch(open_tab(copied_address(tab), browser: "friend"), true)
  tab.click("Reset walls, costs and grades")
  expect_switch(tab, false)
}

test "a save or a link from before the switch opens as it was, with the switch off" {
  rows = List.filled(5, `"64_"`) + [`"x30.b31.x"`] + List.filled(24, `"x62.x"`)
  terms = [
    `"mining":2.75,"hauling":0.20,"processing":11.00,"recovery":83,"rise":13`,
    `"low":0.30,"medium":0.65,"high":1.10,"bonanza":2.40`,
    `"rock_a_year":0.33,"ore_a_year":0.12,"discount":7`,
  ]

  document = "\{\"rows\":[{rows.join(",")}],\"terms\":\{{terms.join(",")}}}"
  tab = open_tab("/")
  tab.click(keep_digging)
  if each("save", "link") == "save" {
    tab.store(:unsent, "ore-pit.mine", document)
    tab.store(:local, "ore-pit.price", "12345")
    tab.store(:local, "ore-pit.hold", "5000")
    tab.reload()
  } else {
    tab.visit("/#{codec.base64_url("\{\"document\":{document},\"price\":12345,\"held\":5000}")}")
    tab.click("Open")
  }

  expect places_of(tab, "bonanza") == [(31, 5)] and tab.value("Digging") == "2.75"
  expect schedule_terms(tab) == ["0.33", "0.12", "7"] and not tab.is_checked(keep_digging)
  expect tab.texts(css(".results h2")) == ["Pit 1 is held, at $12,345 a tonne"]
}

// Types a cost without Enter, presses on the wall's slider at 66°, and lets go at `rise`.
fn type_and_drag(rise: Int) -> BrowserTab {
  tab = open_tab("/")
  tab.type("Digging", "5")
  tab.point_at("Steepest wall", thumb_at(tab, "Steepest wall", 22), 8)
  tab.pointer_down()
  tab.point_at("Steepest wall", thumb_at(tab, "Steepest wall", rise), 8)
  tab.pointer_up()
  tab
}

fn wall_and_digging(tab: BrowserTab) -> List<Text> {
  tab.texts(css(".walls output")) + [tab.value("Steepest wall"), tab.value("Digging")]
}

test "after a typed cost, a drag of the wall that ends where it began leaves the page at 45°" {
  tab = type_and_drag(10)
  expect totals(tab) == ["$12,377,000", "$12,377,000", "$7,628,390.36"]
  tab.reload()
  expect totals(tab) == ["$12,377,000", "$12,377,000", "$7,628,390.36"]
  expect wall_and_digging(tab) == ["45°", "10", "5.00"]
}

test "a typed cost is one step to undo, and the drag of the wall that follows is another" {
  (rise, value, present_value) =
    each((18, "$16,415,500", "$10,986,533.53"), (22, "$17,710,000", "$12,125,791.36"))
  tab = type_and_drag(rise)
  expect totals(tab) == [value, value, present_value]
  tab.click("Undo")
  expect wall_and_digging(tab) == ["45°", "10", "5.00"] and pit_value(tab) == "$12,377,000"
  tab.click("Undo")
  expect wall_and_digging(tab) == ["45°", "10", "3.50"] and pit_value(tab) == "$17,611,000"
  expect tab.is_disabled("Undo")
}
