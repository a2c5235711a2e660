import test_tabs { BrowserTab, css, open_tab, wait }
import ../helpers { drawn_blocks, enter, numbers_in, open_on_phone, pit_value, thumb_at }

with test_tabs

fn shown_price(tab: BrowserTab) -> Int {
  tab.value("Copper price").replace(",", "").to_int() else panic("the price isn't a number")
}

// What a chart gives for a price, going by the label at the top of its scale.
fn read_chart(tab: BrowserTab, chart: Int, price: Int) -> F64 {
  path = tab.attribute(css(if chart == 0 { ".worth" } else { ".size" }), "d") else ""
  points = numbers_in(path).chunks(2).list().filter(point => point.size == 2 and point[0] <= price)
  top = numbers_in(tab.texts(css("figure .top"))[chart])[0]
  F64(top * (1000 - points[points.size - 1][1])) / 1000.0
}

test "the field, the slider and the line on the charts agree" {
  tab = open_tab("/")
  enter(tab, "Copper price", "$12,500")
  expect tab.value("Price slider") == "12500" and tab.is_visible("The best pit at $12,500 a tonne")
  expect (tab.attribute(css(".now"), "style") else "").contains("62.5%")
  enter(tab, "Copper price", "25000")
  expect tab.is_visible("Copper price takes a whole number from 0 to 20,000.")
  expect shown_price(tab) == 12_500
}

test "the charts give the value and the tonnes of the pit that's drawn" {
  tab = open_tab("/")
  for price in [2000, 6000, 15_000] {
    enter(tab, "Copper price", "{price}")
    millions = F64(numbers_in(pit_value(tab).replace(",", ""))[0]) / 1e6
    expect (read_chart(tab, 0, price) - millions).abs() < 0.15
    expect (read_chart(tab, 1, price) - F64(drawn_blocks(tab, ".dug").size) / 100.0).abs() < 0.01
  }
}

test "dragging along the charts sets the price, and hovering doesn't" {
  tab = open_tab("/")
  chart = css("figure:has(.size) svg")
  tab.resize(1366, 900)
  width = tab.bounding_box(chart).width
  tab.point_at(css(".charts"), width / 4.0, 30)
  expect shown_price(tab) == 9000
  tab.pointer_down()
  expect shown_price(tab) == 5000
  tab.point_at(css(".charts"), width + 20.0, 30)
  tab.pointer_up()
  tab.point_at(css(".charts"), width / 2.0, 30)
  expect shown_price(tab) == 20_000
}

test "a sweep runs through the prices, and then brings back the one that was chosen" {
  tab = open_tab("/")
  tab.set_frame_rate(4)
  tab.click("Watch it rise")
  expect pit_value(tab) == "$0"
  wait(8s)
  expect 15_000 <= shown_price(tab) <= 16_000
  wait(4s)
  expect shown_price(tab) == 9000 and tab.is_visible("Watch it rise")
}

test "stopping a sweep keeps its price, and so does choosing one" {
  tab = open_tab("/")
  tab.set_frame_rate(4)
  tab.click("Watch it rise")
  wait(3s)
  reached = shown_price(tab)
  tab.click("Stop here")
  wait(12s)
  expect shown_price(tab) == reached and 5000 <= reached <= 6000

  tab.click("Watch it rise")
  wait(1s)
  tab.type("Price slider", "7000")
  wait(12s)
  expect shown_price(tab) == 7000
}

test "the chart gives a nested pit's color to the $2,000 that lead up to it" {
  tab = open_tab("/")
  expect tab.attribute(css("stop:not([data-band='6000']) + [data-band='6000']"), "offset") == "20%"
  expect tab.attribute(css("stop[data-band='6000'] + [data-band='6000']"), "offset") == "30%"
}

test "a finger on the charts sets the price, unless it's scrolling the page" {
  (tab, charts) = (open_on_phone(), css(".charts"))
  tab.finger_down(charts, 30, 60)
  tab.finger_move(charts, 30, -140)
  tab.finger_up()
  expect shown_price(tab) == 9000

  width = tab.bounding_box(charts).width
  tab.finger_down(charts, 30, 60)
  tab.finger_move(charts, width / 4.0, 60)
  tab.finger_up()
  expect shown_price(tab) == 5000
}

test "a scroll that starts on the charts stops a sweep, and brings back the chosen price" {
  (tab, charts) = (open_on_phone(), css(".charts"))
  tab.set_frame_rate(4)
  tab.tap("Watch it rise")
  wait(1s)
  expect tab.is_visible("Stop here") and shown_price(tab) < 9000
  tab.finger_down(charts, 30, 60)
  tab.finger_move(charts, 30, -140)
  tab.finger_up()
  expect tab.is_visible("Watch it rise")
  expect shown_price(tab) == 9000 and pit_value(tab) == "$17,611,000"
}

test "a price that was typed doesn't override a later drag of the slider by finger" {
  (tab, slider) = (open_on_phone(), "Price slider")
  tab.type("Copper price", "5000")
  tab.finger_down(slider, thumb_at(tab, slider, 9000), 8)
  tab.finger_move(slider, thumb_at(tab, slider, 15_000), 8)
  tab.finger_up()
  expect tab.value("Copper price") == "15,000" and pit_value(tab) == "$49,387,000"
  tab.tap("By year")
  expect tab.value("Copper price") == "15,000" and pit_value(tab) == "$49,387,000"
  tab.reload()
  expect tab.value("Copper price") == "15,000" and pit_value(tab) == "$49,387,000"
}
