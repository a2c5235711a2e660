import test_tabs { css, open_tab }
import ./helpers { pit_value, places_of, point_at_block, thumb_at, totals }

with test_tabs

test "Escape only takes back a stroke, and leaves a drag of the wall alone" {
  tab = open_tab("/")
  tab.point_at("Steepest wall", thumb_at(tab, "Steepest wall", 22), 8)
  tab.pointer_down()
  tab.press("escape")
  expect pit_value(tab) == "$22,016,000"
  tab.pointer_up()
  expect totals(tab)[..2] == ["$22,016,000", "$22,016,000"] and tab.is_enabled("Undo")
}

test "a finger's drag of the price is taken back by itself, while the mouse goes on painting" {
  (tab, charts) = (open_tab("/"), css(".charts"))
  tab.resize(1366, 1400)
  tab.click("Protected")
  tab.click("Small brush")
  point_at_block(tab, 3, 29)
  tab.pointer_down()
  tab.finger_down(charts, 30, 30)
  expect tab.value("Copper price") != "9,000"
  tab.cancel_touch()
  point_at_block(tab, 5, 29)
  tab.pointer_up()
  expect tab.value("Copper price") == "9,000"
  expect [3, 4, 5].all(column => places_of(tab, "protected").has((column, 29)))
}
