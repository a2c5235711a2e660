import test_tabs { css, open_tab }
import ./helpers { places_of }

with test_tabs

test "the number keys pick the tools in the toolbar's order" {
  tab = open_tab("/")
  for number in 1..=8 {
    tab.press("{number}")
    expect tab.attribute(css("[aria-label=Tools] > :nth-child({number})"), "aria-pressed") == "true"
  }
}

test "the keys change the brush, undo and redo" {
  tab = open_tab("/")
  before = places_of(tab, "bonanza").size
  tab.focus(css(".picture > svg"))
  for key in ["5", "b", "down", "space"] { tab.press(key) }
  expect places_of(tab, "bonanza").size == before + 21
  tab.press("ctrl+z")
  expect places_of(tab, "bonanza").size == before
  tab.press("ctrl+shift+z")
  expect places_of(tab, "bonanza").size == before + 21
}

test "a digit that's typed in a field doesn't change the tool" {
  tab = open_tab("/")
  tab.press_in("Milling", "1")
  expect tab.attribute("High grade", "aria-pressed") == "true"
}

test "the keys show the nested pits, the years, a sweep and the help" {
  tab = open_tab("/")
  tab.press("n")
  expect tab.attribute("Nested pits", "aria-pressed") == "true"
  tab.press("y")
  expect tab.attribute("By year", "aria-pressed") == "true"
  tab.press("y")
  expect tab.attribute("This pit", "aria-pressed") == "true"
  tab.press("p")
  expect tab.is_visible("Stop here")
  tab.press("p")
  tab.press("?")
  expect tab.has_text(css("dialog"), "The pits nest.")
  expect tab.has_text(css("dialog"), "The shovels can keep digging when the mill is full.")
  tab.click("Close")
  expect tab.count(css("dialog")) == 0
}
