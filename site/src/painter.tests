import test_tabs { BrowserTab, css, open_blank_tab, open_tab }
import ./helpers { click_block, drawn_blocks, open_on_phone, pit_value, places_of, point_at_block }

with test_tabs

// The protected blocks in the bottom row, apart from the ends. Copper Ridge starts with none.
fn marks(tab: BrowserTab) -> List<Int> {
  places_of(tab, "protected")
    .filter(((column, row)) => row == 29 and 0 < column < 63)
    .map(it => it.0)
}

fn pick_marker(tab: BrowserTab) {
  tab.click("Protected")
  tab.click("Small brush")
}

fn begin_stroke(tab: BrowserTab, from: Int, to: Int) {
  point_at_block(tab, from, 29)
  tab.pointer_down()
  point_at_block(tab, to, 29)
}

test "a stroke is one step to undo and redo, and moving afterward paints nothing" {
  tab = open_tab("/")
  pick_marker(tab)
  expect tab.is_disabled("Undo")
  begin_stroke(tab, 3, 5)
  point_at_block(tab, 6, 29)
  tab.pointer_up()
  point_at_block(tab, 9, 29)
  expect marks(tab) == [3, 4, 5, 6]

  tab.click("Undo")
  expect marks(tab) == [] and tab.is_disabled("Undo")
  tab.click("Redo")
  expect marks(tab) == [3, 4, 5, 6] and tab.is_disabled("Redo")
}

test "the pit moves off ground as soon as it's protected" {
  tab = open_tab("/")
  before = pit_value(tab)
  expect drawn_blocks(tab, ".dug").has(Block { column: 42, row: 14 })
  pick_marker(tab)
  point_at_block(tab, 42, 6)
  tab.pointer_down()
  expect not drawn_blocks(tab, ".dug").any(block => block.column == 42 and block.row >= 6)
  expect pit_value(tab) != before
}

test "Escape takes back a stroke, and the rest of the drag does nothing" {
  tab = open_tab("/")
  pick_marker(tab)
  begin_stroke(tab, 3, 5)
  expect marks(tab) == [3, 4, 5]
  tab.press("escape")
  point_at_block(tab, 8, 29)
  tab.pointer_up()
  expect marks(tab) == [] and tab.is_disabled("Undo")
}

test "a stroke that changes nothing leaves nothing to undo" {
  tab = open_tab("/")
  click_block(tab, 5, 1)
  tab.click("Inspect")
  click_block(tab, 5, 20)
  expect tab.is_disabled("Undo")
}

test "a stroke that's let go outside the slice is kept" {
  tab = open_tab("/")
  pick_marker(tab)
  begin_stroke(tab, 2, -2)
  tab.pointer_up()
  expect marks(tab) == [1, 2] and tab.is_enabled("Undo")
}

test "a pinch paints nothing and leaves nothing to undo, and one finger still paints afterward" {
  (tab, slice) = (open_on_phone(), css(".picture > svg"))
  tab.tap(each("High grade", "Surface"))
  tab.finger_down(slice, 285, 105)
  tab.finger_down(slice, 385, 105, finger: 2)
  tab.finger_move(slice, 185, 105)
  tab.finger_move(slice, 485, 105, finger: 2)
  for finger in each([1, 2], [2, 1]) { tab.finger_up(finger: finger) }
  expect pit_value(tab) == "$17,611,000" and tab.is_disabled("Undo")
  expect tab.stored(:unsent, "ore-pit.mine") is none

  tab.tap("Bonanza")
  tab.tap("Small brush")
  tab.finger_down(slice, 335, 55)
  tab.finger_up()
  expect pit_value(tab) == "$19,091,000"
}

test "a finger neither paints nor ends a stroke that the mouse is making" {
  (tab, slice) = (open_tab("/"), css(".picture > svg"))
  pick_marker(tab)
  begin_stroke(tab, 3, 4)
  tab.finger_down(slice, 405, 295)
  tab.finger_move(slice, 425, 295)
  tab.finger_up()
  point_at_block(tab, 5, 29)
  tab.pointer_up()
  expect marks(tab) == [3, 4, 5]
}

test "the keyboard can paint" {
  tab = open_tab("/")
  pick_marker(tab)
  tab.focus(css(".picture > svg"))
  for _ in 0..20 { tab.press("down") }
  for key in ["space", "left", "left", "enter"] { tab.press(key) }
  expect marks(tab) == [30, 32]

  for key in ["right", "right", "right", "up", "space"] { tab.press(key) }
  expect places_of(tab, "protected").has((33, 28))
}

test "a stroke ends when the focus goes elsewhere" {
  tab = open_tab("/")
  pick_marker(tab)
  begin_stroke(tab, 3, 5)
  tab.press("tab")
  point_at_block(tab, 8, 29)
  expect marks(tab) == [3, 4, 5] and tab.is_enabled("Undo")
}

test "a touch that's interrupted is taken back, and the next one paints" {
  tab = open_blank_tab()
  tab.add_touch_screen()
  tab.visit("/")
  pick_marker(tab)
  slice = css(".picture > svg")
  tab.finger_down(slice, 35, 295)
  tab.finger_move(slice, 55, 295)
  tab.cancel_touch()
  expect marks(tab) == [] and tab.is_disabled("Undo")

  tab.finger_down(slice, 95, 295)
  tab.finger_up()
  expect marks(tab) == [9]
}

test "the brush shows what it would paint, and the wedge is put away during a stroke" {
  tab = open_tab("/")
  tab.click("Protected")
  point_at_block(tab, 10, 29)
  under_brush = drawn_blocks(tab, "path.brush").map(block => (block.column, block.row))
  expect under_brush == [(9, 28), (9, 29), (10, 28), (10, 29), (11, 28), (11, 29)]
  expect not drawn_blocks(tab, ".wedge").is_empty()
  tab.pointer_down()
  expect under_brush.all(place => places_of(tab, "protected").has(place))
  expect drawn_blocks(tab, ".wedge").is_empty()
}

test "the arrow keys stop at the corners of the slice" {
  tab = open_tab("/")
  pick_marker(tab)
  tab.focus(css(".picture > svg"))
  for key in List.filled(40, "left") + List.filled(20, "up") { tab.press(key) }
  expect drawn_blocks(tab, "path.brush") == [Block { column: 0, row: 0 }]
  for key in List.filled(70, "right") + List.filled(35, "down") { tab.press(key) }
  expect drawn_blocks(tab, "path.brush") == [Block { column: 63, row: 29 }]
}

test "undoing in the middle of a stroke takes back that stroke, and not the one before" {
  tab = open_tab("/")
  pick_marker(tab)
  click_block(tab, 20, 29)
  begin_stroke(tab, 3, 5)
  tab.press("ctrl+z")
  tab.pointer_up()
  expect marks(tab) == [20]
  tab.click("Redo")
  expect marks(tab) == [3, 4, 5, 20]
}

test "a surface that's dragged too deep and brought back keeps the ore and the protected land" {
  tab = open_tab("/")
  (protected, bonanza) = (places_of(tab, "protected"), places_of(tab, "bonanza"))
  tab.click("Surface")
  point_at_block(tab, 56, 3)
  tab.pointer_down()
  point_at_block(tab, 56, 20)
  expect not places_of(tab, "bonanza").has((56, 16))
  point_at_block(tab, 56, 3)
  tab.pointer_up()
  expect places_of(tab, "protected") == protected and places_of(tab, "bonanza") == bonanza
  expect tab.is_disabled("Undo")
}

test "a stroke that's undone while the button is down can still be redone if the hand moves" {
  tab = open_tab("/")
  pick_marker(tab)
  begin_stroke(tab, 3, 5)
  tab.press("ctrl+z")
  point_at_block(tab, 6, 29)
  tab.pointer_up()
  expect marks(tab) == []
  tab.click("Redo")
  expect marks(tab) == [3, 4, 5]
}

test "whichever key is pressed in a stroke, one Undo takes back all that's left of it" {
  set_time_limit(2m)

  tab = open_tab("/")
  pick_marker(tab)
  for key in ["escape", "tab", "ctrl+z", "ctrl+shift+z", "space", "enter", "left", "b", "n"] {
    begin_stroke(tab, 3, 5)
    tab.press(key)
    point_at_block(tab, 9, 29)
    tab.pointer_up()
    if key is "escape" | "ctrl+z" {
      expect (key, marks(tab)) == (key, [])
    } else {
      tab.press("ctrl+z")
    }

    expect (key, marks(tab)) == (key, []) and tab.is_disabled("Undo")
  }
}
