import test_tabs { BrowserTab, css }
import ./helpers { open_on_phone }

with test_tabs

// Each control that a finger can drag, and a place where there's none.
fn places() -> List<Text> {
  [css(".picture > svg"), css(".charts"), "Price slider", "Steepest wall", css(".results")]
}

// On the slice, this is in the rock.
fn height_in(place: Str) -> F64 {
  if place == css(".picture > svg") { 105.0 } else { 8.0 }
}

fn shown(tab: BrowserTab) -> List<Text> {
  tab.texts(css(".stage, .summary, .walls"))
    + ["Copper price", "Price slider", "Steepest wall"].map(field => tab.value(field))
    + [tab.stored(:unsent, "ore-pit.mine") else "", tab.stored(:local, "ore-pit.price") else ""]
}

test "a touch that a second finger joins changes nothing, wherever the two of them are" {
  set_time_limit(3m)

  (first, slide) = (each(places()), each(0.0, 60.0))
  tab = open_on_phone()
  tab.resize(390, 2000)

  // A drag that has ended is no part of the pinch.
  tab.tap(css(".charts"))
  before = shown(tab)
  for second in places() {
    tab.finger_down(first, 100, height_in(first))
    if slide > 0.0 { tab.finger_move(first, 100.0 + slide, height_in(first)) }
    tab.finger_down(second, 250, height_in(second), finger: 2)
    tab.finger_move(second, 280, height_in(second), finger: 2)
    tab.finger_up(finger: 2)
    tab.finger_move(first, 60, height_in(first))
    tab.finger_up()
    expect (second, shown(tab)) == (second, before) and tab.is_disabled("Undo")
  }

  // The keys work straight afterward.
  for slider in ["Price slider", "Steepest wall"] { tab.press_in(slider, "end") }
  expect tab.value("Copper price") == "20,000" and tab.texts(css(".walls output")) == ["70°"]
}

test "the price's slider stays where it was while two fingers are down" {
  tab = open_on_phone()
  tab.resize(390, 2000)
  tab.finger_down("Price slider", 100, 8)
  tab.finger_down(css(".results"), 250, 8, finger: 2)
  tab.finger_move("Price slider", 60, 8)
  expect tab.value("Price slider") == "9000"
}
