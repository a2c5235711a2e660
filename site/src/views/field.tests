import test_tabs { BrowserTab, css, open_tab }
import ../helpers { enter, open_on_phone, pit_value, thumb_at, totals }

with test_tabs

type Next = wall | wall_and_back | price_slider | charts | stroke | undo | scroll

// Presses on a control at the first of `xs`, moves through the others, and lets go.
fn drag(tab: BrowserTab, is_finger: Bool, control: Str, xs: [F64], y: F64) {
  if is_finger {
    tab.finger_down(control, xs[0], y)
    for x in xs[1..] { tab.finger_move(control, x, y) }
    tab.finger_up()
  } else {
    tab.point_at(control, xs[0], y)
    tab.pointer_down()
    for x in xs[1..] { tab.point_at(control, x, y) }
    tab.pointer_up()
  }
}

fn slide(tab: BrowserTab, is_finger: Bool, slider: Str, values: [Int]) {
  drag(tab, is_finger, slider, values.map(value => thumb_at(tab, slider, value)), 8)
}

fn shown(tab: BrowserTab) -> List<Text> {
  totals(tab)
    + ["Digging", "Copper price", "Price slider", "Steepest wall"].map(field => tab.value(field))
}

// What the page shows after the gesture, after the focus moves on, and after each Undo.
fn outcome(tab: BrowserTab, is_finger: Bool, next: Next) -> List<List<Text>> {
  match next {
    :wall => slide(tab, is_finger, "Steepest wall", [22, 16])
    :wall_and_back => slide(tab, is_finger, "Steepest wall", [22, 10])
    :price_slider => slide(tab, is_finger, "Price slider", [12_000, 15_000])
    :charts => drag(tab, is_finger, css(".charts"), [100.0, 200.0], 30)
    :stroke => drag(tab, is_finger, css(".picture > svg"), [305.0, 355.0], 75)
    :undo => drag(tab, is_finger, "Undo", [15.0], 15)
    :scroll => {
      tab.finger_down(css(".charts"), 100, 90)
      tab.finger_move(css(".charts"), 100, 0)
      tab.finger_up()
    }
  }

  var seen: List<List<Text>> = [shown(tab)]
  tab.click("By year")
  seen.push(shown(tab))
  while tab.is_enabled("Undo") {
    tab.click("Undo")
    seen.push(shown(tab))
  }

  seen
}

test "a typed number counts before whatever comes next, as if Enter had been pressed" {
  set_time_limit(2m)

  (field, text) = each(("Digging", "5"), ("Copper price", "5000"))
  (is_finger, next) = (each(true, false), each(Next.all))
  outcomes = ["entered", "only typed"].map(browser => {
    tab = if is_finger { open_on_phone(browser: browser) } else { open_tab("/", browser: browser) }
    if next == :undo { enter(tab, "Milling", "12") }
    tab.type(field, text)
    if browser == "entered" { tab.press("enter") }
    outcome(tab, is_finger, next)
  })

  expect outcomes[1] == outcomes[0]
}

test "a press in the field that's being typed in doesn't enter half of a number" {
  tab = open_on_phone()
  tab.type("Copper price", "12")
  if each(true, false) { tab.tap("Copper price") } else { tab.click("Copper price") }
  expect tab.value("Copper price") == "12" and tab.value("Price slider") == "9000"
}

test "a typed number that's refused says so, and the click on the wall that follows is one step" {
  (field, text, before, most) =
    each(("Digging", "500.01", "3.50", 500), ("Copper in Bonanza", "0.125", "2.00", 20))
  tab = open_tab("/")
  tab.type(field, text)
  slide(tab, false, "Steepest wall", [22])
  expect tab.is_visible("{field} takes a number from 0 to {most}, with up to two decimals.")
  expect tab.value(field) == before and pit_value(tab) == "$22,016,000"
  tab.click("Undo")
  expect pit_value(tab) == "$17,611,000" and tab.is_disabled("Undo")
}
