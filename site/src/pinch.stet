// A touch that a second finger joins is a pinch, wherever the fingers are. It's left to the
// browser, and what the first finger began is taken back.
import browser
import ./drag

// This lasts until every finger has lifted.
pub var is_on = false

// These hear each event before any control does.
pub fn watch(page: HTMLElement) {
  page.on_pointerdown(press => {
    if press.pointer_type == "touch" and not press.is_primary { begin() } else { start_afresh() }
    keep_from_controls(press)
  }, capture: true)

  page.on_pointermove(keep_from_controls, capture: true)

  // Once a first finger has begun to scroll, the browser reports touches but no pointers.
  page.on_touchstart(touch => if touch.touches.size > 1 { begin() }, capture: true, passive: true)
  page.on_touchend(lift, capture: true, passive: true)
  page.on_touchcancel(lift, capture: true, passive: true)

  // Chromium can go on counting a finger that lifted during a scroll.
  page.on_keydown(_ => @is_on = false, capture: true)
}

fn begin() {
  @is_on = true
  drag.take_all_back()
}

fn start_afresh() {
  @is_on = false
  drag.note_press()
}

fn lift(touch: TouchEvent) {
  if touch.touches.is_empty() { @is_on = false }
}

fn keep_from_controls(event: browser.PointerEvent) {
  if @is_on { event.stop_propagation() }
}
