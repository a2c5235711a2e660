// A drag shows its change as it goes, and is then either kept or taken back. A stroke and a drag of
// the wall make a draft of the mine, and the other two set the price.
import ./cursor
import ./market
import ./project
import ./rules/ground { Block }
import ./rules/terms { Price }

pub type Control = slice | wall | price_slider | charts

// The controls that are being dragged, each with the pointer that pressed it. A mouse and a finger
// may each have one.
var pointers = Map<Control, Int>()

// Where the cursor was as the latest stroke began.
var cursor_before: Block? = none

// The price that was chosen before the latest press, if that began a drag of the price.
var price_before: Price? = none

pub fn pointer_on(control: Control) -> Int? { @pointers.get(control) }

pub fn is_on(control: Control) -> Bool { @pointers.has(control) }

// This comes before `begin`, wherever the press is. No earlier price can be brought back after it.
pub fn note_press() { @price_before = none }

pub fn begin(control: Control, pointer: Int) {
  @pointers[control] = pointer
  match control {
    :slice => @cursor_before = cursor.block
    :wall => {}
    :price_slider | :charts => @price_before = market.chosen_price
  }
}

pub fn keep(control: Control) {
  if end(control) and control is :slice | :wall { project.commit() }
}

pub fn take_back(control: Control) {
  if not end(control) { return }
  match control {
    :slice | :wall => project.discard()
    :price_slider | :charts => if @price_before.take() is some(price) { market.set_price(price) }
  }
}

// For a pinch, which leaves even the block that's being inspected as it was. The charts' price
// comes back with the slider's, and they stay pressed until their pointer lifts.
pub fn take_all_back() {
  if is_on(:slice) { cursor.move_to(@cursor_before) }
  for control in [Control.slice, :wall, :price_slider] { take_back(control) }
}

// Returns whether there may be a change to keep or take back. A stroke that has ended does nothing
// more, but the browser goes on moving a slider, and so do its keys.
fn end(control: Control) -> Bool {
  @pointers.swap_remove(control) is not none or control != :slice
}
