// The price of copper, which the person chooses or watches as it rises.
import storage
import ./rules/terms { Price, max_price }

const sweep_seconds = 10.0

live chosen = storage.slot("ore-pit.price", Price(9000))

// The price that a sweep has reached. When one runs to its end, the chosen price comes back.
var swept: Price = 0

// The price that was chosen when the latest press began a drag, if it did.
var before_drag: Price? = none

pub live is_sweeping = sweep.running
pub live price = if @is_sweeping { @swept } else { @chosen.value }

pub fn set_price(new_price: Price) {
  sweep.stop()
  @chosen.set(new_price)
}

pub fn begin_drag() { @before_drag = @chosen.value }

pub fn end_drag() { @before_drag = none }

// A second finger has come, or the browser has taken the pointer over, most often to scroll.
pub fn cancel_drag() {
  if @before_drag.take() is some(before) { set_price(before) }
}

pub fn toggle_sweep() {
  if @is_sweeping { set_price(@swept) } else { sweep() }
}

action sweep() {
  skip if running

  @swept = 0
  var last_frame = await Window.next_frame(), seconds = 0.0
  while @swept < max_price {
    // A hidden tab gets no frames, so the gap between two is limited.
    now = await Window.next_frame()
    seconds += min(now - last_frame, 250.0) / 1000.0
    last_frame = now
    tens = (seconds / sweep_seconds * F64(max_price / 10)).to_int_clamped(0, max_price / 10)
    @swept = Price(tens * 10)
  }

  await sleep(1s)
}
