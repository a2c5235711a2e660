// The price of copper, which the person chooses or watches as it rises.
import storage
import ./rules/terms { Price, max_price }

const sweep_seconds = 10.0

live slot = storage.slot("ore-pit.price", Price(9000))

// The price that a sweep has reached. When one runs to its end, the chosen price comes back.
var swept: Price = 0

pub live chosen_price = @slot.value
pub live is_sweeping = sweep.running
pub live price = if @is_sweeping { @swept } else { @chosen_price }

pub fn set_price(new_price: Price) {
  sweep.stop()
  @slot.set(new_price)
}

pub fn toggle_sweep() {
  if @is_sweeping { set_price(@swept) } else { sweep() }
}

action sweep() {
  skip if running

  @swept = 0
  var last_frame = await Window.next_frame(), seconds = 0.0
  while @swept < max_price {
    // A hidden tab gets no frames, so the gap between two is limited.
    now = await Window.next_frame()
    seconds += min(now - last_frame, 250.0) / 1000.0
    last_frame = now
    tens = (seconds / sweep_seconds * F64(max_price / 10)).to_int_clamped(0, max_price / 10)
    @swept = Price(tens * 10)
  }

  await sleep(1s)
}
