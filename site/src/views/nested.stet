// The nested pits, as they're drawn on the slice, and their key.
import ../bands { band_prices, nested_pits }
import ../figures
import ../market
import ../project
import ../shapes

live bands = nested_pits(project.nest)

// Whether each block is colored by the price that brings it in. Otherwise the present pit is shown
// dug out, and the others are only outlined.
pub var is_filled = false

pub fn toggle_fill() { @is_filled = not @is_filled }

pub view Fills() {
  for band in @bands {
    <path class="fill" data-band={band.price} d={shapes.pit_area(project.mine.ground, band.pit)}/>
  }
}

pub view Outlines() {
  for band in @bands {
    <path
      class="line"
      data-band={band.price}
      d={shapes.pit_outline(project.mine.ground, band.pit)}
    />
  }
}

pub view Key() {
  <div class="key">
    <div class="segmented" role="group" aria-label="What to show">
      <button class="small" aria-pressed={not @is_filled} on.click={@is_filled = false}>
        "This pit"
      </button>
      <button class="small" aria-pressed={@is_filled} on.click={@is_filled = true}>
        "Nested pits"
      </button>
    </div>
    <div class="ramp" role="group" aria-label="The price of each nested pit">
      for price in band_prices {
        <button
          class="plain"
          data-band={price}
          aria-label="Set the price to {figures.dollars(price)}"
          on.click={market.set_price(price)}
        >
          "${price / 1000}k"
        </button>
      }
    </div>
  </div>
}
