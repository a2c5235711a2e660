// The nested pits, as they're drawn on the slice, and their key.
import ../bands { band_prices, nested_pits }
import ../figures
import ../market
import ../project
import ../shapes

live bands = nested_pits(project.nest)

pub view Fills() {
  for band in @bands {
    <path class="fill" data-band={band.price} d={shapes.pit_area(project.mine.ground, band.pit)}/>
  }
}

pub view Outlines() {
  for band in @bands {
    <path
      class="line"
      data-band={band.price}
      d={shapes.pit_outline(project.mine.ground, band.pit)}
    />
  }
}

pub view Key() {
  <div class="ramp" role="group" aria-label="The price of each nested pit">
    for price in band_prices {
      <button
        class="plain"
        data-band={price}
        aria-label="Set the price to {figures.dollars(price)}"
        on.click={market.set_price(price)}
      >
        "${price / 1000}k"
      </button>
    }
  </div>
}
