// The price of copper, and charts of what it does to the pit.
import icons { Icon }
import ../bands { band_prices }
import ../curves { chart_height, size_curve, value_curve }
import ../drag
import ../entries
import ../figures
import ../market
import ../on_show
import ../project
import ../rules/terms { Price, block_tonnes, max_price }
import ../tags
import ./field { Field }
import ./pocket_tags { Letter }
import ./slider { Slider }

const slider_step = 50

pub view Prices() {
  <header>
    <Field
      label="Copper price"
      entry={entries.price}
      text={market.price.with_commas()}
      on.set={market.set_price(value)}
    >
      <h2>"Copper price"</h2>
    </Field>
    <button on.click={market.toggle_sweep()}>
      if market.is_sweeping {
        <Icon name={icons.pause}/>"Stop here"
      } else {
        <Icon name={icons.play}/>"Watch it rise"
      }
    </button>
  </header>
  <div class="scale">
    <Slider
      control={:price_slider}
      class="slider"
      aria-label="Price slider"
      aria-valuetext={figures.dollars(market.price)}
      min="0"
      max={max_price}
      step={slider_step}
      position={market.price}
      on.slide={market.set_price(Price(value))}
    />
    <Charts/>
    <div class="ticks" aria-hidden="true">
      for price in 0..=max_price by 5000 {
        <span style.left="{across(price)}%">{figures.dollars(price)}</span>
      }
    </div>
  </div>
}

view Charts() {
  live worth = value_curve(project.nest)
  live size = size_curve(project.nest)

  <div
    class="charts"
    on.pointerdown={
      if not drag.is_on(:charts) { drag.begin(:charts, event.id) }
      if event.button == 0 { market.set_price(price_under(event)) } else { drag.keep(:charts) }
    }
    on.pointermove={if drag.is_on(:charts) { market.set_price(price_under(event)) }}
    on.pointerup={drag.keep(:charts)}
    on.pointercancel={drag.take_back(:charts)}
  >
    <Chart title="Value of the pit" top="${@worth.top / 1_000_000}M">
      <path class="worth" d={@worth.path}/>
    </Chart>
    <Chart title="Rock dug" top="{@size.top * block_tonnes / 1_000_000} Mt">
      <BandColors/>
      <path class="size" d={@size.path} fill="url(#bands)"/>
    </Chart>
    <div class="now" style.left="{across(market.price)}%"></div>
    <div class="joins" aria-hidden="true">
      for (price, pocket) in tags.along_prices(on_show.now.pockets) key pocket.name {
        <span style.left="{across(price)}%">
          <Letter pocket={pocket} is_joined={pocket.joins_by(market.price)}/>
        </span>
      }
    </div>
  </div>
}

view Chart(title: Str, top: Str, children: view()) {
  <figure>
    <figcaption>{title}</figcaption>
    <span class="top">{top}</span>
    <svg
      viewBox="0 0 {max_price} {chart_height}"
      preserveAspectRatio="none"
      role="img"
      aria-label="{title}, by price"
    >
      children()
    </svg>
  </figure>
}

// Each price has the color of the nested pit that it belongs to.
view BandColors() {
  <linearGradient id="bands" gradientUnits="userSpaceOnUse" x1="0" y1="0" x2={max_price} y2="0">
    for price in band_prices {
      <stop data-band={price} offset="{across(price - band_prices[0])}%"/>
      <stop data-band={price} offset="{across(price)}%"/>
    }
  </linearGradient>
}

// How far along the scale a price is, as a percentage.
fn across(price: Int) -> F64 { F64(price) * 100.0 / F64(max_price) }

fn price_under(event: PointerEvent) -> Price {
  steps = max_price / slider_step
  Price((event.x / event.width * F64(steps)).round().to_int_clamped(0, steps) * slider_step)
}
