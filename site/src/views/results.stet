// What the pit earns and costs at the present price.
import ../figures
import ../market
import ../project
import ../rules/ledger { Ledger }

pub view Results() {
  live ledger = project.ledger

  <section class="results" aria-label="The pit">
    <h2>"The best pit at {figures.dollars(market.price)} a tonne"</h2>
    <p class="value">{figures.money(@ledger.value())}</p>
    if @ledger.blocks() == 0 {
      <p class="nothing">
        "No pit would make money at this price, so the best plan is to dig nothing."
      </p>
    } else {
      <dl class="money">
        <div><dt>"Copper sold"</dt><dd>{figures.money(@ledger.sales)}</dd></div>
        <div><dt>"Digging"</dt><dd>{figures.money(-@ledger.digging)}</dd></div>
        <div><dt>"Milling"</dt><dd>{figures.money(-@ledger.milling)}</dd></div>
      </dl>
      <dl class="rock">
        <div><dt>"Ore milled"</dt><dd>{figures.megatonnes(@ledger.ore_blocks)}</dd></div>
        <div><dt>"Waste"</dt><dd>{figures.megatonnes(@ledger.waste_blocks)}</dd></div>
        <div><dt>"Strip ratio"</dt><dd>{strip_ratio(@ledger)}</dd></div>
      </dl>
    }
  </section>
}

// A pit is only dug if it makes money, so it has some ore.
fn strip_ratio(ledger: Ledger) -> Text {
  "{(F64(ledger.waste_blocks) / F64(ledger.ore_blocks)).to_fixed(1)} : 1"
}
