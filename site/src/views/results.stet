// What the pit earns and costs at the present price.
import ../figures
import ../market
import ../on_show
import ../project
import ../rules/ledger { Ledger }

pub view Results() {
  live ledger = on_show.now.ledger

  <section class="results" aria-label="The pit" tabindex="-1">
    if on_show.now.held is some(held) {
      <HeldHeading number={held.number}/>
    } else {
      <h2>"The best pit at {figures.dollars(market.price)} a tonne"</h2>
    }
    <p class="value">{figures.money(@ledger.value())}</p>
    if on_show.now.held is some(held) {
      <p class="beside">
        if @ledger.blocks() == 0 {
          "The held pit is empty, since nothing is worth digging at {figures.dollars(held.best_at)}. "
        }
        {describe_best()}
      </p>
    } else if @ledger.blocks() == 0 {
      <p class="nothing">
        "No pit would make money at this price, so the best plan is to dig nothing."
      </p>
    }
    if @ledger.blocks() > 0 {
      <dl class="money">
        <div><dt>"Copper sold"</dt><dd>{figures.money(@ledger.sales)}</dd></div>
        <div><dt>"Digging"</dt><dd>{figures.money(-@ledger.digging)}</dd></div>
        <div><dt>"Milling"</dt><dd>{figures.money(-@ledger.milling)}</dd></div>
      </dl>
      <dl class="rock">
        <div><dt>"Ore milled"</dt><dd>{figures.megatonnes(@ledger.ore_blocks)}</dd></div>
        <div><dt>"Waste"</dt><dd>{figures.megatonnes(@ledger.waste_blocks)}</dd></div>
        <div><dt>"Strip ratio"</dt><dd>{strip_ratio(@ledger)}</dd></div>
      </dl>
    }
  </section>
}

view HeldHeading(number: Int) {
  live name = if number > 0 { "Pit {number}" } else { "An empty pit" }

  <header>
    <h2><strong>"{@name} is held"</strong>", at {figures.dollars(market.price)} a tonne"</h2>
    <button class="small" on.click={project.hold.let_go()}>"Let go"</button>
  </header>
}

fn describe_best() -> Text {
  best = on_show.now.best_ledger
  if best.blocks() == 0 { return "At this price, digging nothing wins." }
  "At this price, the best pit is worth {figures.money(best.value())}."
}

// A held pit may have nothing that's worth milling.
fn strip_ratio(ledger: Ledger) -> Text {
  if ledger.ore_blocks == 0 { return "No ore" }
  "{(F64(ledger.waste_blocks) / F64(ledger.ore_blocks)).to_fixed(1)} : 1"
}
