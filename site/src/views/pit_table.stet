// A row for each pit that's best at some price.
import fields
import icons { Icon }
import extra/data_table
import ../figures
import ../market
import ../on_show
import ../project
import ../rules/candidates { most_valuable }
import ../rules/terms { Cents, Price, max_price }

// `ore` and `waste` are in blocks.
data Row {
  number: Int,
  best_at: Price,
  ore: Int,
  waste: Int,
  value: Cents,
  years: Int,
  present_value: Cents,
}

pub Row is fields.Fields

live columns = [
  data_table.column("number", "Pit"),
  data_table.column("hold", "Hold", has_data: false),
  data_table.column("best_at", "Best from"),
  data_table.column("ore", "Ore"),
  data_table.column("waste", "Waste"),
  data_table.column("value", "Value"),
  data_table.column("years", "Years"),
  data_table.column("present_value", "Present value"),
]

live pits = on_show.settled.candidates
live marked = most_valuable(@pits)

pub view PitTable() {
  <h2>"Pit by pit"</h2>
  if @pits.is_empty() {
    <p>
      "No pit makes money at any price up to {figures.dollars(max_price)}, so there are none to compare."
    </p>
  } else {
    <Verdict/>
    <Pits/>
  }
}

// The marked row may be on another page of the table, so this names it too.
view Verdict() {
  <p>
    "At {figures.dollars(market.price)} a tonne, "
    if @marked is some(at) and @pits.get(at) is some(pit) {
      <strong>"pit {at + 1}"</strong>
      " has the highest present value, {figures.money(pit.totals.present_value)}."
    } else {
      "no pit has a present value above $0, so none is marked."
    }
    " Hold a pit to keep it on show while the price moves."
  </p>
}

view Pits() {
  live rows = List.filled_by(@pits.size, row_of)
  live table = data_table.table(@rows, row => "{row.number}", @columns, default_sort: "number")

  <data_table.Table table={@table} label="Pits" cards={false} class="pin-first" cell={Cell}/>
  if @table.page_count > 1 { <data_table.Footer table={@table} label="Pages of pits"/> }
}

view Cell(row: Row, field: Text) {
  match field {
    "number" => <Number number={row.number}/>
    "hold" => <HoldButton row={row}/>
    "best_at" => "{figures.dollars(row.best_at)}"
    "ore" => "{figures.megatonnes(row.ore)}"
    "waste" => "{figures.megatonnes(row.waste)}"
    "value" => "{figures.money(row.value)}"
    "years" => "{row.years}"
    else => "{figures.money(row.present_value)}"
  }
}

view Number(number: Int) {
  if @marked == number - 1 {
    <span
      class="mark"
      role="img"
      aria-label="Highest present value"
      data-tip="Highest present value"
    >
      <Icon name={icons.star}/>
    </span>
  }
  "{number}"
}

view HoldButton(row: Row) {
  live is_held = on_show.settled.held?.number == row.number

  <button
    class="small"
    class.primary={@is_held}
    aria-label={if @is_held { "Let go of pit {row.number}" } else { "Hold pit {row.number}" }}
    on.click={if @is_held { project.hold.let_go() } else { project.hold.choose(row.best_at) }}
  >
    if @is_held { "Let go" } else { "Hold" }
  </button>
}

fn row_of(position: Int) -> Row {
  pit = @pits[position]
  Row {
    number: position + 1,
    best_at: pit.best_at,
    ore: pit.totals.ore_blocks,
    waste: pit.totals.waste_blocks,
    value: pit.totals.cash,
    years: pit.totals.years,
    present_value: pit.totals.present_value,
  }
}
