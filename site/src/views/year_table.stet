// A row for each year of the pit that's on show.
import fields
import extra/data_table
import ../figures
import ../market
import ../on_show
import ../picture
import ../rules/terms { Cents }

// `ore` and `waste` are in blocks.
data Row { year: Int, ore: Int, waste: Int, cash: Cents, so_far: Cents, discounted: Cents }

pub Row is fields.Fields

// "So far" only makes sense in the years' own order.
live columns = [
  data_table.column("year", "Year", sortable: false),
  data_table.column("ore", "Ore", sortable: false),
  data_table.column("waste", "Waste", sortable: false),
  data_table.column("cash", "Cash", sortable: false),
  data_table.column("so_far", "So far", sortable: false),
  data_table.column("discounted", "Discounted", sortable: false),
]

live schedule = on_show.settled.schedule
live totals = @schedule.totals()

pub view YearTable() {
  live name = if on_show.settled.held is none { "the best pit" } else { "the held pit" }

  <h2>"Year by year"</h2>
  if @totals.years == 0 {
    <p>"Nothing is dug, so there are no years to plan."</p>
  } else {
    <p>
      "At {figures.dollars(market.price)} a tonne, {@name} takes {@totals.years.with_noun("year", "years")}, "
      "and has a present value of {figures.money(@totals.present_value)}. "
      "Choose a year to outline what has been dug by its end."
    </p>
    <Years/>
  }
}

view Years() {
  live rows = List.filled_by(@schedule.years.size, row_of)
  live table = data_table.table(@rows, row => "{row.year}", @columns)

  <data_table.Table table={@table} label="Years" cards={false} class="pin-first">
    view body() {
      <data_table.Rows table={@table}>
        view row(index, row) {
          <data_table.TableRow table={@table} index={index} row={row} cell={Cell}/>
        }
      </data_table.Rows>
      <Total/>
    }
  </data_table.Table>
  if @table.page_count > 1 { <data_table.Footer table={@table} label="Pages of years"/> }
}

view Cell(row: Row, field: Text) {
  match field {
    "year" => <YearButton number={row.year}/>
    "ore" => "{figures.megatonnes(row.ore)}"
    "waste" => "{figures.megatonnes(row.waste)}"
    "cash" => "{figures.money(row.cash)}"
    "so_far" => "{figures.money(row.so_far)}"
    else => "{figures.money(row.discounted)}"
  }
}

view YearButton(number: Int) {
  live is_chosen = picture.year == number

  <button
    class="small"
    aria-label="Outline year {number}"
    aria-pressed={@is_chosen}
    on.click={picture.choose_year(if @is_chosen { none } else { number })}
  >
    "{number}"
  </button>
}

// This is for all the years, whichever page of them is showing.
view Total() {
  <tr class="total">
    <th scope="row">"All years"</th>
    <td>{figures.megatonnes(@totals.ore_blocks)}</td>
    <td>{figures.megatonnes(@totals.waste_blocks)}</td>
    <td>{figures.money(@totals.cash)}</td>
    <td></td>
    <td>{figures.money(@totals.present_value)}</td>
  </tr>
}

fn row_of(position: Int) -> Row {
  year = @schedule.years[position]
  Row {
    year: position + 1,
    ore: year.ore_blocks,
    waste: year.waste_blocks(),
    cash: year.cash,
    so_far: year.so_far,
    discounted: year.discounted,
  }
}
