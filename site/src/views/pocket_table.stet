// A row for each pocket of ore.
import fields
import extra/data_table
import ../figures
import ../market
import ../on_show
import ../project
import ../rules/terms { Hundredths, Price, block_tonnes, max_price }
import ./pocket_tags { Letter }

// The table sorts by these, so they're numbers and not the text that's shown.
data Row {
  position: Int,
  depth: Int,
  tonnes: Int,
  grade: Hundredths,
  joins_at: Price?,
  half_in_at: Price?,
  percent_dug: Int,
}

pub Row is fields.Fields

live columns = [
  data_table.column("position", "Pocket"),
  data_table.column("joins_at", "Joins the pit at", cell_class: "wrap"),
  data_table.column("half_in_at", "Half dug at"),
  data_table.column("depth", "Top"),
  data_table.column("tonnes", "Ore"),
  data_table.column("grade", "Mean grade"),
  data_table.column("percent_dug", "Dug now"),
]

pub view PocketTable() {
  live rows = List.filled_by(on_show.now.pockets.size, row_of)
  live table = data_table.table(@rows, row => "{row.position}", @columns, default_sort: "joins_at")

  <h2>"When each pocket joins the pit"</h2>
  <p>"A pocket joins at the lowest price that digs any of it. Choose a price to see that pit."</p>
  <data_table.Table
    table={@table}
    label="Pockets"
    cards={false}
    empty="There's no ore yet. Pick a grade, and paint some into the slice."
  >
    view cell(row, field) { <Cell row={row} field={field}/> }
  </data_table.Table>
  if @table.page_count > 1 { <data_table.Footer table={@table}/> }
}

view Cell(row: Row, field: Str) {
  pocket = on_show.now.pockets.get(row.position) else return

  match field {
    "position" => <Letter pocket={pocket} is_joined={on_show.now.has_reached(pocket)}/>
    "joins_at" => match pocket.outlook {
      :joins(price) => <PriceButton price={price} label="{pocket.name} joins at"/>
      :too_costly => <span class="muted">"Not by {figures.dollars(max_price)}"</span>
      :locked => <span class="muted">"Locked by protected ground"</span>
    }
    "half_in_at" => if row.half_in_at is some(price) {
      <PriceButton price={price} label="{pocket.name} is half dug at"/>
    } else {
      <span class="muted">"—"</span>
    }
    "depth" => "{figures.level(row.depth)}"
    "tonnes" => "{row.tonnes.with_commas()} t"
    "grade" => "{row.grade}%"
    else => "{row.percent_dug}%"
  }
}

view PriceButton(price: Price, label: Str) {
  <button
    class="link"
    aria-label="{label} {figures.dollars(price)}"
    on.click={
      project.hold.let_go()
      market.set_price(price)
    }
  >
    {figures.dollars(price)}
  </button>
}

fn row_of(position: Int) -> Row {
  pocket = on_show.now.pockets[position]
  count = pocket.blocks.size
  top = pocket.blocks.map(block => block.row).min() else panic("a pocket has some ore")
  Row {
    position,
    depth: figures.depth_of(top),
    tonnes: count * block_tonnes,
    grade: pocket.mean_grade(project.mine),
    joins_at: pocket.outlook.price(),
    half_in_at: pocket.half_in_at,
    percent_dug: figures.percent(pocket.blocks.count(block => on_show.now.pit.has(block)), count),
  }
}
