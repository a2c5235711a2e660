// The slice as a table with a row for each block of rock, for a spreadsheet.
import csv
import ./figures
import ./rules/ground { block_size }
import ./rules/nest { Nest }
import ./rules/schedule { Schedule }
import ./rules/terms { Hundredths, Price }

// A block's place is that of its top left corner, and its value is at `price`. The pit is the one
// that's best at `best_at`.
pub fn to_csv(nest: Nest, best_at: Price, price: Price) -> Text {
  (mine, pit) = (nest.mine, nest.pit_at(best_at))
  years = Schedule.of_pit(nest, best_at, price).years_by_block()
  var out = csv.Writer.for_programs(',')
  out.write_row([
    "x_m", "depth_m", "rock", "copper_percent", "value_usd", "in_pit", "joins_at_usd", "year",
  ])
  for block in mine.ground.blocks() {
    rock = mine.ground.at(block)
    if rock == :air { continue }
    out.write_row([
      "{block.column * block_size}",
      "{figures.depth_of(block.row)}",
      "{rock.name}",
      "{mine.terms.grade(rock)}",
      "{Hundredths.units(mine.block_value(block, price))}",
      "{pit.has(block)}",
      if nest.join_price(block) is some(from) { "{from}" } else { "" },
      if years.get(block) is some(year) { "{year}" } else { "" },
    ])
  }

  out.take_text()
}
