// The pit colored by the year in which each block is dug, and the key to that.
import ../on_show
import ../picture
import ../project
import ../rules/ground { Block }
import ../shapes

live count = on_show.now.schedule.years.size

// The colors cover the ore, so it's marked with specks.
pub view Fills() {
  live ore = on_show.now.schedule.digs
    .map(dig => dig.block)
    .filter(block => project.mine.ground.at(block).is_ore())

  for at, year in on_show.now.schedule.years key at {
    <path
      class="year"
      data-year={at + 1}
      style.--along={along(at)}
      class.even={at % 2 == 1}
      d={area_of(year.blocks)}
    />
  }
  <path d={area_of(@ore)} fill="url(#specks)"/>
}

// What has been dug by the end of the chosen year.
pub view Outline() {
  number = picture.year else return
  path = shapes.pit_outline(project.mine.ground, on_show.now.schedule.pit_after(number))

  <path class="halo" d={path}/>
  <path class="year-end" d={path}/>
}

// It keeps its size when there are no years, so that the price's slider doesn't jump.
pub view Key() {
  <select
    aria-label="Outline what's dug by"
    disabled={@count == 0}
    value={picture.year else 0}
    on.change={picture.choose_year(if value == 0 { none } else { value })}
  >
    <option value={0}>"Outline no year"</option>
    for number in 1..=@count { <option value={number}>"End of year {number}"</option> }
  </select>
  <small class="note">
    if @count == 0 { "Nothing is dug." } else { "Dots mark ore." }
  </small>
  <div
    class="ramp"
    role="img"
    aria-label="The years' colors, from the first in yellow to the last in purple"
  >
    for at in 0..@count {
      <span class="year" style.--along={along(at)} class.even={at % 2 == 1}>
        if at % label_step(@count) == 0 { <small>"{at + 1}"</small> }
      </span>
    }
  </div>
}

// How far a year is through the schedule, from 0 to 1.
fn along(at: Int) -> F64 { F64(at) / F64(max(@count - 1, 1)) }

// The key has room for about a dozen numbers.
fn label_step(years: Int) -> Int { years.ceil_div(12) }

fn area_of(blocks: [Block]) -> Text {
  shapes.area(blocks.sorted_by(block => (block.column, block.row)))
}
