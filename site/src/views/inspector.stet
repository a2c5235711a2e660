// What the block under the cursor is worth, and all that has to come off to reach it.
import ../cursor
import ../figures
import ../market
import ../on_show
import ../painter
import ../picture
import ../project
import ../rules/ground { Block }
import ../rules/pockets { outlook }
import ../rules/terms { max_price }
import ../shapes

live inspected = if cursor.block is some(block) and project.mine.ground.at(block) != :air {
  block
} else {
  none
}

// The wedge is put away during a stroke, where it would only be in the way.
live wedge = if @inspected is some(block) and not painter.is_painting {
  project.mine.wedge(block)
} else {
  List<Block>()
}

live obstacles = @wedge.filter(block => project.mine.ground.at(block) == :protected)

live years = on_show.now.schedule.years_by_block()

pub view Wedge() {
  <g class.strong={painter.brush.tool == :inspect}>
    <path class="wedge" d={shapes.area(@wedge)}/>
    <path class="obstacles" d={shapes.area(@obstacles)}/>
  </g>
}

pub view Readout() {
  <p class="readout" aria-live="polite">
    if @inspected is some(block) {
      <span>
        <strong>{project.mine.ground.at(block).label}</strong>
        ", {figures.level(figures.depth_of(block.row))}. "
      </span>
      if project.mine.ground.at(block) == :protected {
        <span>"No pit may touch it."</span>
      } else {
        <span>"Worth {figures.money(project.mine.block_value(block, market.price))}. "</span>
        if not @wedge.is_empty() and @obstacles.is_empty() { <span>"{describe_wedge()} "</span> }
        <span>{describe_outlook(block)}</span>
      }
    } else {
      <span class="muted">
        "Drag to paint. Point at a block to see the wedge that must come off to reach it."
      </span>
    }
  </p>
}

fn describe_wedge() -> Text {
  if @wedge.size == 1 { return "Nothing has to come off first." }
  total = @wedge.sum(block => project.mine.block_value(block, market.price))
  "With the {(@wedge.size - 1).with_noun("block", "blocks")} in its wedge, {figures.money(total)}."
}

fn describe_outlook(block: Block) -> Text {
  match outlook(project.nest, [block]) {
    :joins(price) if picture.shown == :by_year and @years.get(block) is some(year) =>
      "Joins at {figures.dollars(price)}. Dug in year {year}."
    :joins(price) => "Joins the pit at {figures.dollars(price)}."
    :too_costly => "Not dug by {figures.dollars(max_price)}."
    :locked => "Locked, since its wedge has protected ground in it."
  }
}
