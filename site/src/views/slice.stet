// The picture of the slice and its pit.
import ../cursor
import ../deposits { slice_height, slice_width }
import ../drag
import ../figures
import ../on_show
import ../painter
import ../picture
import ../project
import ../rules/ground { Block, Ground, Rock, block_size }
import ../rules/terms { datum_row }
import ../shapes
import ./by_year
import ./inspector { Wedge }
import ./nested
import ./pocket_tags { SliceTags }
import ./scenery { Scenery, Truck }

const width = slice_width * block_size
const height = slice_height * block_size

pub view Slice() {
  live ground = project.mine.ground

  <div class="slice">
    <DepthAxis/>
    <div class="picture">
      <svg
        viewBox="0 0 {width} {height}"
        role="application"
        aria-label="The slice of ground. The arrow keys move the brush, and Space paints."
        tabindex="0"
        on.pointerdown={
          if event.button == 0 and not event.ctrl { painter.press(event.id, block_under(event)) }
        }
        on.pointermove={painter.move(event.id, block_under(event))}
        on.pointerup={if drag.pointer_on(:slice) == event.id { drag.keep(:slice) }}
        on.pointercancel={if drag.pointer_on(:slice) == event.id { drag.take_back(:slice) }}
        on.pointerleave={if not event.touch { cursor.hide() }}
        on.blur={look_away()}
        on.keydown={steer(event)}
      >
        <Patterns/>
        <Rocks ground={@ground}/>
        if picture.shown == :this_pit {
          <path class="dug" d={shapes.pit_area(@ground, on_show.now.pit)}/>
        }
        if picture.shown != :by_year { <nested.Outlines/> }
        <path class="outline" d={shapes.pit_outline(@ground, on_show.now.pit)}/>
        <by_year.Outline/>
        <Scenery ground={@ground}/>
        if picture.shown == :this_pit { <Truck ground={@ground} pit={on_show.now.pit}/> }
        <Wedge/>
        if cursor.block is some(block) {
          <path class="brush" d={shapes.area(painter.brush.footprint(@ground, block))}/>
        }
      </svg>
      <SliceTags/>
    </div>
  </div>
}

// This may be outside the slice, since a stroke goes on past its edges.
fn block_under(event: PointerEvent) -> Block {
  scale = F64(slice_width) / event.width
  Block {
    column: (event.x * scale).floor().to_int_clamped(-slice_width, 2 * slice_width),
    row: (event.y * scale).floor().to_int_clamped(-slice_height, 2 * slice_height),
  }
}

// The slice has lost the focus, perhaps to another window, so it may never hear a stroke end.
fn look_away() {
  cursor.hide()
  drag.keep(:slice)
}

fn steer(event: KeyEvent) {
  if event.ctrl or event.meta or event.alt { return }
  match event.key {
    "ArrowLeft" => cursor.nudge(-1, 0)
    "ArrowRight" => cursor.nudge(1, 0)
    "ArrowUp" => cursor.nudge(0, -1)
    "ArrowDown" => cursor.nudge(0, 1)
    " " | "Enter" => painter.dab_at_cursor()
    else => return
  }

  event.prevent_default()
}

view DepthAxis() {
  <div class="axis" aria-hidden="true">
    for row in datum_row..slice_height by 5 {
      <span style.top="{F64(row) * 100.0 / F64(slice_height)}%">"{figures.depth_of(row)} m"</span>
    }
  </div>
}

view Patterns() {
  <defs>
    <linearGradient id="bedrock" gradientUnits="userSpaceOnUse" x1="0" y1="0" x2="0" y2={height}>
      <stop class="shallow" offset="0.1"/>
      <stop class="deep" offset="1"/>
    </linearGradient>
    <pattern id="joints" width={block_size} height={block_size} patternUnits="userSpaceOnUse">
      <path class="joints" d="M0 0H10V10H0z"/>
    </pattern>
    <pattern id="specks" width={block_size} height={block_size} patternUnits="userSpaceOnUse">
      <circle class="speck" cx="5" cy="5" r="1.5"/>
    </pattern>
    <pattern id="hatching" width="5" height="5" patternUnits="userSpaceOnUse">
      <rect class="hatch-ground" width="5" height="5"/>
      <path class="hatch" d="M-1 1L1 -1M0 5L5 0M4 6L6 4"/>
    </pattern>
  </defs>
}

view Rocks(ground: Ground) {
  live solid = shapes.area(ground.blocks().filter(block => ground.at(block) != :air))

  // Waste rock is drawn behind everything, so that no sky shows in the seams between rocks.
  <path d={@solid} fill="url(#bedrock)"/>
  if picture.shown == :nested { <nested.Fills/> }
  for rock in [Rock.low, :medium, :high, :bonanza, :protected] {
    <path class="rock" data-rock={rock} d={shapes.rock_area(ground, rock)}/>
  }
  if picture.shown == :by_year { <by_year.Fills/> }
  <path d={@solid} fill="url(#joints)"/>
}
