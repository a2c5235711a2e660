// Small things that give the slice its scale.
import ../rules/ground { Block, Ground, block_size }
import ../rules/mine { Pit }

// Trees and houses show that the land under them is protected.
pub view Scenery(ground: Ground) {
  for column in 1..ground.width() - 1 {
    top = Block { column, row: ground.surface(column) }
    if not ground.has(top) or ground.at(top) != :protected { continue }
    <g transform="translate({column * block_size} {top.row * block_size})">
      if column % 7 is 3 | 4 {
        <path class="wall" d="M1.5 0V-6H8.5V0z"/>
        <path class="roof" d="M0 -5.5L5 -11L10 -5.5z"/>
        <path class="roof" d="M4 0V-3.5H6V0z"/>
      } else {
        <path class="trunk" d="M4.3 0V-4H5.7V0z"/>
        <path class="tree" d="M0.8 -2.5L5 -{11 + column * 5 % 7}L9.2 -2.5z"/>
      }
    </g>
  }
}

// A haul truck stands at the bottom of the pit.
pub view Truck(ground: Ground, pit: Pit) {
  dug = ground.blocks().filter(block => pit.has(block) and ground.at(block) != :air)
  deepest = dug.max_by(block => block.row) else return

  <g transform="translate({deepest.column * block_size} {(deepest.row + 1) * block_size - 1})">
    <path class="truck" d="M0.6 -7H7.6V-6.2H6.2V-4.4H7V-5.6H9.2V-2H2L0.6 -4.6z"/>
    <circle class="wheel" cx="3" cy="-1.5" r="1.5"/>
    <circle class="wheel" cx="7.4" cy="-1.5" r="1.5"/>
  </g>
}
