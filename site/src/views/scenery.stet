// Trees and houses, which show that the land under them is protected.
import ../rules/ground { Block, Ground, block_size }

pub view Scenery(ground: Ground) {
  for column in 1..ground.width() - 1 {
    top = Block { column, row: ground.surface(column) }
    if not ground.has(top) or ground.at(top) != :protected { continue }
    <g transform="translate({column * block_size} {top.row * block_size})">
      if column % 7 is 3 | 4 and column < 54 {
        <path class="wall" d="M1.5 0V-6H8.5V0z"/>
        <path class="roof" d="M0 -5.5L5 -11L10 -5.5z"/>
        <path class="roof" d="M4 0V-3.5H6V0z"/>
      } else {
        <path class="trunk" d="M4.3 0V-4H5.7V0z"/>
        <path class="tree" d="M0.8 -2.5L5 -{11 + column * 5 % 7}L9.2 -2.5z"/>
      }
    </g>
  }
}
