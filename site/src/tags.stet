// Chooses which pockets get a tag, and where. When two would overlap, the larger pocket wins.
import ./rules/ground { Block }
import ./rules/pockets { Pocket }
import ./rules/terms { Price }

// The room that a tag needs on the slice, in blocks, and on the charts, in dollars.
const tag_width = 8
const tag_height = 2
const price_gap = 450

// Each tag goes under the middle of its pocket, or over it if there's no room below.
pub fn on_slice(pockets: [Pocket], width: Int, height: Int) -> List<(Block, Pocket)> {
  var tags = List<(Block, Pocket)>()
  for pocket in largest_first(pockets) {
    rows = pocket.blocks.map(block => block.row).sorted()
    (top, bottom) = (rows[0], rows[rows.size - 1])
    middle = pocket.blocks.sum(block => block.column) / pocket.blocks.size
    place = Block {
      column: middle.clamp(tag_width / 2, width - 1 - tag_width / 2),
      row: if bottom + tag_height < height { bottom + 1 } else { max(top - tag_height, 0) },
    }

    if tags.all(((other, _)) => are_apart(place, other)) { tags.push((place, pocket)) }
  }

  tags
}

fn are_apart(a: Block, b: Block) -> Bool {
  (a.column - b.column).abs() >= tag_width or (a.row - b.row).abs() >= tag_height
}

pub fn along_prices(pockets: [Pocket]) -> List<(Price, Pocket)> {
  var tags = List<(Price, Pocket)>()
  for pocket in largest_first(pockets) {
    price = pocket.outlook.price() else continue
    if tags.all(((other, _)) => (price - other).abs() >= price_gap) { tags.push((price, pocket)) }
  }

  tags
}

fn largest_first(pockets: [Pocket]) -> List<Pocket> {
  pockets.sorted_by(pocket => -pocket.blocks.size)
}
