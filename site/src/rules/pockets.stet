// Separate bodies of ore, and the price at which each joins the pit.
import graph
import ./floor_proofs { floor_gives_pit, floor_under, pit_gives_floor }
import ./floors { is_above, lowest_floor, pit_above }
import ./ground { Block, Ground }
import ./mine { Mine, Pit }
import ./nest { Nest }
import ./spec
import ./terms { Price }

// Ore blocks that touch, at an edge or a corner.
pub data Pocket { key name: Text, blocks: List<Block>, outlook: Outlook, half_in_at: Price? }

// When the pit first takes any of some blocks. They're `locked` if no pit could take one without
// disturbing protected ground.
pub type Outlook = joins(Price) | too_costly | locked

pub fn Outlook.price(self) -> Price? {
  if self is :joins(price) { price } else { none }
}

// The pockets are lettered from left to right.
pub fn find_pockets(nest: Nest) -> List<Pocket> {
  var pockets = List<Pocket>()
  for index, blocks in ore_bodies(nest.mine.ground) {
    pockets.push(Pocket {
      name: letters(index),
      outlook: outlook(nest, blocks),
      half_in_at: half_in_at(nest, blocks),
      blocks: copy blocks,
    })
  }

  pockets
}

pub fn outlook(nest: Nest, blocks: [Block]) -> Outlook {
  require blocks.all(block => nest.mine.ground.has(block))
  claim every price: Price {
    blocks.any(block => nest.pit_at(price).has(block)) == (result is :joins(from) and from <= price)
  }

  claim (result == :locked) == every block in blocks { spec.is_out_of_reach(nest.mine, block) }

  var lowest: Price? = none
  for at, block in blocks {
    invariant every price: Price {
      blocks[..at].any(done => nest.pit_at(price).has(done))
        == (lowest is some(from) and from <= price)
    }

    if nest.join_price(block) is some(price) { lowest = min(price, lowest else price) }
  }

  if lowest is some(price) { return :joins(price) }
  largest = largest_pit(nest.mine)
  if blocks.any(block => largest.has(block)) { :too_costly } else { :locked }
}

fn largest_pit(mine: Mine) -> Pit {
  claim spec.is_allowed(mine, result)
  claim every other: Pit {
    if spec.is_allowed(mine, other) { spec.is_inside(other, result) }
  }

  floor = lowest_floor(mine)
  proof floor_gives_pit(mine, floor)
  prove every other: Pit {
    if spec.is_allowed(mine, other) { spec.is_inside(other, pit_above(floor)) }
  } by {
    if spec.is_allowed(mine, other) { pit_gives_floor(mine, other) }
  }

  pit_above(floor)
}

// The lowest price at which the pit has at least half of some blocks.
fn half_in_at(nest: Nest, blocks: [Block]) -> Price? {
  prices = blocks.filter_map(block => nest.join_price(block)).sorted()
  prices.get((blocks.size - 1) / 2)
}

fn ore_bodies(ground: Ground) -> List<List<Block>> {
  var bodies = List<List<Block>>(), seen = Set<Block>()
  for start in ground.blocks() {
    if not ground.at(start).is_ore() or seen.has(start) { continue }
    body = graph.reachable([start], block => ore_around(ground, block))
    for block in body { seen.add(block) }
    bodies.push(body.keys())
  }

  bodies
}

fn ore_around(ground: Ground, block: Block) -> List<Block> {
  around = List.filled_by(9, at => Block {
    column: block.column + at % 3 - 1,
    row: block.row + at / 3 - 1,
  })

  around.filter(other => ground.has(other) and ground.at(other).is_ore())
}

// A to Z, and then AA, AB and so on.
fn letters(index: Int) -> Text {
  last = "{Char(u8('A') + u8(index % 26))}"
  if index < 26 { last } else { letters(index / 26 - 1) + last }
}
