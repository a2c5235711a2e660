// Separate bodies of ore, and the price at which each joins the pit.
import graph
import ./economics
import ./floor_proofs { floor_gives_pit, pit_gives_floor }
import ./floors { lowest_floor, pit_above }
import ./ground { Block, Ground, precedes_by_column }
import ./mine { Mine, Pit }
import ./nest { Nest }
import ./pocket_spec {
  is_body, is_connected, is_ore, is_whole, place_in_alphabet, stays_outside, touch,
}
import ./spec
import ./terms { Hundredths, Price }

// Ore blocks that touch, at an edge or a corner.
pub data Pocket { key name: Text, blocks: List<Block>, outlook: Outlook, half_in_at: Price? }

pub fn Pocket.joins_by(self, price: Price) -> Bool { @outlook is :joins(from) and from <= price }

// To the nearest hundredth of a percent.
pub fn Pocket.mean_grade(self, mine: Mine) -> Hundredths {
  require @blocks.size > 0 and @blocks.all(block => mine.ground.has(block))
  spec total = @blocks.sum(block => economics.grade(mine.terms, mine.ground.at(block)))
  claim 2 * (result.units * @blocks.size - total).abs() <= @blocks.size

  grades = @blocks.sum(block => mine.terms.grade(mine.ground.at(block)).units)
  Hundredths.units((2 * grades + @blocks.size) / (2 * @blocks.size))
}

// When the pit first takes any of some blocks. They're `locked` if no pit could take one without
// disturbing protected ground.
pub type Outlook = joins(Price) | too_costly | locked

pub fn Outlook.price(self) -> Price? {
  if self is :joins(price) { price } else { none }
}

// The pockets are lettered from left to right.
pub fn find_pockets(nest: Nest) -> List<Pocket> {
  claim never panics except ["deep recursion"]
  claim every pocket in result { is_body(nest.mine.ground, pocket.blocks) }

  // Each block of ore is in just one pocket, and no other block is in any.
  claim every block: Block {
    result.count(pocket => pocket.blocks.has(block)) == Int(is_ore(nest.mine.ground, block))
  }

  claim every at in 1..result.size {
    precedes_by_column(result[at - 1].blocks[0], result[at].blocks[0])
  }

  claim every at, pocket in result { place_in_alphabet(pocket.name.bytes) == at + 1 }
  claim every pocket in result {
    pocket.outlook == outlook(nest, pocket.blocks)
      and pocket.half_in_at == half_in_at(nest, pocket.blocks)
  }

  var pockets = List<Pocket>()
  for index, blocks in ore_bodies(nest.mine.ground) {
    pockets.push(Pocket {
      name: letters(index),
      outlook: outlook(nest, blocks),
      half_in_at: half_in_at(nest, blocks),
      blocks: copy blocks,
    })
  }

  pockets
}

pub fn outlook(nest: Nest, blocks: [Block]) -> Outlook {
  require blocks.all(block => nest.mine.ground.has(block))
  claim every price: Price {
    blocks.any(block => nest.pit_at(price).has(block)) == (result is :joins(from) and from <= price)
  }

  claim (result == :locked) == every block in blocks { spec.is_out_of_reach(nest.mine, block) }

  var lowest: Price? = none
  for at, block in blocks {
    invariant every price: Price {
      blocks[..at].any(done => nest.pit_at(price).has(done))
        == (lowest is some(from) and from <= price)
    }

    if nest.join_price(block) is some(price) { lowest = min(price, lowest else price) }
  }

  if lowest is some(price) { return :joins(price) }
  largest = largest_pit(nest.mine)
  if blocks.any(block => largest.has(block)) { :too_costly } else { :locked }
}

fn largest_pit(mine: Mine) -> Pit {
  claim spec.is_allowed(mine, result)
  claim every other: Pit {
    if spec.is_allowed(mine, other) { spec.is_inside(other, result) }
  }

  floor = lowest_floor(mine)
  proof floor_gives_pit(mine, floor)
  prove every other: Pit {
    if spec.is_allowed(mine, other) { spec.is_inside(other, pit_above(floor)) }
  } by {
    if spec.is_allowed(mine, other) { pit_gives_floor(mine, other) }
  }

  pit_above(floor)
}

// The lowest price at which the pit has at least half of some blocks.
fn half_in_at(nest: Nest, blocks: [Block]) -> Price? {
  require blocks.size > 0 and blocks.all(block => nest.mine.ground.has(block))
  claim every price: Price {
    (2 * blocks.count(block => nest.pit_at(price).has(block)) >= blocks.size)
      == (result is some(from) and from <= price)
  }

  prices = blocks.filter_map(block => nest.join_price(block)).sorted()
  prove every price: Price {
    blocks.count(block => nest.pit_at(price).has(block)) == prices.count(from => from <= price)
  }

  prove every price: Price {
    (prices.count(from => from <= price) > (blocks.size - 1) / 2)
      == (prices.get((blocks.size - 1) / 2) is some(from) and from <= price)
  } by {
    lowest_come_first(prices, (blocks.size - 1) / 2, price)
  }

  prices.get((blocks.size - 1) / 2)
}

proof fn lowest_come_first(prices: [Price], at: Int, price: Price) {
  require at >= 0,
    every later in 0..prices.size {
      every earlier in 0..later { prices[earlier] <= prices[later] }
    }

  claim (prices.count(from => from <= price) > at) == (at < prices.size and prices[at] <= price)

  if prices.size > 0 { lowest_come_first(prices[..prices.size - 1], at, price) }
}

fn ore_bodies(ground: Ground) -> List<List<Block>> {
  claim every body in result { is_body(ground, body) }
  claim every block: Block {
    result.count(body => body.has(block)) == Int(is_ore(ground, block))
  }

  claim every at in 1..result.size { precedes_by_column(result[at - 1][0], result[at][0]) }

  var bodies = List<List<Block>>(), seen = Set<Block>()
  blocks = ground.blocks()
  for at, start in blocks {
    invariant every body in bodies { is_body(ground, body) }
    invariant every block: Block {
      bodies.count(body => body.has(block)) == Int(seen.has(block))
    }

    invariant every block in seen { is_ore(ground, block) }
    invariant is_whole(ground, seen.keys())
    invariant every done in 0..at {
      if is_ore(ground, blocks[done]) { seen.has(blocks[done]) }
    }

    invariant every body in bodies {
      every next in at..blocks.size { precedes_by_column(body[0], blocks[next]) }
    }

    invariant every later in 1..bodies.size {
      precedes_by_column(bodies[later - 1][0], bodies[later][0])
    }

    if not ground.at(start).is_ore() or seen.has(start) { continue }
    body = body_from(ground, start)
    proof stays_outside(ground, seen.keys(), body)
    prove every block in body { not seen.has(block) }
    prove every block in body { not precedes_by_column(block, start) }
    prove is_body(ground, body)
    spec before = seen
    for count, block in body {
      invariant every other: Block {
        seen.has(other) == (before.has(other) or body[..count].has(other))
      }

      seen.add(block)
    }

    bodies.push(body)
  }

  bodies
}

fn body_from(ground: Ground, start: Block) -> List<Block> {
  proved require is_ore(ground, start)
  claim result.size > 0 and result[0] == start
  claim every block in result { is_ore(ground, block) }
  claim every at, block in result {
    every earlier in 0..at { result[earlier] != block }
  }

  claim is_connected(result) and is_whole(ground, result)

  body = graph.reachable([start], block => ore_around(ground, block)).keys()
  prove every block in body { is_ore(ground, block) }
  prove every block in body {
    every other in ore_around(ground, block) { body.has(other) }
  }

  prove every block in body {
    every other: Block {
      if is_ore(ground, other) and touch(block, other) { ore_around(ground, block).has(other) }
    }
  }

  body
}

fn ore_around(ground: Ground, block: Block) -> List<Block> {
  require ground.has(block)
  claim never panics
  claim every other: Block {
    result.has(other) == (is_ore(ground, other) and touch(block, other))
  }

  around = List.filled_by(9, at => Block {
    column: block.column + at % 3 - 1,
    row: block.row + at / 3 - 1,
  })

  around.filter(other => ground.has(other) and ground.at(other).is_ore())
}

// A to Z, and then AA, AB and so on.
fn letters(index: Int) -> Text {
  require index >= 0
  claim place_in_alphabet(result.bytes) == index + 1

  last = "{Char(u8('A') + u8(index % 26))}"
  if index < 26 { last } else { letters(index / 26 - 1) + last }
}
