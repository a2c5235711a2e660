import ./helpers { mine_of, random_mine }
import ./models
import ./terms { Terms }

fn pockets_of(lines: [Text], terms: Terms) -> List<(Text, Size, Outlook, Price?)> {
  pockets = find_pockets(Nest(mine_of(lines, terms: terms)))
  pockets.map(pocket => (pocket.name, pocket.blocks.size, pocket.outlook, pocket.half_in_at))
}

// Digging a block costs $10,000, and a high grade block earns $100 for each dollar of the price.
const plain = Terms { mining: 1, hauling: 0, processing: 0, recovery: 100 }

test "a pocket joins with its first block, and is half in with its middle one" {
  // A's blocks need 4, 5 and 7 more blocks dug, one after another. B needs 4 for half the pay.
  lines: List<Text> = ["x...........x", "x.h.......m.x", "x..h........x", "x...h.......x"]
  expect pockets_of(lines, plain) == [("A", 3, :joins(401), 501), ("B", 1, :joins(801), 801)]
}

test "a pocket that never joins is either locked or too costly" {
  lines: List<Text> = ["x.x.......x", "x.b.....l.x"]
  expect pockets_of(lines, Terms { ..plain, mining: 13 })
    == [("A", 1, :locked, none), ("B", 1, :too_costly, none)]
}

test "a pocket that's mostly under protected ground is never half in" {
  expect pockets_of(["x.x....x", "x.hhh..x"], plain) == [("A", 3, :joins(401), none)]
}

test "ore blocks of any grade are one pocket if they touch" {
  ground = mine_of(["xl.m.hx", "x.b..hx", "x.....x", "xh.l..x"]).ground
  expect ore_bodies(ground).map(body => body.size) == [3, 1, 1, 2]
}

test "there are names for any number of pockets" {
  expect [0, 25, 26, 27, 51, 52].map(letters) == ["A", "Z", "AA", "AB", "AZ", "BA"]
}

test "exactly half of a pocket counts as half" {
  expect pockets_of(["x.....x", "x.h...x", "x..h..x"], plain) == [("A", 2, :joins(401), 401)]
}

test "a pocket that's only partly under protected ground isn't locked" {
  expect pockets_of(["x.x....x", "x.lll..x"], Terms { ..plain, mining: 500 })
    == [("A", 3, :too_costly, none)]
}

// Gives each block of ore its own number, and lets the lowest spread until nothing changes.
fn bodies_by_spreading(mine: Mine) -> List<List<Block>> {
  ore = models.rock_blocks(mine).filter(block => mine.ground.at(block) is not :waste | :protected)
  var numbers = List.filled_by(ore.size, at => at)
  for _ in ore {
    for a, one in ore {
      for b, other in ore {
        is_near = max((one.column - other.column).abs(), (one.row - other.row).abs()) <= 1
        if is_near { numbers[a] = min(numbers[a], numbers[b]) }
      }
    }
  }

  var bodies = Map<Int, List<Block>>()
  for at, block in ore { bodies.get_or_insert(numbers[at], []).push(block) }
  bodies.values()
}

test "the pockets are the bodies that a slow model finds" (seed: u64) {
  mine = random_mine(seed, 12, 7, Terms {})
  found = find_pockets(Nest(mine)).map(pocket => pocket.blocks)
  expect found.map(blocks => blocks.sorted_by(block => (block.column, block.row)))
    == bodies_by_spreading(mine)
}

test "a mean grade is rounded to the nearest hundredth, and a half goes up" {
  mine = mine_of(["xlm.llm.lmmx"])
  expect find_pockets(Nest(mine)).map(pocket => pocket.mean_grade(mine)) == [0.38, 0.33, 0.42]
}
