// Ready-made slices to start from.
import math { pi }
import random
import ./rules/ground { Block, Ground, Rock }
import ./rules/terms { datum_row }

pub const slice_width = 64
pub const slice_height = 30

pub table Deposit | label: Str      | hint: Str {
  ridge           | "Copper Ridge"  | "Pockets at every depth, and a hamlet to spare"
  twins           | "The Twins"     | "Two deep pockets that share the cost of one pit"
  village         | "The Village"   | "Rich ore that only steep walls can reach"
  porphyry        | "The Porphyry"  | "One great body, and a pit that grows by degrees"
  blank           | "Barren ground" | "Nothing but waste rock, for you to paint"
}

// An oval of ore that's richest in its middle. Its measures are in blocks, and `dip` is how many
// degrees it slopes down to the right.
data Lens { column: F64, row: F64, length: F64, thickness: F64, dip: F64 = 0.0, core: Rock }

// A rise in the ground, or a valley if its height is negative.
data Hill { column: F64, spread: F64, height: F64 }

// The columns `from..to` are protected for two blocks down.
data Reserve { from: Int, to: Int }

pub fn Deposit.ground(self) -> Ground {
  match self {
    :ridge => build(
      [Hill { column: 24, spread: 9, height: 3.4 }, Hill { column: 58, spread: 7, height: 2 }],
      [
        Lens { column: 9, row: 8, length: 9, thickness: 4, dip: 10, core: :high },
        Lens { column: 21, row: 14, length: 12, thickness: 4, dip: 30, core: :bonanza },
        Lens { column: 30, row: 25, length: 7, thickness: 3.8, dip: -10, core: :high },
        Lens { column: 42, row: 14, length: 9, thickness: 4, dip: -30, core: :high },
        Lens { column: 56, row: 16, length: 8, thickness: 5, dip: 20, core: :bonanza },
      ],
      [Reserve { from: 55, to: 63 }],
    )
    :twins => build(
      [Hill { column: 8, spread: 8, height: 2 }, Hill { column: 54, spread: 9, height: 3 }],
      [
        Lens { column: 26, row: 22, length: 7, thickness: 4.5, dip: 20, core: :bonanza },
        Lens { column: 36, row: 22, length: 7, thickness: 4.5, dip: -20, core: :bonanza },
      ],
      [],
    )
    :village => build(
      [Hill { column: 12, spread: 9, height: 3 }, Hill { column: 44, spread: 8, height: -1 }],
      [
        Lens { column: 13, row: 9, length: 10, thickness: 4, dip: 15, core: :high },
        Lens { column: 33, row: 22, length: 13, thickness: 5, dip: 20, core: :bonanza },
      ],
      [Reserve { from: 43, to: 55 }],
    )
    :porphyry => build(
      [Hill { column: 32, spread: 13, height: 4 }],
      [
        Lens { column: 31, row: 17, length: 28, thickness: 17, dip: 70, core: :medium },
        Lens { column: 33, row: 21, length: 13, thickness: 6, dip: 70, core: :high },
      ],
      [],
    )
    :blank => build([], [], [])
  }
}

pub fn random_deposit(seed: u64) -> Ground {
  var rng = random.new(seed)
  hills = List.filled_by(3, _ => Hill {
    column: rng.float() * 64.0,
    spread: 6.0 + rng.float() * 6.0,
    height: rng.float() * 3.5 - 1.0,
  })

  // Each lens has its own stretch of the slice, so that they seldom run together.
  lenses = List.filled_by(5, at => Lens {
    column: 9.0 + F64(at) * 10.5 + rng.float() * 3.0,
    row: 8.0 + rng.float() * F64(19 - 5 * (at - 2).abs()),
    length: 6.0 + rng.float() * 6.0,
    thickness: 3.5 + rng.float() * 2.0,
    dip: rng.float() * 100.0 - 50.0,
    core: if rng.below(2) == 0 { :high } else { :bonanza },
  })

  from = if rng.below(2) == 0 { 1 } else { 56 }
  build(hills, lenses, [Reserve { from, to: from + 7 }])
}

fn build(hills: [Hill], lenses: [Lens], reserves: [Reserve]) -> Ground {
  claim result.width() == slice_width and result.height == slice_height

  var ground = Ground(slice_width, slice_height)
  for column in 0..slice_width {
    height = hills.sum(hill => hill.height_at(F64(column))).round()
    surface = (F64(datum_row) - height).to_int_clamped(1, slice_height)
    is_reserved = reserves.any(reserve => reserve.from <= column < reserve.to)
    for row in surface..slice_height {
      block = Block { column, row }
      ore = lenses.map(lens => lens.rock_at(block)).max_by(rock => Int(rock)) else :waste
      ground.paint(block, if is_reserved and row < surface + 2 { :protected } else { ore })
    }
  }

  ground
}

fn Hill.height_at(self, column: F64) -> F64 {
  distance = (column - @column) / @spread
  @height * (-distance * distance).exp()
}

fn Lens.rock_at(self, block: Block) -> Rock {
  (right, down) = (F64(block.column) - @column, F64(block.row) - @row)
  (sin, cos) = ((@dip * pi / 180.0).sin(), (@dip * pi / 180.0).cos())
  along = (right * cos + down * sin) / (@length / 2.0)
  across = (down * cos - right * sin) / (@thickness / 2.0)
  distance = (along * along + across * across).sqrt()
  if distance > 1.0 { return :waste }

  // The grades come in rings, from low at the edge to the core's in the middle.
  rings = Int(@core) - Int(Rock.low) + 1
  ring = ((1.0 - distance) * F64(rings + 1)).to_int_clamped(0, rings - 1)
  Rock.all[Int(Rock.low) + ring]
}
