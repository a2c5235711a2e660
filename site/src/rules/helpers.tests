import random
import ./ground { Block, Ground, Rock }
import ./mine { Mine }
import ./terms { Terms }

pub fn mine_of(lines: [Text], terms: Terms = Terms {}) -> Mine {
  Mine { ground: Ground.from_lines(lines) else panic("these lines aren't a slice"), terms }
}

// Uneven ground with ore scattered through it, and a little that's protected.
pub fn random_mine(seed: u64, width: Size, height: Size, terms: Terms) -> Mine {
  var rng = random.new(seed), ground = Ground(width, height)
  for column in 0..width {
    for row in rng.below(3)..height {
      rock: Rock = match rng.below(20 * height) {
        0..=3 => :protected
        4..=15 => :low
        16..=27 => :medium
        28..=39 => :high
        40..=49 => :bonanza
        else => :waste
      }

      ground.paint(Block { column, row }, rock)
    }
  }

  Mine { ground, terms }
}
