import ./ground { Ground }
import ./mine { Mine }
import ./terms { Terms }

pub fn mine_of(lines: [Text], terms: Terms = Terms {}) -> Mine {
  Mine { ground: Ground.from_lines(lines) else panic("these lines aren't a slice"), terms }
}
