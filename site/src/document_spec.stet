// What a document's rows stand for. None of this runs.
import ./deposits { slice_height, slice_width }
import ./rules/ground { Ground }

// The number that some runs end with, which is the count for a letter that's still to come.
pub spec fn pending(runs: [u8]) -> Int {
  claim result >= 0

  last = runs.last() else return 0
  if '0' <= last <= '9' { pending(runs[..runs.size - 1]) * 10 + (last - '0') } else { 0 }
}

// Each letter, as many times as the number before it says.
pub spec fn spelled_out(runs: [u8]) -> [u8] {
  last = runs.last() else return []
  before = runs[..runs.size - 1]
  if '0' <= last <= '9' { return spelled_out(before) }
  spelled_out(before) + repeated_byte(last, max(pending(before), 1))
}

pub spec fn is_packed(runs: [u8], line: [u8]) -> Bool {
  spelled_out(runs) == line and pending(runs) == 0 and every byte in runs { byte < 128 }
}

pub spec fn are_rows_of(rows: [Text], ground: Ground) -> Bool {
  ground.columns.size == slice_width
    and ground.height == slice_height
    and rows.size == slice_height
    and every row, runs in rows {
      is_packed(runs.bytes, ground.columns.map(column => column[row].letter))
    }
}

// No part of a row stands for more letters than the whole, so reading never gives up early.
pub proof fn only_grows(runs: [u8], at: Int) {
  require 0 <= at <= runs.size
  claim spelled_out(runs[..at]).size + pending(runs[..at]) <= spelled_out(runs).size + pending(runs)
  decreases runs.size - at

  if at < runs.size { only_grows(runs, at + 1) }
}
