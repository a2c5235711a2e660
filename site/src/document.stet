// A mine as text, to keep in the browser or to send in a link.
import codec
import json { Json }
import ./deposits { slice_height, slice_width }
import ./document_spec { are_rows_of, is_packed, only_grows, pending, spelled_out }
import ./rules/ground { Ground }
import ./rules/mine { Mine }
import ./rules/terms { Price, Terms }

// Each row is a list of runs, so "x3.2h" is a protected block, three of waste and two of high
// grade.
pub data Document { rows: List<Text>, terms: Terms } where read_ground(rows) is not none

pub Document is Json

pub fn Document.from_mine(mine: Mine) -> Document {
  require mine.ground.width() == slice_width and mine.ground.height == slice_height

  // Any slice of the page's size can be saved, and it comes back as it was.
  claim never panics
  claim result.mine() == mine

  rows = mine.ground.lines().map(line => pack(line))
  prove are_rows_of(rows, mine.ground)
  Document { rows, terms: mine.terms }
}

pub fn Document.mine(self) -> Mine {
  Mine { ground: read_ground(@rows) else panic("a document's rows can be read"), terms: @terms }
}

// `best_at` names the held pit, if there is one.
pub data Link { document: Document, price: Price, best_at: Price? = none }

Link is Json { best_at as "held" }

// The part of an address that follows its #.
pub fn Link.fragment(self) -> Text { codec.base64_url(json.encode(self)) }

pub fn Link.from_fragment(fragment: Str) -> Link? {
  bytes = try codec.from_base64_exact(fragment, codec.base64_url_safe)
  json.try_decode<Link>(try bytes.utf8())
}

fn read_ground(rows: [Text]) -> Ground? {
  claim if result is some(ground) {
    ground.width() == slice_width and ground.height == slice_height
  }

  claim every ground: Ground {
    if are_rows_of(rows, ground) { result == ground }
  }

  if rows.size != slice_height { return none }
  var lines = List<Text>()
  for row in rows { lines.push(try unpack(row)) }

  Ground.from_lines(lines)
}

fn pack(line: Str) -> Text {
  proved require line.size <= slice_width
  proved require every letter in line.bytes { letter < 128 and not letter.is_digit() }
  claim is_packed(result.bytes, line.bytes)

  var runs = "", count = 0
  for at, letter in line.bytes {
    invariant 0 <= count <= at and is_packed(runs.bytes, line.bytes[..at - count])
    invariant count == 0
      or (at < line.size and every same in at - count..at { line[same] == line[at] })

    count += 1
    if line.bytes.get(at + 1) == letter { continue }
    runs.add(if count == 1 { "{Char(letter)}" } else { "{count}{Char(letter)}" })
    count = 0
  }

  runs
}

// Returns none unless the runs just fill a row.
fn unpack(runs: Str) -> Text? {
  spec is_row =
    is_packed(runs.bytes, spelled_out(runs.bytes)) and spelled_out(runs.bytes).size == slice_width
  claim if result is some(line) { line.size == slice_width }
  claim if is_row {
    result is some(line) and line.bytes == spelled_out(runs.bytes)
  }

  var line = "", count = 0
  for character in runs.chars {
    invariant _rest.size <= runs.size and _rest.bytes == runs.bytes[runs.size - _rest.size..]
    invariant if is_row {
      done = runs.bytes[..runs.size - _rest.size]
      line.bytes == spelled_out(done) and count == pending(done)
    }

    prove every at in 0..=runs.size {
      spelled_out(runs.bytes[..at]).size + pending(runs.bytes[..at])
        <= spelled_out(runs.bytes).size + pending(runs.bytes)
    } by {
      only_grows(runs.bytes, at)
    }

    if character.to_digit(10) is some(digit) {
      count = count * 10 + digit
    } else {
      line.add("{character}".repeat(max(count, 1)))
      count = 0
    }

    if line.size + count > slice_width { return none }
  }

  if line.size == slice_width { line } else { none }
}
