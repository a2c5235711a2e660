// A mine as text, to keep in the browser or to send in a link.
import codec
import json { Json }
import ./deposits { slice_height, slice_width }
import ./rules/ground { Ground }
import ./rules/mine { Mine }
import ./rules/terms { Price, Terms }

// Each row is a list of runs, so "x3.2h" is a protected block, three of waste and two of high
// grade.
pub data Document { rows: List<Text>, terms: Terms } where read_ground(rows) is not none

pub Document is Json

pub fn Document.from_mine(mine: Mine) -> Document {
  Document { rows: mine.ground.lines().map(line => pack(line)), terms: mine.terms }
}

pub fn Document.mine(self) -> Mine {
  Mine { ground: read_ground(@rows) else panic("a document's rows can be read"), terms: @terms }
}

pub data Link { document: Document, price: Price }

Link is Json

// The part of an address that follows its #.
pub fn Link.fragment(self) -> Text { codec.base64_url(json.encode(self)) }

pub fn Link.from_fragment(fragment: Str) -> Link? {
  bytes = try codec.from_base64_exact(fragment, codec.base64_url_safe)
  json.try_decode<Link>(try bytes.utf8())
}

fn read_ground(rows: [Text]) -> Ground? {
  if rows.size != slice_height { return none }
  var lines = List<Text>()
  for row in rows { lines.push(try unpack(row)) }
  Ground.from_lines(lines)
}

fn pack(line: Str) -> Text {
  var runs = "", count = 0
  for at, letter in line.bytes {
    count += 1
    if line.bytes.get(at + 1) == letter { continue }
    runs.add(if count == 1 { "{Char(letter)}" } else { "{count}{Char(letter)}" })
    count = 0
  }

  runs
}

// Returns none unless the runs just fill a row.
fn unpack(runs: Str) -> Text? {
  var line = "", count = 0
  for character in runs.chars {
    if character.to_digit(10) is some(digit) {
      count = count * 10 + digit
    } else {
      line.add("{character}".repeat(max(count, 1)))
      count = 0
    }

    if line.size + count > slice_width { return none }
  }

  if line.size == slice_width { line } else { none }
}
