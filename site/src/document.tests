import ./brush { Brush }
import ./deposits { Deposit, random_deposit }
import ./rules/ground { Block }

test "a link gives back the slice, the terms, the price and the hold" (
  seed: u64,
  terms: Terms,
  price: Price,
  best_at: Price?,
) {
  mine = Mine { ground: random_deposit(seed), terms }
  fragment = Link { document: Document.from_mine(mine), price, best_at }.fragment()
  link = Link.from_fragment(fragment) else panic("it should read back")
  expect link.document.mine() == mine and link.price == price and link.best_at == best_at
}

// A stroke may begin or end outside the slice.
type Place = Int where -4 <= it < slice_width + 4

test "a link gives back whatever was painted" (strokes: List<(Brush, Place, Place, Place, Place)>) {
  var ground = Deposit.blank.ground()
  for (brush, left, top, right, bottom) in strokes {
    brush.drag(
      edit ground,
      copy ground,
      Block { column: left, row: top / 2 },
      Block { column: right, row: bottom / 2 },
    )
  }

  link = Link { document: Document.from_mine(Mine { ground, terms: Terms {} }), price: 0 }
  expect Link.from_fragment(link.fragment())?.document.mine().ground == ground
}

test "a row is written as runs" {
  expect pack("x...hh_") == "x3.2h_"
  expect unpack("x62.x") == "x{".".repeat(62)}x"
  expect unpack(each("", "x61.x", "x63.x", "99999999999999999999999.", "x62.x1")) is none
}

test "a link that's cut short or altered is refused" {
  link = Link {
    document: Document.from_mine(Mine { ground: Deposit.blank.ground(), terms: Terms {} }),
    price: 9000,
  }

  expect Link.from_fragment(link.fragment().first_bytes(200)) is none
  (from, to) = each(
    ("9000", "-1"),
    ("9000", `9000,"held":20001`),
    (`"rise":10`, `"rise":0`),
    (`"rock_a_year":0.50`, `"rock_a_year":0.09`),
    (`"ore_a_year":0.15`, `"ore_a_year":0`),
    (`"discount":10`, `"discount":31`),
    (`"keeps_digging":false`, `"keeps_digging":"yes"`),
    ("x62.x", "x62?x"),
    ("x62.x", "64."),
    (`"64_",`, ""),
  )
  expect Link.from_fragment(codec.base64_url(json.encode(link).replace(from, to))) is none
}

// Links are out in the world for good, and a save is the same document. A round trip would still
// pass if the format changed, so this one is written out.
const sent_link = [
  "eyJkb2N1bWVudCI6eyJyb3dzIjpbIjY0XyIsIjY0XyIsIjY0XyIsIjY0XyIsIjIwXzUuMzlfIiwieDUwLjR4OC54",
  "IiwieDkubG1oYjQ5LngiLCJ4NjIueCIsIng2Mi54IiwieDYyLngiLCJ4NjIueCIsIng2Mi54IiwieDYyLngiLCJ4",
  "NjIueCIsIng2Mi54IiwieDYyLngiLCJ4NjIueCIsIng2Mi54IiwieDYyLngiLCJ4NjIueCIsIng2Mi54IiwieDYy",
  "LngiLCJ4NjIueCIsIng2Mi54IiwieDYyLngiLCJ4NjIueCIsIng2Mi54IiwieDYyLngiLCJ4NjIueCIsIng2Mi54",
  "Il0sInRlcm1zIjp7Im1pbmluZyI6Mi43NSwiaGF1bGluZyI6MC4yMCwicHJvY2Vzc2luZyI6MTEuMDAsInJlY292",
  "ZXJ5Ijo4MywicmlzZSI6MTMsImxvdyI6MC4zMCwibWVkaXVtIjowLjY1LCJoaWdoIjoxLjEwLCJib25hbnphIjoy",
  "LjQwfX0sInByaWNlIjoxMjM0NX0",
].join("")

test "a link that has already been sent still means the same" {
  link = Link.from_fragment(sent_link) else panic("it should be read")
  (ground, terms) = (link.document.mine().ground, link.document.mine().terms)
  expect link.price == 12_345 and link.best_at is none
  expect terms == Terms {
    mining: 2.75,
    hauling: 0.20,
    processing: 11,
    recovery: 83,
    rise: 13,
    low: 0.30,
    medium: 0.65,
    high: 1.10,
    bonanza: 2.40,
    // The link is older than these.
    rock_a_year: 0.50,
    ore_a_year: 0.15,
    discount: 10,
    keeps_digging: false,
  }

  expect [9, 10, 11, 12, 13].map(column => ground.at(Block { column, row: 6 }))
    == [:waste, :low, :medium, :high, :bonanza]
  expect ground.at(Block { column: 51, row: 5 }) == :protected
  expect ground.surface(19) == 5 and ground.surface(20) == 4
}

test "a damaged link is refused, or gives a slice that can be saved" (place: u16, byte: u8) {
  var bytes = codec.from_base64_exact(sent_link, codec.base64_url_safe) else panic("it's base64")
  bytes[Int(place) % bytes.size] = byte
  mine = Link.from_fragment(codec.base64_url(bytes))?.document.mine()
  expect mine is none or mine.map(it => Document.from_mine(it).mine()) == mine
}
