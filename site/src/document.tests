import ./brush { Brush }
import ./deposits { Deposit, random_deposit }
import ./rules/ground { Block }

test "a link gives back the slice, the terms and the price" (
  seed: u64,
  terms: Terms,
  price: Price,
) {
  mine = Mine { ground: random_deposit(seed), terms }
  fragment = Link { document: Document.from_mine(mine), price }.fragment()
  link = Link.from_fragment(fragment) else panic("it should read back")
  expect link.document.mine() == mine and link.price == price
}

// A stroke may begin or end outside the slice.
type Place = Int where -4 <= it < slice_width + 4

test "a link gives back whatever was painted" (strokes: List<(Brush, Place, Place, Place, Place)>) {
  var ground = Deposit.blank.ground()
  for (brush, left, top, right, bottom) in strokes {
    brush.drag(
      edit ground,
      copy ground,
      Block { column: left, row: top / 2 },
      Block { column: right, row: bottom / 2 },
    )
  }

  link = Link { document: Document.from_mine(Mine { ground, terms: Terms {} }), price: 0 }
  expect Link.from_fragment(link.fragment())?.document.mine().ground == ground
}

test "a row is written as runs" {
  expect pack("x...hh_") == "x3.2h_"
  expect unpack("x62.x") == "x{".".repeat(62)}x"
  expect unpack(each("", "x61.x", "x63.x", "99999999999999999999999.", "x62.x1")) is none
}

test "a link that's cut short or altered is refused" {
  link = Link {
    document: Document.from_mine(Mine { ground: Deposit.blank.ground(), terms: Terms {} }),
    price: 9000,
  }

  expect Link.from_fragment(link.fragment().first_bytes(200)) is none
  (from, to) = each(
    ("9000", "-1"),
    (`"rise":10`, `"rise":0`),
    ("x62.x", "x62?x"),
    ("x62.x", "64."),
    (`"64_",`, ""),
  )
  expect Link.from_fragment(codec.base64_url(json.encode(link).replace(from, to))) is none
}
