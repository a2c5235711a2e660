fn pocket(name: Text, price: Price, places: [(Int, Int)]) -> Pocket {
  blocks = places.map(((column, row)) => Block { column, row })
  Pocket { name, blocks, outlook: :joins(price), half_in_at: price }
}

test "tags stay on the slice, and a small pocket gives way to a larger one" {
  pockets = [
    pocket("A", 1000, [(1, 29)]),
    pocket("B", 5000, [(20, 10)]),
    pocket("C", 5200, [(23, 9), (24, 10), (25, 10)]),
  ]

  expect on_slice(pockets, 64, 30).map(((place, it)) => (it.name, place.column, place.row))
    == [("C", 24, 11), ("A", 4, 27)]
  expect along_prices(pockets).map(((price, it)) => (it.name, price)) == [("C", 5200), ("A", 1000)]
}

test "one tag may go over another only if there are two rows between their tops" {
  (row, tags) = each((11, 1), (12, 2))
  pockets = [pocket("A", 1000, [(20, 10)]), pocket("B", 5000, [(23, row)])]
  expect on_slice(pockets, 64, 30).size == tags
}
