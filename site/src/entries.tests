type Kind = price | rate | grade | recovery
type Number = Int where 0 <= it <= 20

// The number that a field takes a text for, in hundredths.
fn taken(kind: Kind, typed: Str) -> Int? {
  match kind {
    :price => (try price.read(typed)) * 100
    :rate => rate.read(typed)?.units
    :grade => grade.read(typed)?.units
    :recovery => (try recovery.read(typed)) * 100
  }
}

test "a number may have its own unit at one end, and no other sign" (
  kind: Kind,
  number: Number,
  place: u8,
) {
  (sign, digits) = (each("$", "%"), "{number}")
  at = Int(place) % (digits.size + 1)
  unit = if kind is :price | :rate { "$" } else { "%" }
  is_in_place = sign == unit and (at == 0 or at == digits.size)
  expect taken(kind, "{digits[..at]}{sign}{digits[at..]}")
    == if is_in_place { number * 100 } else { none }
  expect taken(kind, digits) == number * 100
}
