// Reads the numbers that a person types, with or without their $, % or Mt.
import ./rules/terms {
  Capacity, Discount, Grade, Hundredths, Price, Rate, Recovery, max_capacity, max_discount,
  max_grade, max_price, max_rate, min_capacity,
}

// A kind of number, as a field takes it. `wanted` describes that, for when `read` gives none.
pub data Entry<T> { unit: Text, wanted: Text, read: fn(Str) -> T? }

pub const price = whole<Price>("$/t", "0 to {max_price.with_commas()}", Price.of)
pub const recovery = whole<Recovery>("%", "0 to 100", Recovery.of)
pub const discount = whole<Discount>("%", "0 to {max_discount}", Discount.of)
pub const rate = decimal<Rate>("$/t", "0 to {max_rate}", Rate.of)
pub const grade = decimal<Grade>("%", "0 to {max_grade}", Grade.of)
pub const capacity = decimal<Capacity>("Mt", "{min_capacity} to {max_capacity}", Capacity.of)

// `in_range` gives none for a number that's outside `range`.
fn whole<T>(unit: Str, range: Str, take in_range: fn(Int) -> T?) -> Entry<T> {
  Entry<T> { unit, wanted: "a whole number from {range}", read: read_whole(_, unit, in_range) }
}

fn decimal<T>(unit: Str, range: Str, take in_range: fn(Hundredths) -> T?) -> Entry<T> {
  Entry<T> {
    unit,
    wanted: "a number from {range}, with up to two decimals",
    read: read_decimal(_, unit, in_range),
  }
}

// A comma has to mark the thousands, since "9,5" isn't 95.
fn read_whole<T>(typed: Str, unit: Str, in_range: fn(Int) -> T?) -> T? {
  text = bare(typed, unit)
  number = try text.replace(",", "").to_int()
  if text.has(',') and text != number.with_commas() { none } else { in_range(number) }
}

// Some phones offer only a comma for the decimal point.
fn read_decimal<T>(typed: Str, unit: Str, in_range: fn(Hundredths) -> T?) -> T? {
  text = bare(typed, unit).replace(",", ".")
  (_, decimals) = text.cut('.')
  if (decimals?.size else 0) > 2 { return none }
  in_range(try Hundredths.read(text))
}

// Takes the field's own sign off one end. That of "$/t" is "$".
fn bare(typed: Str, unit: Str) -> Str {
  (text, (sign, _)) = (typed.trim(), unit.cut('/'))
  (text.strip_prefix(sign) else text.strip_suffix(sign) else text).trim()
}

expect price.read(each("9000", " $9,000 ")) == 9000
expect price.read(each("", "9,5", "90.5", "-1", "20001")) is none
expect rate.read(each("0.5", ".5", "0,50", "$0.5")) == 0.50
expect rate.read(each("1,000", "1.234", "-1", "500.01", ".")) is none
expect grade.read("1.25%") == 1.25 and recovery.read("100 %") == 100
expect capacity.read("0.1") == 0.10 and capacity.read("20 Mt") == 20 and discount.read("30%") == 30
expect capacity.read(each("0.09", "20.01", "0.125", "$1", "1%")) is none
expect discount.read(each("31", "7.5", "7,5", "-1", "$5")) is none
