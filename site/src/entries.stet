// Reads the numbers that a person types, with or without their $, % or Mt.
import ./rules/terms {
  Capacity, Discount, Grade, Hundredths, Price, Rate, Recovery, max_capacity, max_discount,
  max_grade, max_price, max_rate, min_capacity,
}

// `wanted` describes what the field takes.
pub data BadEntry { wanted: Text }

pub fn price(typed: Str) -> Price {
  if whole(bare(typed, "$")) is some(number) and Price.of(number) is some(valid) { return valid }
  fail BadEntry { wanted: "a whole number from 0 to {max_price.with_commas()}" }
}

pub fn recovery(typed: Str) -> Recovery {
  if whole(bare(typed, "%")) is some(number) and Recovery.of(number) is some(valid) { return valid }
  fail BadEntry { wanted: "a whole number from 0 to 100" }
}

pub fn rate(typed: Str) -> Rate {
  if hundredths(bare(typed, "$")) is some(number) and Rate.of(number) is some(valid) {
    return valid
  }

  fail BadEntry { wanted: "a number from 0 to {max_rate}, with up to two decimals" }
}

pub fn grade(typed: Str) -> Grade {
  if hundredths(bare(typed, "%")) is some(number) and Grade.of(number) is some(valid) {
    return valid
  }

  fail BadEntry { wanted: "a number from 0 to {max_grade}, with up to two decimals" }
}

pub fn capacity(typed: Str) -> Capacity {
  if hundredths(bare(typed, "Mt")) is some(number) and Capacity.of(number) is some(valid) {
    return valid
  }

  fail BadEntry {
    wanted: "a number from {min_capacity} to {max_capacity}, with up to two decimals",
  }
}

pub fn discount(typed: Str) -> Discount {
  if whole(bare(typed, "%")) is some(number) and Discount.of(number) is some(valid) { return valid }
  fail BadEntry { wanted: "a whole number from 0 to {max_discount}" }
}

// Takes the field's own unit off one end.
fn bare(typed: Str, unit: Str) -> Str {
  text = typed.trim()
  (text.strip_prefix(unit) else text.strip_suffix(unit) else text).trim()
}

// A comma has to mark the thousands, since "9,5" isn't 95.
fn whole(text: Str) -> Int? {
  number = try text.replace(",", "").to_int()
  if text.has(',') and text != number.with_commas() { none } else { number }
}

// Some phones offer only a comma for the decimal point.
fn hundredths(typed: Str) -> Hundredths? {
  text = typed.replace(",", ".")
  (_, decimals) = text.cut('.')
  if (decimals?.size else 0) > 2 { return none }
  Hundredths.read(text)
}

expect price(each("9000", " $9,000 ")) == 9000
expect price(each("", "9,5", "90.5", "-1", "20001")) fails BadEntry { .. }
expect rate(each("0.5", ".5", "0,50", "$0.5")) == 0.50
expect rate(each("1,000", "1.234", "-1", "500.01", ".")) fails BadEntry { .. }
expect grade("1.25%") == 1.25 and recovery("100 %") == 100
expect capacity("0.1") == 0.10 and capacity("20 Mt") == 20 and discount("30%") == 30
expect capacity(each("0.09", "20.01", "0.125", "$1", "1%")) fails BadEntry { .. }
expect discount(each("31", "7.5", "7,5", "-1", "$5")) fails BadEntry { .. }
