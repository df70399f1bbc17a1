// Weights and money, and how they're written.

pub type Kg = Decimal(2)

// This is more than Colombia's yearly crop. It keeps a contract's value within an Int.
pub const max_kg: Kg = 1_000_000_000

// The weight of one delivery or one lot.
pub type Weight = Kg where 0 < it <= max_kg

// A price, a premium or a bonus, in whole Colombian pesos for a kilogram.
pub type PerKg = Int where 0 <= it <= 1_000_000_000

// How long a buyer has to pay.
pub type Days = Int where 0 <= it <= 9999

pub type Number = Decimal(2)

// A cupping score, which measures quality.
pub type Score = Number where 0 <= it <= 100

// How far a delivery's weight may be from what was signed, as a percentage of it.
pub type Tolerance = Number where 0 <= it <= 20

// That share of a signed weight, rounded down to a hundredth of a kg.
pub fn margin_of(signed_kg: Weight, tolerance: Tolerance) -> Kg {
  claim 0 <= signed_kg.units * tolerance.units - 10_000 * result.units < 10_000
  claim 0 <= result < signed_kg

  Kg.units(signed_kg.units * tolerance.units / 10_000)
}

// Reads a number such as 1500, 1,500 or 12.5. In Colombia, 1.500 means fifteen hundred and 12,5
// means twelve and a half, so both are refused rather than misread.
fn read_number(word: Str) -> Number? {
  (whole, fraction) = word.cut('.')
  _ = try read_whole(whole)
  if fraction is some(places) and not (is_digits(places) and places.size <= 2) { return none }
  Number.read(word.replace(",", ""))
}

fn read_whole(word: Str) -> Int? {
  digits = word.replace(",", "")
  if not is_digits(digits) { return none }
  if word != digits and (word != digits.with_commas() or word.starts_with("0")) { return none }
  digits.to_int()
}

fn is_digits(word: Str) -> Bool {
  not word.is_empty() and word.bytes.all(byte => byte.is_digit())
}

pub fn read_weight(word: Str) -> Weight? { Weight.of(Kg.units((try read_number(word)).units)) }

pub fn read_score(word: Str) -> Score? { Score.of(try read_number(word)) }

pub fn read_tolerance(word: Str) -> Tolerance? { Tolerance.of(try read_number(word)) }

pub fn read_days(word: Str) -> Days? { Days.of(try read_whole(word)) }

pub fn read_per_kg(word: Str) -> PerKg? { PerKg.of(try read_pesos(word)) }

// Reads a whole number of pesos, which is at least 1.
pub fn read_pesos(word: Str) -> Int? {
  pesos = try read_whole(word)
  if pesos > 0 { pesos } else { none }
}

pub fn kg_text(kg: Kg) -> Text { "{kg.text().without_trailing_zeros().with_commas()} kg" }

pub fn pesos_text(pesos: Int) -> Text { "{pesos.with_commas()} COP" }

test "weights are read with or without commas" {
  expect read_weight("1,500") == 1500
  expect read_weight("1500.25") == 1500.25
  expect read_weight("1,000,000,000") == max_kg
}

test "a weight that could be misread, or is out of range, is refused" {
  word = each(
    "1.500",
    "12,5",
    "1,50",
    "0,500",
    ",500",
    "0",
    "-5",
    "+5",
    "1e3",
    ".5",
    "5.",
    "",
    "1000000000.01",
  )
  expect read_weight(word) is none
}

test "a weight reads back as it's written" (weight: Weight) {
  expect read_weight(kg_text(weight).trim_suffix(" kg")) == weight
}

test "a price is a whole number of pesos" {
  expect read_per_kg("24,000") == 24_000
  expect read_per_kg(each("24.000", "24.5", "0", "-1", "1,000,000,001")) is none
}

test "a margin is rounded down" {
  expect margin_of(500, 2) == 10
  expect margin_of(125.5, 2.5) == 3.13
  expect margin_of(0.49, 2) == 0
  expect margin_of(max_kg, 20) == 200_000_000
}
