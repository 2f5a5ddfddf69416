// Weights, and numbers as people type them.

pub const gram = 1_000_000
pub const max_weight = 1_000_000 * gram  // A tonne. It keeps every product within an i128.

// What a premix brings to the pot is far finer than any weight, so it's counted in picograms.
pub const picograms_per_microgram = 1_000_000

// A weight in micrograms.
pub type Weight = Int where 0 <= it <= max_weight
pub type PositiveWeight = Int where 1 <= it <= max_weight

// Reads a number with a decimal point or a decimal comma, as a count of its last allowed place.
// Returns none if it has a sign, or would have to be rounded.
pub fn read_decimal(text: Str, places: Size) -> Int? {
  if could_be_thousands(text) { return none }
  pointed = text.replace(",", ".")
  (whole, after_point) = pointed.cut('.')
  fraction = after_point else ""
  if whole.is_empty() or fraction.size > places { return none }
  Int.of(try "{whole}{fraction.pad_end(places, '0')}".parse_digits(10))
}

// "2,500" is two and a half in Polish and 2500 in English, and a wrong guess would spoil a batch.
pub fn could_be_thousands(text: Str) -> Bool {
  (whole, some(fraction)) = text.cut(',') else return false
  1 <= whole.size <= 3 and whole[0] != '0' and fraction.size == 3
}

// Reads a number of grams, with or without a "g" joined to it.
pub fn read_weight(text: Str) -> Weight? { Weight.of(try read_decimal(text.trim_suffix("g"), 6)) }

// Writes a count of millionths with no more places than it needs.
pub fn millionths(count: Int) -> Text {
  require count >= 0

  "{count / 1_000_000}.{(count % 1_000_000).zero_pad(6)}".without_trailing_zeros()
}

pub fn grams(weight: Int) -> Text { "{millionths(weight)} g" }
