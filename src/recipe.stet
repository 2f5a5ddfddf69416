// A recipe, and how much of each ingredient it allows in a batch.
import unicode
import ./lines { Line, Mistake }
import ./quantity { Weight, picograms_per_microgram }

pub const hundred_percent = 10_000
const max_parts = 1_000_000_000 * 1_000_000  // It keeps every product within an i128.

// Millionths of a part. Only their ratios matter.
pub type Parts = Int where 1 <= it <= max_parts

// Hundredths of a percent of the ingredient's own share. At 100% it could be left out.
pub type Tolerance = Int where 0 <= it < hundred_percent

pub data Ingredient { name: Text, parts: Parts, tolerance: Tolerance }

pub type Recipe {
  pub readonly ingredients: List<Ingredient>,
  pub readonly total_parts: Parts,
  pub readonly base: Size?,  // The ingredient that premixes are diluted with.
}
  claim @total_parts == @ingredients.sum(ingredient => ingredient.parts)

// A range of amounts in picograms, with both ends included.
pub data Span { low: Int, high: Int }

pub fn Span.plus(self, other: Span) -> Span {
  Span { low: @low + other.low, high: @high + other.high }
}

pub fn Span.has(self, amount: Int) -> Bool { @low <= amount <= @high }

// The tolerance rule in exact arithmetic: the share that `picograms` has of the batch differs from
// the recipe's share by no more than the tolerance times the recipe's share.
pub spec fn Recipe.allows(self, at: Size, picograms: Int, batch: Int) -> Bool {
  ingredient = @ingredients.get(at) else return false
  wanted = batch * picograms_per_microgram * ingredient.parts
  (picograms * @total_parts - wanted).abs() * hundred_percent <= wanted * ingredient.tolerance
}

// Returns the least and the most of an ingredient that a batch may hold.
pub fn Recipe.allowed(self, at: Size, batch: Weight) -> Span {
  claim every amount: Int {
    (result.low <= amount <= result.high) == @allows(at, amount, batch)
  }

  // However wide its tolerance, an ingredient can't be left out.
  claim if batch > 0 { result.low > 0 }

  ingredient = @ingredients[at]
  wanted = i128(batch) * picograms_per_microgram * ingredient.parts
  whole = i128(@total_parts) * hundred_percent
  Span {
    low: Int((wanted * (hundred_percent - ingredient.tolerance) + whole - 1) / whole),
    high: Int(wanted * (hundred_percent + ingredient.tolerance) / whole),
  }
}

// Returns the picograms of an ingredient in a perfect batch, rounded down.
pub fn Recipe.ideal(self, at: Size, batch: Weight) -> Int {
  Int(i128(batch) * picograms_per_microgram * @ingredients[at].parts / @total_parts)
}

// Returns the smallest batch in which this much of an ingredient is at most `over` its share, or
// none if that's more than a tonne.
pub fn Recipe.batch_holding(self, at: Size, picograms: Int, over: Tolerance) -> Weight? {
  scaled = i128(picograms) * @total_parts * hundred_percent
  divisor = i128(@ingredients[at].parts) * picograms_per_microgram * (hundred_percent + over)
  Weight.of((scaled + divisor - 1) / divisor)
}

pub fn parse(file: Str) -> Recipe {
  var ingredients = List<Ingredient>(), names = Set<Text>(), total_parts = 0, base: Size? = none
  for line in lines.of(file) {
    (ingredient, is_base) = parse_ingredient(line)
    if not names.add(unicode.name_key(ingredient.name)) {
      fail line.mistake("{ingredient.name} is listed twice")
    }

    if is_base {
      if base is not none { fail line.mistake("only one ingredient can be the base") }
      base = ingredients.size
    }

    total_parts += ingredient.parts
    if total_parts > max_parts {
      fail line.mistake("the parts add up to more than 1000000000")
    }

    ingredients.push(ingredient)
  }

  if total_parts == 0 {
    fail Mistake { line: none, message: "there are no ingredients" }
  }

  Recipe { ingredients, total_parts, base }
}

// Returns the ingredient, and whether it's marked as the base.
fn parse_ingredient(line: Line) -> (Ingredient, Bool) {
  line.check_one_entry("within")
  (name, values) = line.entry()
  (parts_text, tolerance_text, is_base) = match values {
    [parts, "within", tolerance] => (parts, tolerance, false)
    [parts, "within", tolerance, "base"] => (parts, tolerance, true)
    else => fail line.mistake("expected a line like `red: 30 within 2%`, and perhaps `base`")
  }

  parts = read_parts(parts_text)
    else fail line.bad_number(parts_text, "parts above 0 and up to 1000000000")
  tolerance = read_tolerance(tolerance_text)
    else fail line.mistake("expected a tolerance from 0% to 99.99%, but found {tolerance_text}")
  (Ingredient { name, parts, tolerance }, is_base)
}

fn read_parts(text: Str) -> Parts? {
  Parts.of(try quantity.read_decimal(text.trim_suffix("g"), 6))
}

fn read_tolerance(text: Str) -> Tolerance? {
  Tolerance.of(try quantity.read_decimal(try text.strip_suffix("%"), 2))
}
