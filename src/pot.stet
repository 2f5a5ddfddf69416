// What has been weighed out so far, and whether its color is right.
import ./amount { Amount }
import ./exact
import ./quantity { PositiveWeight, Weight, picograms_per_microgram }
import ./recipe { Recipe, Span }

// A cup of diluted ink. It's stirred before any is drawn, so every dose has the same strength.
pub data Premix {
  name: Text,
  weights: List<Amount>,  // What went into the cup, for each of the recipe's ingredients.
  drawn: Amount,          // How much of it has gone into the pot.
}

pub data Pot {
  direct: List<Amount>,  // What went straight in, for each of the recipe's ingredients.
  premixes: List<Premix>,
}

pub fn Premix.made(self) -> Int { @weights.sum(weight => weight.shown) }

pub fn Premix.left(self) -> Int { @made() - @drawn.shown }

// Ink is stiff, so no sheet asks for the last tenth of a cup. The readings may still draw on it.
fn Premix.dregs(self) -> Int { @made().ceil_div(10) }

// How much a sheet may still ask for.
pub fn Premix.usable(self) -> Int { max(@left() - @dregs(), 0) }

pub fn Premix.delivers(self, at: Size, dose: Weight) -> Span {
  // Most cups have none of a given ingredient, and adding up a cup isn't free.
  if @weights[at].shown == 0 { return Span { low: 0, high: 0 } }
  portion(dose, @weights[at].shown, @made())
}

// Returns `part / whole` of a dose in picograms, rounded down and up.
pub fn portion(dose: Weight, part: Weight, whole: PositiveWeight) -> Span {
  spec exact_times_whole = dose * picograms_per_microgram * part
  claim result.low * whole <= exact_times_whole < (result.low + 1) * whole
  claim (result.high - 1) * whole < exact_times_whole <= result.high * whole

  scaled = i128(dose) * picograms_per_microgram * part
  Span { low: Int(scaled / whole), high: Int((scaled + whole - 1) / whole) }
}

pub fn Pot.empty(recipe: Recipe) -> Pot {
  Pot { direct: List.filled(recipe.ingredients.size, Amount {}), premixes: [] }
}

pub fn Pot.total(self) -> Int {
  claim result == exact.weight(self)

  @direct.sum(weight => weight.shown) + @premixes.sum(premix => premix.drawn.shown)
}

// Returns the picograms of an ingredient in the pot, with what the premixes brought. The true
// amount is a fraction that lies within the span.
pub fn Pot.content(self, at: Size) -> Span {
  claim exact.content(self, at).is_between(result.low, result.high)

  // Each premix widens the span by a picogram at most.
  claim result.high - result.low <= @premixes.size

  direct = @direct[at].shown * picograms_per_microgram
  var span = Span { low: direct, high: direct }
  for done, premix in @premixes {
    // Apart from what went straight in, the span encloses just what the earlier premixes brought.
    invariant exact.brought_by(@premixes[..done], at)
      .is_between(span.low - direct, span.high - direct)
    invariant span.high - span.low <= done

    dose = premix.delivers(at, premix.drawn.shown)
    proof exact.limits_add(
      exact.brought_by(@premixes[..done], at),
      exact.in_dose(premix, at),
      span.low - direct,
      span.high - direct,
      dose.low,
      dose.high,
    )
    span = span.plus(dose)
  }

  span
}

// Whether every cup that's been drawn on since `before` still has its dregs.
pub fn Pot.leaves_dregs(self, before: Pot) -> Bool {
  claim result == exact.scrapes_no_cup(before, self)

  for at, premix in @premixes {
    drawn_before = before.premixes.get(at)?.drawn.shown else 0  // A new cup isn't there yet.
    if premix.drawn.shown > drawn_before and premix.left() < premix.dregs() { return false }
  }

  true
}

// Every ingredient is within its tolerance, whichever way the premixes' fractions are rounded.
pub spec fn Pot.matches(self, recipe: Recipe) -> Bool {
  every at in 0..recipe.ingredients.size {
    recipe.allows(at, @content(at).low, @total()) and recipe.allows(at, @content(at).high, @total())
  }
}

pub fn Pot.is_on_color(self, recipe: Recipe) -> Bool {
  claim result == @matches(recipe)
  claim if result { exact.is_on_color(self, recipe) }

  total = @total()
  for at in 0..recipe.ingredients.size {
    allowed = recipe.allowed(at, total)
    content = @content(at)
    if not (allowed.has(content.low) and allowed.has(content.high)) { return false }
    proof exact.between_allowed_amounts(self, recipe, at, content.low, content.high)
  }

  true
}
