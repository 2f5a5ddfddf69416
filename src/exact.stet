// What a pot holds by its shown weights, in exact fractions, as the claims describe it. It calls
// none of the code that the search and its check count with, so a slip there can't hide here too.
// Keep it that way.
import ./pot { Pot, Premix }
import ./recipe { Recipe }

// Micrograms, as `numerator / denominator`.
pub spec data Fraction { numerator: Int, denominator: Int }

pub spec fn Fraction.plus(self, other: Fraction) -> Fraction {
  Fraction {
    numerator: @numerator * other.denominator + other.numerator * @denominator,
    denominator: @denominator * other.denominator,
  }
}

// The limits are in picograms.
pub spec fn Fraction.is_between(self, low: Int, high: Int) -> Bool {
  low * @denominator <= @numerator * 1_000_000 <= high * @denominator
}

// What the ink in the pot weighs. What stays in a cup isn't part of it.
pub spec fn weight(pot: Pot) -> Int {
  pot.direct.sum(each => each.shown) + pot.premixes.sum(premix => premix.drawn.shown)
}

// How much of an ingredient is in the pot, whether it went straight in or through a premix.
pub spec fn content(pot: Pot, at: Int) -> Fraction {
  mixed = brought_by(pot.premixes, at)
  Fraction {
    numerator: (pot.direct.get(at)?.shown else 0) * mixed.denominator + mixed.numerator,
    denominator: mixed.denominator,
  }
}

pub spec fn brought_by(premixes: [Premix], at: Int) -> Fraction {
  claim result.denominator > 0 and result.denominator == common_denominator(premixes)

  last = premixes.last() else return Fraction { numerator: 0, denominator: 1 }
  brought_by(premixes[..premixes.size - 1], at).plus(in_dose(last, at))
}

// A dose has the same proportions as its cup. An empty cup brings nothing.
pub spec fn in_dose(premix: Premix, at: Int) -> Fraction {
  Fraction {
    numerator: premix.drawn.shown * (premix.weights.get(at)?.shown else 0),
    denominator: max(premix.weights.sum(each => each.shown), 1),
  }
}

// The ingredient's share of the pot differs from its share of the recipe by no more than its
// tolerance, which is in ten-thousandths of the latter.
pub spec fn is_within_tolerance(pot: Pot, recipe: Recipe, at: Int) -> Bool {
  ingredient = recipe.ingredients.get(at) else return false
  held = content(pot, at)
  actual = held.numerator * recipe.ingredients.sum(each => each.parts)
  wanted = held.denominator * weight(pot) * ingredient.parts
  (actual - wanted).abs() * 10_000 <= wanted * ingredient.tolerance
}

pub spec fn is_on_color(pot: Pot, recipe: Recipe) -> Bool {
  every at in 0..recipe.ingredients.size { is_within_tolerance(pot, recipe, at) }
}

pub spec fn overdraws_no_cup(pot: Pot) -> Bool {
  every premix in pot.premixes { premix.drawn.shown <= premix.weights.sum(each => each.shown) }
}

// Any cup that more has been drawn from, old or new, still has a tenth of what it was made with.
pub spec fn scrapes_no_cup(before: Pot, after: Pot) -> Bool {
  every at, premix in after.premixes {
    if premix.drawn.shown > (before.premixes.get(at)?.drawn.shown else 0) {
      10 * premix.drawn.shown <= 9 * premix.weights.sum(each => each.shown)
    }
  }
}

// Limits on two fractions add up to limits on their sum.
pub proof fn limits_add(
  a: Fraction,
  b: Fraction,
  a_low: Int,
  a_high: Int,
  b_low: Int,
  b_high: Int,
) {
  require a.denominator > 0 and b.denominator > 0
  require a.is_between(a_low, a_high) and b.is_between(b_low, b_high)
  claim a.plus(b).is_between(a_low + b_low, a_high + b_high)
}

// An amount that lies between two allowed amounts is within tolerance too.
pub proof fn between_allowed_amounts(pot: Pot, recipe: Recipe, at: Size, low: Int, high: Int) {
  require content(pot, at).is_between(low, high)
  require recipe.allows(at, low, weight(pot)) and recipe.allows(at, high, weight(pot))
  claim is_within_tolerance(pot, recipe, at)

  ingredient = recipe.ingredients[at]
  wanted = weight(pot) * ingredient.parts
  limits_scale(
    content(pot, at),
    low,
    high,
    recipe.total_parts * 10_000,
    wanted * (10_000 - ingredient.tolerance),
    wanted * (10_000 + ingredient.tolerance),
  )
}

proof fn limits_scale(amount: Fraction, low: Int, high: Int, factor: Int, least: Int, most: Int) {
  require amount.denominator > 0 and factor > 0 and amount.is_between(low, high)
  require least * 1_000_000 <= low * factor and high * factor <= most * 1_000_000
  claim least * amount.denominator <= amount.numerator * factor <= most * amount.denominator
}

// Premixing neither makes ink nor loses it: what the pot has of each ingredient adds up to what the
// pot weighs.
pub proof fn contents_add_up(pot: Pot) {
  require every premix in pot.premixes { premix.weights.size == pot.direct.size }
  require overdraws_no_cup(pot)

  spec inks = range_list(0, pot.direct.size)
  spec common = common_denominator(pot.premixes)
  claim every at in inks { content(pot, at).denominator == common }
  claim inks.sum(at => content(pot, at).numerator) == weight(pot) * common

  doses_add_up(pot.premixes, pot.direct.size)
  sum_of_multiples(
    inks,
    common,
    at => pot.direct.get(at)?.shown else 0,
    1,
    at => brought_by(pot.premixes, at).numerator,
    at => content(pot, at).numerator,
  )
}

pub spec fn common_denominator(premixes: [Premix]) -> Int {
  last = premixes.last() else return 1
  common_denominator(premixes[..premixes.size - 1]) * max(last.weights.sum(each => each.shown), 1)
}

proof fn doses_add_up(premixes: [Premix], ink_count: Int) {
  require every premix in premixes {
    premix.weights.size == ink_count
      and premix.drawn.shown <= premix.weights.sum(each => each.shown)
  }

  spec inks = range_list(0, ink_count)
  claim inks.sum(at => brought_by(premixes, at).numerator)
    == premixes.sum(premix => premix.drawn.shown) * common_denominator(premixes)

  if premixes.last() is some(last) {
    earlier = premixes[..premixes.size - 1]
    doses_add_up(earlier, ink_count)
    sum_of_multiples(
      inks,
      max(last.weights.sum(each => each.shown), 1),
      at => brought_by(earlier, at).numerator,
      last.drawn.shown * common_denominator(earlier),
      at => last.weights.get(at)?.shown else 0,
      at => brought_by(premixes, at).numerator,
    )
  }
}

proof fn sum_of_multiples(
  items: [Int],
  a: Int,
  f: fn(Int) -> Int,
  b: Int,
  g: fn(Int) -> Int,
  both: fn(Int) -> Int,
) {
  require every item in items { both(item) == a * f(item) + b * g(item) }
  claim items.sum(both) == a * items.sum(f) + b * items.sum(g)
}
