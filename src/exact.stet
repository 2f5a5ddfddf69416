// What a pot really holds, in exact fractions, as the claims describe it. It calls none of the code
// that the search and its check count with, so a slip there can't hide here too. Keep it that way.
import ./pot { Pot, Premix }
import ./recipe { Recipe }

// Micrograms, as `numerator / denominator`.
pub spec data Fraction { numerator: Int, denominator: Int }

pub spec fn Fraction.plus(self, other: Fraction) -> Fraction {
  Fraction {
    numerator: @numerator * other.denominator + other.numerator * @denominator,
    denominator: @denominator * other.denominator,
  }
}

// The limits are in picograms.
pub spec fn Fraction.is_between(self, low: Int, high: Int) -> Bool {
  low * @denominator <= @numerator * 1_000_000 <= high * @denominator
}

// What the ink in the pot weighs. What stays in a cup isn't part of it.
pub spec fn weight(pot: Pot) -> Int { pot.direct.sum() + pot.premixes.sum(premix => premix.drawn) }

// How much of an ingredient is in the pot, whether it went straight in or through a premix.
pub spec fn content(pot: Pot, at: Int) -> Fraction {
  mixed = brought_by(pot.premixes, at)
  Fraction {
    numerator: (pot.direct.get(at) else 0) * mixed.denominator + mixed.numerator,
    denominator: mixed.denominator,
  }
}

pub spec fn brought_by(premixes: [Premix], at: Int) -> Fraction {
  claim result.denominator > 0

  last = premixes.last() else return Fraction { numerator: 0, denominator: 1 }
  brought_by(premixes[..premixes.size - 1], at).plus(in_dose(last, at))
}

// A dose has the same proportions as its cup. An empty cup brings nothing.
pub spec fn in_dose(premix: Premix, at: Int) -> Fraction {
  Fraction {
    numerator: premix.drawn * (premix.weights.get(at) else 0),
    denominator: max(premix.weights.sum(), 1),
  }
}

// The ingredient's share of the pot differs from its share of the recipe by no more than its
// tolerance, which is in ten-thousandths of the latter.
pub spec fn is_within_tolerance(pot: Pot, recipe: Recipe, at: Int) -> Bool {
  ingredient = recipe.ingredients.get(at) else return false
  held = content(pot, at)
  actual = held.numerator * recipe.ingredients.sum(each => each.parts)
  wanted = held.denominator * weight(pot) * ingredient.parts
  (actual - wanted).abs() * 10_000 <= wanted * ingredient.tolerance
}

pub spec fn is_on_color(pot: Pot, recipe: Recipe) -> Bool {
  every at in 0..recipe.ingredients.size { is_within_tolerance(pot, recipe, at) }
}

pub spec fn overdraws_no_cup(pot: Pot) -> Bool {
  every premix in pot.premixes { premix.drawn <= premix.weights.sum() }
}

// Limits on two fractions add up to limits on their sum.
pub proof fn limits_add(
  a: Fraction,
  b: Fraction,
  a_low: Int,
  a_high: Int,
  b_low: Int,
  b_high: Int,
) {
  require a.denominator > 0 and b.denominator > 0
  require a.is_between(a_low, a_high) and b.is_between(b_low, b_high)
  claim a.plus(b).is_between(a_low + b_low, a_high + b_high)
}
