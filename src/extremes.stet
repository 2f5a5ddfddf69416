// The least and the greatest share of the pot that an ingredient could truly have, however the
// balances' errors fall. They're exact fractions, since a pot that's just on a limit is safe.
part extremes_proof

import big { Integer }
import ./amount { Amount }
import ./exact { Fraction }
import ./pot { Pot, Premix }
import ./recipe { Recipe, hundred_percent }
import ./truth { TrueCup, Truth }

pub data Share { part: Integer, whole: Integer }

pub fn Share.of(part: i128, whole: i128) -> Share {
  claim result.part.value() == part and result.whole.value() == whole

  Share { part: Integer.from_i128(part), whole: Integer.from_i128(whole) }
}

fn Share.exceeds(self, other: Share) -> Bool {
  claim result == (@part.value() * other.whole.value() > other.part.value() * @whole.value())

  @part.mul(other.whole).compare(other.part.mul(@whole)) > 0
}

fn Share.negated(self) -> Share {
  claim result.part.value() == -@part.value() and result.whole.value() == @whole.value()

  Share { part: @part.neg(), whole: @whole }
}

// What some ink may truly weigh.
data Range { least: i128, most: i128 } where 0 <= least <= most

fn range_of(amount: Amount) -> Range {
  Range { least: amount.shown - amount.under, most: amount.shown + amount.over }
}

fn all_but(amounts: [Amount], at: Size) -> Range {
  claim at < amounts.size
  claim result.least == least_of(amounts) - (amounts[at].shown - amounts[at].under)
  claim result.most == most_of(amounts) - (amounts[at].shown + amounts[at].over)

  own = range_of(amounts[at])
  Range {
    least: amounts.sum(amount => i128(amount.shown - amount.under)) - own.least,
    most: amounts.sum(amount => amount.shown + amount.over) - own.most,
  }
}

// Something that went into the pot, and the share of it that is one ingredient.
data Pour { weight: Range, strength: Share }

// Whether every ingredient is within its tolerance, however the errors fall.
pub fn is_safe(pot: Pot, recipe: Recipe) -> Bool {
  claim if result { truth.is_safe(pot, recipe) }

  for at in 0..recipe.ingredients.size {
    if not is_safe_at(pot, recipe, at) { return false }
  }

  true
}

fn is_safe_at(pot: Pot, recipe: Recipe, at: Size) -> Bool {
  claim every fallen: Truth {
    if result and fallen.could_be(pot) { fallen.is_within_tolerance(recipe, at) }
  }

  ingredient = recipe.ingredients[at]
  whole = i128(recipe.total_parts) * hundred_percent
  least = Share.of(i128(ingredient.parts) * (hundred_percent - ingredient.tolerance), whole)
  most = Share.of(i128(ingredient.parts) * (hundred_percent + ingredient.tolerance), whole)
  low = lowest(pot, at)
  high = highest(pot, at)
  if least.exceeds(low) or high.exceeds(most) { return false }

  prove every fallen: Truth {
    if fallen.could_be(pot) { fallen.is_within_tolerance(recipe, at) }
  } by {
    weight_is_not_negative(pot, fallen)
    limit_widens(
      -fallen.content(at),
      fallen.weight(),
      -low.part.value(),
      low.whole.value(),
      -least.part.value(),
      whole,
    )
    limit_widens(
      fallen.content(at),
      fallen.weight(),
      high.part.value(),
      high.whole.value(),
      most.part.value(),
      whole,
    )
  }

  true
}

pub fn highest(pot: Pot, at: Size) -> Share {
  claim result.whole.value() > 0
  claim every fallen: Truth {
    if fallen.could_be(pot) {
      fallen.content(at) * result.whole.value() <= result.part.value() * fallen.weight()
    }
  }

  greatest_signed(pot, at, 1)
}

// The least share is the greatest one with every sign changed.
pub fn lowest(pot: Pot, at: Size) -> Share {
  claim result.whole.value() > 0
  claim every fallen: Truth {
    if fallen.could_be(pot) {
      fallen.content(at) * result.whole.value() >= result.part.value() * fallen.weight()
    }
  }

  greatest_signed(pot, at, -1).negated()
}

type Sign = Int where it == 1 or it == -1

fn greatest_signed(pot: Pot, at: Size, sign: Sign) -> Share {
  claim result.whole.value() > 0
  claim every fallen: Truth {
    if fallen.could_be(pot) {
      sign * fallen.content(at) * result.whole.value() <= result.part.value() * fallen.weight()
    }
  }

  all = pours(pot, at, sign)
  share = greatest(all)
  prove every fallen: Truth {
    if fallen.could_be(pot) {
      sign * fallen.content(at) * share.whole.value() <= share.part.value() * fallen.weight()
    }
  } by {
    no_truth_is_above(pot, at, sign, all, share.part.value(), share.whole.value(), fallen)
  }

  share
}

fn pours(pot: Pot, at: Size, sign: Sign) -> List<Pour> {
  claim are_pours_of(result, pot, at, sign)

  var found: List<Pour> = [
    Pour { weight: range_of(pot.direct[at]), strength: Share.of(sign, 1) },
    Pour { weight: all_but(pot.direct, at), strength: Share.of(0, 1) },
  ]

  for premix in pot.premixes {
    strength = if sign > 0 { strongest(premix, at) } else { weakest(premix, at).negated() }
    found.push(Pour { weight: range_of(premix.drawn), strength })
  }

  found
}

fn strongest(premix: Premix, at: Size) -> Share {
  claim at < premix.weights.size
  claim is_strongest(result.part.value(), result.whole.value(), premix, at)

  ink = range_of(premix.weights[at]).most
  if ink == 0 { return Share.of(0, 1) }
  Share.of(ink, ink + all_but(premix.weights, at).least)
}

// A cup that has nothing else in it is all ink, however little it truly holds.
fn weakest(premix: Premix, at: Size) -> Share {
  claim at < premix.weights.size
  claim is_weakest(result.part.value(), result.whole.value(), premix, at)

  ink = range_of(premix.weights[at]).least
  rest = all_but(premix.weights, at).most
  if rest == 0 { return Share.of(1, 1) }
  if ink == 0 { return Share.of(0, 1) }
  Share.of(ink, ink + rest)
}

// A pour raises the share just if it's stronger than the pot, which depends on the other pours. So
// each round tilts them against the last round's share, until that gains nothing.
fn greatest(pours: [Pour]) -> Share {
  proved require every pour in pours { pour.strength.whole.value() > 0 }
  claim result.whole.value() > 0
  claim excess(pours, result.part.value(), result.whole.value()).numerator <= 0

  var share = Share.of(-1, 1)
  loop {
    next = tilted(pours, share)
    if not next.exceeds(share) { return share }
    share = next
  }
}

// Returns the pot's share when the pours that are stronger than `share` are heavy, and the others
// are light.
fn tilted(pours: [Pour], share: Share) -> Share {
  proved require every pour in pours { pour.strength.whole.value() > 0 }
  spec part = share.part.value()
  spec whole = share.whole.value()
  claim result.whole.value() > 0 or (result.whole.value() == 0 and result.part.value() == 0)
  claim excess(pours, part, whole).numerator
    == result.part.value() * whole - part * result.whole.value()

  var ink = Share.of(0, 1), total: i128 = 0
  for done, pour in pours {
    invariant ink.whole.value() > 0 and (total > 0 or (total == 0 and ink.part.value() == 0))
    invariant excess(pours[..done], part, whole) == Fraction {
      numerator: ink.part.value() * whole - part * ink.whole.value() * total,
      denominator: ink.whole.value(),
    }

    weight = if pour.strength.exceeds(share) { pour.weight.most } else { pour.weight.least }
    brought = pour.strength.part.mul(Integer.from_i128(weight))
    ink = Share {
      part: ink.part.mul(pour.strength.whole).add(brought.mul(ink.whole)),
      whole: ink.whole.mul(pour.strength.whole),
    }

    total += weight
  }

  Share { part: ink.part, whole: ink.whole.mul(Integer.from_i128(total)) }
}
