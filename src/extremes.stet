// The least and the greatest share of the pot that an ingredient could truly have, however the
// balances' errors fall. They're exact fractions, since a pot that's just on a limit is safe.
import big { Integer }
import ./amount { Amount }
import ./pot { Pot, Premix }
import ./recipe { Recipe, hundred_percent }

pub data Share { part: Integer, whole: Integer }

pub fn Share.of(part: i128, whole: i128) -> Share {
  Share { part: Integer.from_i128(part), whole: Integer.from_i128(whole) }
}

fn Share.exceeds(self, other: Share) -> Bool {
  @part.mul(other.whole).compare(other.part.mul(@whole)) > 0
}

fn Share.negated(self) -> Share { Share { part: @part.neg(), whole: @whole } }

// What some ink may truly weigh.
data Range { least: i128, most: i128 }

fn range_of(amount: Amount) -> Range {
  Range { least: amount.shown - amount.under, most: amount.shown + amount.over }
}

fn all_but(amounts: [Amount], at: Size) -> Range {
  own = range_of(amounts[at])
  Range {
    least: amounts.sum(amount => range_of(amount).least) - own.least,
    most: amounts.sum(amount => range_of(amount).most) - own.most,
  }
}

// Something that went into the pot, and the share of it that is one ingredient.
data Pour { weight: Range, strength: Share }

// Whether every ingredient is within its tolerance, however the errors fall.
pub fn is_safe(pot: Pot, recipe: Recipe) -> Bool {
  whole = i128(recipe.total_parts) * hundred_percent
  for at, ingredient in recipe.ingredients {
    least = Share.of(i128(ingredient.parts) * (hundred_percent - ingredient.tolerance), whole)
    most = Share.of(i128(ingredient.parts) * (hundred_percent + ingredient.tolerance), whole)
    if least.exceeds(lowest(pot, at)) or highest(pot, at).exceeds(most) { return false }
  }

  true
}

pub fn highest(pot: Pot, at: Size) -> Share {
  greatest(pours(pot, at, Share.of(1, 1), premix => strongest(premix, at)))
}

// The least share is the greatest one with every sign changed.
pub fn lowest(pot: Pot, at: Size) -> Share {
  greatest(pours(pot, at, Share.of(-1, 1), premix => weakest(premix, at).negated())).negated()
}

fn pours(pot: Pot, at: Size, undiluted: Share, strength: fn(Premix) -> Share) -> List<Pour> {
  var found: List<Pour> = [
    Pour { weight: range_of(pot.direct[at]), strength: undiluted },
    Pour { weight: all_but(pot.direct, at), strength: Share.of(0, 1) },
  ]

  for premix in pot.premixes {
    found.push(Pour { weight: range_of(premix.drawn), strength: strength(premix) })
  }

  found
}

fn strongest(premix: Premix, at: Size) -> Share {
  ink = range_of(premix.weights[at]).most
  if ink == 0 { return Share.of(0, 1) }
  Share.of(ink, ink + all_but(premix.weights, at).least)
}

// A cup that has nothing else in it is all ink, however little it truly holds.
fn weakest(premix: Premix, at: Size) -> Share {
  ink = range_of(premix.weights[at]).least
  rest = all_but(premix.weights, at).most
  if rest == 0 { return Share.of(1, 1) }
  if ink == 0 { return Share.of(0, 1) }
  Share.of(ink, ink + rest)
}

// A pour raises the share just if it's stronger than the pot, which depends on the other pours. So
// each round tilts them against the last round's share, until that gains nothing.
fn greatest(pours: [Pour]) -> Share {
  var share = Share.of(-1, 1)
  loop {
    next = tilted(pours, share)
    if not next.exceeds(share) { return share }
    share = next
  }
}

// Returns the pot's share when the pours that are stronger than `share` are heavy, and the others
// are light.
fn tilted(pours: [Pour], share: Share) -> Share {
  var ink = Share.of(0, 1), total: i128 = 0
  for pour in pours {
    weight = if pour.strength.exceeds(share) { pour.weight.most } else { pour.weight.least }
    brought = pour.strength.part.mul(Integer.from_i128(weight))
    ink = Share {
      part: ink.part.mul(pour.strength.whole).add(brought.mul(ink.whole)),
      whole: ink.whole.mul(pour.strength.whole),
    }

    total += weight
  }

  Share { part: ink.part, whole: ink.whole.mul(Integer.from_i128(total)) }
}
