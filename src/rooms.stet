// How much of an ingredient a pot needs, and has room for, if it's to end safe. This only guides
// the search, so it counts in floats. The plan that's found is checked in exact fractions.
import ./amount { Amount }
import ./pot { Pot, Premix }
import ./recipe { Recipe, hundred_percent }

// How many micrograms lighter or heavier than shown some loads may be.
pub data Spread { under: F64 = 0.0, over: F64 = 0.0 }

pub fn Spread.of(amount: Amount) -> Spread {
  Spread { under: F64(amount.under), over: F64(amount.over) }
}

pub fn Spread.part_of(weight: Int, error: F64) -> Spread {
  Spread { under: F64(weight) * error, over: F64(weight) * error }
}

pub fn Spread.sum(spreads: [Spread]) -> Spread {
  Spread { under: spreads.sum(each => each.under), over: spreads.sum(each => each.over) }
}

pub fn Spread.plus(self, other: Spread) -> Spread {
  Spread { under: @under + other.under, over: @over + other.over }
}

pub fn Spread.minus(self, other: Spread) -> Spread {
  Spread { under: @under - other.under, over: @over - other.over }
}

pub fn Spread.covering(self, other: Spread) -> Spread {
  Spread { under: max(@under, other.under), over: max(@over, other.over) }
}

pub fn Spread.covers(self, other: Spread) -> Bool { @covering(other) == self }

// The least and the most of a mixture that may truly be the ingredient, from 0 to 1.
pub data Purity { least: F64, most: F64 }

pub const pure = Purity { least: 1.0, most: 1.0 }
pub const foreign = Purity { least: 0.0, most: 0.0 }

pub fn Purity.of(ink: Int, ink_spread: Spread, rest: Int, rest_spread: Spread) -> Purity {
  if ink == 0 { return foreign }
  if rest == 0 { return pure }

  least = F64(ink) - ink_spread.under
  most = F64(ink) + ink_spread.over
  Purity {
    least: least / (least + (F64(rest) + rest_spread.over)),
    most: most / (most + (F64(rest) - rest_spread.under)),
  }
}

pub fn Purity.middle(self) -> F64 { (@least + @most) / 2.0 }

pub fn Purity.of_the_rest(self) -> Purity { Purity { least: 1.0 - @most, most: 1.0 - @least } }

// An ingredient's share has to stay from `low` to `high`. It does, however the errors fall, if it
// gets from `least` to `most` more micrograms with no error.
pub data Room { low: F64, high: F64, least: F64 = 0.0, most: F64 = 0.0 }

// Returns each ingredient's room after what's in the pot, before any total is allowed for.
pub fn in_pot(pot: Pot, recipe: Recipe) -> List<Room> {
  var rooms = recipe.ingredients.map(ingredient => {
    share = F64(ingredient.parts) / F64(recipe.total_parts) / F64(hundred_percent)
    Room {
      low: share * F64(hundred_percent - ingredient.tolerance),
      high: min(share * F64(hundred_percent + ingredient.tolerance), 1.0),
    }
  })

  direct = Spread.sum(pot.direct.map(amount => Spread.of(amount)))
  for at, amount in pot.direct {
    own = Spread.of(amount)
    rooms[at] = rooms[at].after(amount.shown, own, pure).after(0, direct.minus(own), foreign)
  }

  for premix in pot.premixes {
    for at, purity in purities_in(premix) {
      rooms[at] = rooms[at].after(premix.drawn.shown, Spread.of(premix.drawn), purity)
    }
  }

  rooms
}

// Returns how much of a cup may truly be each ingredient.
pub fn purities_in(premix: Premix) -> List<Purity> {
  made = premix.made()
  in_cup = Spread.sum(premix.weights.map(amount => Spread.of(amount)))
  premix.weights.map(amount => {
    own = Spread.of(amount)
    Purity.of(amount.shown, own, made - amount.shown, in_cup.minus(own))
  })
}

// Far more than the floats' rounding, as a part of an ingredient's amount.
pub const rounding = 1e-14

// Allows for the pot's final shown weight. With a `leeway` of `rounding`, whatever is exactly on a
// limit fits, and with its negative, whatever fits is surely safe.
pub fn Room.in_total(self, total: Int, leeway: F64) -> Room {
  Room {
    ..self,
    least: @least + @low * F64(total) * (1.0 - leeway),
    most: @most + @high * F64(total) * (1.0 + leeway),
  }
}

// Takes a pour out of the room. An error in its weight changes the total too, so it moves the share
// only as far as the pour's purity is from the limit.
pub fn Room.after(self, weight: Int, spread: Spread, purity: Purity) -> Room {
  below = purity.least - @low
  above = purity.most - @high
  Room {
    ..self,
    least: @least - F64(weight) * purity.least + max(spread.under * below, -spread.over * below),
    most: @most - F64(weight) * purity.most - max(spread.over * above, -spread.under * above),
  }
}

// Whether the ingredient is safe with nothing more added.
pub fn Room.is_filled(self) -> Bool { @least <= 0.0 <= @most }

// Whether any additions could fill every room, if they had no steps and each were off by just this
// part of its weight. Real loads and premixes do no better, so this rules out most totals quickly.
pub fn could_fill(rooms: [Room], total: Int, added: Int, error: F64) -> Bool {
  var all_least = 0.0, all_most = 0.0
  for each in rooms {
    room = each.in_total(total, rounding).after(0, Spread.part_of(added, error), foreign)

    // What's added of this ingredient is its own error, and no longer the others'.
    least = max(room.least / (1.0 - error * (1.0 - 2.0 * room.low)), 0.0)
    most = room.most / (1.0 + error * (1.0 - 2.0 * room.high))
    if least > most { return false }
    all_least += least
    all_most += most
  }

  all_least <= F64(added) <= all_most
}
