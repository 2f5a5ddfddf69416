// One way that the balances' errors may fall, as the claims describe it. It calls none of the code
// that works out the extremes, so a slip there can't hide here too. Keep it that way.
import ./amount { Amount }
import ./pot { Pot, Premix }
import ./recipe { Recipe }

// What everything truly weighs, in units of which `scale` make a microgram. The units may be as
// small as it takes for every weight to be a whole number of them.
pub spec data Truth { scale: Int, direct: [Int], cups: [TrueCup] }

// `brought` is how much of each ingredient was in the dose.
pub spec data TrueCup { weights: [Int], dose: Int, brought: [Int] }

pub spec fn Truth.could_be(self, pot: Pot) -> Bool {
  @scale > 0
    and may_all_weigh(pot.direct, @direct, @scale)
    and @cups.size == pot.premixes.size
    and every at, cup in @cups { cup.could_be(pot.premixes[at], @scale) }
}

// A dose has its cup's true strength, and an empty cup gives none.
pub spec fn TrueCup.could_be(self, premix: Premix, scale: Int) -> Bool {
  may_all_weigh(premix.weights, @weights, scale)
    and may_weigh(premix.drawn, @dose, scale)
    and (@weights.sum() > 0 or @dose == 0)
    and @brought.size == @weights.size
    and every at, ink in @brought {
      0 <= ink <= @dose and ink * @weights.sum() == @dose * @weights[at]
    }
}

pub spec fn may_all_weigh(amounts: [Amount], weights: [Int], scale: Int) -> Bool {
  weights.size == amounts.size
    and every at, amount in amounts { may_weigh(amount, weights[at], scale) }
}

pub spec fn may_weigh(amount: Amount, weight: Int, scale: Int) -> Bool {
  (amount.shown - amount.under) * scale <= weight <= (amount.shown + amount.over) * scale
}

pub spec fn Truth.weight(self) -> Int { @direct.sum() + @cups.sum(cup => cup.dose) }

pub spec fn Truth.content(self, at: Int) -> Int {
  (@direct.get(at) else 0) + @cups.sum(cup => cup.brought.get(at) else 0)
}

// The tolerance is in ten-thousandths of the ingredient's share of the recipe.
pub spec fn Truth.is_within_tolerance(self, recipe: Recipe, at: Int) -> Bool {
  ingredient = recipe.ingredients.get(at) else return false
  actual = @content(at) * recipe.ingredients.sum(each => each.parts)
  wanted = @weight() * ingredient.parts
  (actual - wanted).abs() * 10_000 <= wanted * ingredient.tolerance
}

// Every ingredient is truly within its tolerance, however the errors fall.
pub spec fn is_safe(pot: Pot, recipe: Recipe) -> Bool {
  every at in 0..recipe.ingredients.size {
    every truth: Truth {
      if truth.could_be(pot) { truth.is_within_tolerance(recipe, at) }
    }
  }
}

// The claims would say nothing if no truth could fit a pot. Here the cup is twice as strong as it
// shows, and the dose is a microgram heavy.
pub proof fn errors_can_fall(pot: Pot) {
  require pot.direct.size == 2 and pot.premixes.size == 1 and pot.premixes[0].weights.size == 2
  require pot.direct[0] == Amount {} and pot.direct[1] == Amount { shown: 90 }
  require pot.premixes[0].weights[0] == Amount { shown: 1, under: 1, over: 1 }
  require pot.premixes[0].weights[1] == Amount { shown: 9, under: 1, over: 1 }
  require pot.premixes[0].drawn == Amount { shown: 4, under: 1, over: 1 }

  spec cup = TrueCup { weights: [2, 8], dose: 5, brought: [1, 4] }
  spec fallen = Truth { scale: 1, direct: [0, 90], cups: [cup] }
  claim fallen.could_be(pot) and fallen.content(0) == 1 and fallen.weight() == 95
}
