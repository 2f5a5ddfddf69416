// What the printer asks for, what they're told to weigh, and whether the one meets the other.
import ./balances { Balance, Weighing, total_of }
import ./pot { Pot, Premix }
import ./quantity { PositiveWeight, Weight }
import ./recipe { Recipe }

// A fresh batch is a job with an empty pot.
pub data Job {
  recipe: Recipe,
  balances: List<Balance>,
  pot: Pot,
  batch: PositiveWeight,    // The least ink to end with.
  max: Weight,              // The most.
  is_rescue: Bool = false,  // The pot came from readings, even if they leave it empty.
}

// The weighings that make up one amount. It's empty if there's nothing to add.
pub type Loads = List<Weighing>

// A premix to make, with the loads for each of the recipe's ingredients.
pub data Cup { name: Text, loads: List<Loads> }

pub data Plan {
  cups: List<Cup>,
  doses: List<Loads>,   // For each premix: first those that the pot has, and then `cups`.
  direct: List<Loads>,  // For each of the recipe's ingredients.
}

// Every weighing, whether for a cup or for the pot, is on one of these balances.
pub spec fn Plan.uses_only(self, studio: [Balance]) -> Bool {
  all_on(@direct, studio)
    and all_on(@doses, studio)
    and every cup in @cups { all_on(cup.loads, studio) }
}

pub spec fn all_on(amounts: [Loads], studio: [Balance]) -> Bool {
  every loads in amounts {
    every weighing in loads { studio.has(weighing.balance) }
  }
}

pub fn Plan.nothing(pot: Pot) -> Plan {
  Plan {
    cups: [],
    doses: List.filled(pot.premixes.size, Loads()),
    direct: List.filled(pot.direct.size, Loads()),
  }
}

pub fn weight_of(loads: Loads) -> Weight {
  claim result == total_of(loads)

  loads.sum(weighing => weighing.weight * weighing.times)
}

// Returns the pot as it is once the printer has followed the plan.
pub fn Plan.carried_out(self, pot: Pot) -> Pot {
  // Nothing comes out of the pot.
  claim every at, had in pot.direct { result.direct[at] >= had }
  claim every at, had in pot.premixes { result.premixes[at].drawn >= had.drawn }

  // The pot gains just what the plan lists.
  claim result.direct.size == pot.direct.size
  claim every at, had in pot.direct { result.direct[at] == had + total_of(@direct[at]) }
  claim result.premixes.size == pot.premixes.size + @cups.size
  claim every at, had in pot.premixes {
    result.premixes[at] == Premix { ..had, drawn: had.drawn + weight_of(@doses[at]) }
  }

  claim every at, cup in @cups {
    result.premixes[pot.premixes.size + at].weights == cup.loads.map(loads => weight_of(loads))
      and result.premixes[pot.premixes.size + at].drawn == total_of(@doses[pot.premixes.size + at])
      and result.premixes[pot.premixes.size + at].name == cup.name
  }

  premixes = pot.premixes + @cups.map(cup => cup.made())
  Pot {
    direct: List.filled_by(pot.direct.size, at => pot.direct[at] + weight_of(@direct[at])),
    premixes: List.filled_by(premixes.size, at => {
      Premix { ..premixes[at], drawn: premixes[at].drawn + weight_of(@doses[at]) }
    }),
  }
}

fn Cup.made(self) -> Premix {
  Premix { name: @name, weights: @loads.map(loads => weight_of(loads)), drawn: 0 }
}

// Whether the pot is the batch that was asked for.
pub fn Job.is_met_by(self, pot: Pot) -> Bool {
  @batch <= pot.total() <= @max
    and pot.premixes.all(premix => premix.drawn <= premix.made())
    and pot.is_on_color(@recipe)
}
