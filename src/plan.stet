// What the printer asks for, what they're told to weigh, and whether the one meets the other.
import ./amount { Amount }
import ./balances { Balance, Weighing, total_of }
import ./extremes
import ./pot { Pot, Premix }
import ./quantity { PositiveWeight, Weight, max_weight }
import ./recipe { Recipe }

// A fresh batch is a job with an empty pot.
pub data Job {
  recipe: Recipe,
  balances: List<Balance>,
  pot: Pot,
  batch: PositiveWeight,        // The least ink to end with.
  max: Weight,                  // The most.
  cup: PositiveWeight? = none,  // The most that a new premix may weigh.
  is_rescue: Bool = false,      // The pot came from readings, even if they leave it empty.
}

// Even with no limit of its own, a new cup holds no more than a tonne.
pub fn Job.heaviest_cup(self) -> PositiveWeight { @cup else max_weight }

// The weighings that make up one amount. It's empty if there's nothing to add.
pub type Loads = List<Weighing>

// A premix to make, with the loads for each of the recipe's ingredients.
pub data Cup { name: Text, loads: List<Loads> }

pub data Plan {
  cups: List<Cup>,
  doses: List<Loads>,   // For each premix: first those that the pot has, and then `cups`.
  direct: List<Loads>,  // For each of the recipe's ingredients.
}

// Every weighing, whether for a cup or for the pot, is on one of these balances.
pub spec fn Plan.uses_only(self, studio: [Balance]) -> Bool {
  all_on(@direct, studio)
    and all_on(@doses, studio)
    and every cup in @cups { all_on(cup.loads, studio) }
}

pub spec fn all_on(amounts: [Loads], studio: [Balance]) -> Bool {
  every loads in amounts {
    every weighing in loads { studio.has(weighing.balance) }
  }
}

pub fn Plan.nothing(pot: Pot) -> Plan {
  Plan {
    cups: [],
    doses: List.filled(pot.premixes.size, Loads()),
    direct: List.filled(pot.direct.size, Loads()),
  }
}

// `after` is `before` and these loads, each of which counts with its own balance's error.
spec fn adds_up(before: Amount, loads: [Weighing], after: Amount) -> Bool {
  after.shown == before.shown + total_of(loads)
    and after.under
      == before.under + loads.sum(load => load.times * min(load.balance.error, load.weight))
    and after.over == before.over + loads.sum(load => load.times * load.balance.error)
}

pub fn amount_of(loads: Loads) -> Amount {
  claim adds_up(Amount {}, loads, result)

  var amount = Amount {}
  for load in loads {
    amount = amount.plus(Amount.of_loads(load.weight, load.times, load.balance.error))
  }

  amount
}

// Returns the pot as it is once the printer has followed the plan.
pub fn Plan.carried_out(self, pot: Pot) -> Pot {
  // Nothing comes out of the pot.
  claim every at, had in pot.direct { result.direct[at].shown >= had.shown }
  claim every at, had in pot.premixes { result.premixes[at].drawn.shown >= had.drawn.shown }

  // The pot gains just what the plan lists.
  claim result.direct.size == pot.direct.size
  claim every at, had in pot.direct { adds_up(had, @direct[at], result.direct[at]) }
  claim result.premixes.size == pot.premixes.size + @cups.size
  claim every at, had in pot.premixes {
    result.premixes[at] == Premix { ..had, drawn: result.premixes[at].drawn }
      and adds_up(had.drawn, @doses[at], result.premixes[at].drawn)
  }

  claim every at, cup in @cups {
    made = result.premixes[pot.premixes.size + at]
    made.name == cup.name
      and adds_up(Amount {}, @doses[pot.premixes.size + at], made.drawn)
      and made.weights.size == cup.loads.size
      and every ink, loads in cup.loads { adds_up(Amount {}, loads, made.weights[ink]) }
  }

  premixes = pot.premixes + @cups.map(cup => cup.premix())
  Pot {
    direct: List.filled_by(pot.direct.size, at => pot.direct[at].plus(amount_of(@direct[at]))),
    premixes: List.filled_by(premixes.size, at => {
      Premix { ..premixes[at], drawn: premixes[at].drawn.plus(amount_of(@doses[at])) }
    }),
  }
}

pub fn Cup.premix(self) -> Premix {
  Premix { name: @name, weights: @loads.map(loads => amount_of(loads)), drawn: Amount {} }
}

// The weighings that the printer is asked to put in any one new cup add up to no more than this.
pub spec fn Plan.makes_no_cup_over(self, limit: Int) -> Bool {
  every cup in @cups { cup.loads.sum(loads => total_of(loads)) <= limit }
}

pub fn Plan.fits_cups(self, job: Job) -> Bool {
  claim result == (job.cup is not some(most) or @makes_no_cup_over(most))

  limit = job.cup else return true
  @cups.all(cup => cup.loads.sum(loads => amount_of(loads).shown) <= limit)
}

// Whether the pot is the batch that was asked for, however the balances' errors fall.
pub fn Job.is_met_by(self, pot: Pot) -> Bool { @seems_met_by(pot) and @is_safe(pot) }

// With no errors the shown weights are the true ones, and there's nothing more to check.
pub fn Job.is_safe(self, pot: Pot) -> Bool {
  not balances.have_errors(@balances) or extremes.is_safe(pot, @recipe)
}

// Whether it would be, if the shown weights were exact.
pub fn Job.seems_met_by(self, pot: Pot) -> Bool {
  @batch <= pot.total() <= @max
    and pot.premixes.all(premix => premix.drawn.shown <= premix.made())
    and pot.is_on_color(@recipe)
}
