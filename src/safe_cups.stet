// Sizes a new cup, so that its dose keeps an ingredient safe.
import ./downsizing
import ./fit { Strength, Target }
import ./premixing { Dose }
import ./rooms { Purity, Spread }
import ./safe_doses { Need, Offer }
import ./trial { Trial }

// Where a cup's error grows about as fast as the cup, each look gains only a few loads. After this
// many, the cup is doubled at each look, so that the search ends.
const close_looks = 200

// A dose of a new premix, whose cup is yet to be sized.
pub data Unsized { need: read Need, steps: Int, spread: Spread, dilution: Int }

// Returns the dose of this dilution that comes closest to the target's aim.
pub fn Unsized.closest(need: Need, dilution: Int, target: Target) -> Unsized? {
  trial = need.trial
  diluted = Strength.one_in(dilution)
  shown = try target.choice(trial.problem.job.recipe, need.at, need.content, diluted)
  if shown.best == 0 { return none }
  Unsized { need, steps: shown.best, spread: trial.spread_of(shown.best), dilution }
}

fn Unsized.is_safe_with(self, purity: Purity) -> Bool {
  @need.room.after(@steps * @need.trial.target.step(), @spread, purity).is_filled()
}

fn Unsized.offer(self, strength: Strength, purity: Purity) -> Offer {
  dose = Dose { ingredient: @need.at, strength, steps: @steps }
  Offer { dose, purity, undiluted: @need.undiluted }
}

// Returns the cup that's cut down to the job's limit, if that's safe and no more than `heaviest`.
pub fn cut_to_limit(dose: Unsized, heaviest: Int) -> Offer? {
  trial = dose.need.trial
  strength = try downsizing.fullest_cup(trial.problem.job, trial.target, dose.steps, dose.dilution)
  if strength.whole > heaviest { return none }
  dose.need.if_safe(Dose { ingredient: dose.need.at, strength, steps: dose.steps })
}

// Returns the lightest cup that keeps the ingredient safe, up to `heaviest`.
pub fn lightest(dose: Unsized, heaviest: Int) -> Offer? {
  if truest_offer(dose) is none { return none }
  lightest_where(dose, heaviest, _ => true)
}

// No cup, however heavy, is truer than one that's all full loads. So this offer is only a bound,
// and has no size. It's none if even that cup wouldn't be safe.
pub fn truest_offer(dose: Unsized) -> Offer? {
  error = dose.need.trial.problem.least_error
  rest = dose.dilution - 1
  purity = Purity.of(1, Spread.part_of(1, error), rest, Spread.part_of(rest, error))
  if dose.is_safe_with(purity) { dose.offer(Strength.one_in(dose.dilution), purity) } else { none }
}

// Returns the lightest of the safe cups that suit the caller too. More loads have more error, so a
// heavier cup isn't always safer. But among the multiples of one balance's step the error only
// grows, so each of those is searched on its own.
pub fn lightest_where(dose: Unsized, heaviest: Int, suits: fn(Offer) -> Bool) -> Offer? {
  step = dose.need.trial.target.step()
  var found: Offer? = none, most = heaviest / step / dose.dilution
  for unit in ink_units(dose.need.trial, dose.dilution) {
    offer = lightest_multiple(dose, unit, most, suits) else continue
    most = offer.dose.strength.ink / step - 1
    found = offer
  }

  found
}

// Returns the counts of steps whose multiples put a cup's ink, or just its base, on one balance.
fn ink_units(trial: Trial, dilution: Int) -> List<Int> {
  var units = List<Int>()
  for balance in trial.problem.job.balances {
    unit = trial.unit(balance.step)
    units.push_unique(unit)
    units.push_unique(unit / unit.gcd(dilution - 1))
  }

  units
}

// Looks at cups whose ink is a multiple of `unit` steps, up to `most`. From each, it skips to the
// first that would do with the same error, and looks again there.
fn lightest_multiple(dose: Unsized, unit: Int, most: Int, suits: fn(Offer) -> Bool) -> Offer? {
  var ink_steps = premixing.ink_steps_for(dose.steps, dose.dilution).round_up(unit), looks = 0
  while ink_steps <= most {
    look = Look.at(dose, ink_steps)
    enough = try look.enough_ink_steps(most, suits)
    if enough == ink_steps { return look.offer(ink_steps) }

    looks += 1
    ink_steps =
      (if looks < close_looks { enough } else { max(enough, 2 * ink_steps) }).round_up(unit)
  }

  none
}

// One cup's errors, which heavier cups are judged with.
data Look { dose: read Unsized, ink_steps: Int, ink_spread: Spread, base_spread: Spread }

fn Look.at(dose: Unsized, ink_steps: Int) -> Look {
  Look {
    dose,
    ink_steps,
    ink_spread: dose.need.trial.spread_of(ink_steps),
    base_spread: dose.need.trial.spread_of(ink_steps * (dose.dilution - 1)),
  }
}

// No cup from this one up will do with fewer steps of ink than it returns.
fn Look.enough_ink_steps(self, most: Int, suits: fn(Offer) -> Bool) -> Int? {
  safe = try least_where(@ink_steps, most, more => @dose.is_safe_with(@purity(more)))

  // The caller's test may take far longer, so it only sees cups that are safe.
  if safe > @ink_steps or suits(@offer(safe)) { return safe }
  least_where(@ink_steps, most, more => suits(@offer(more)))
}

fn Look.purity(self, ink_steps: Int) -> Purity {
  ink = ink_steps * @dose.need.trial.target.step()
  Purity.of(ink, @ink_spread, ink * (@dose.dilution - 1), @base_spread)
}

fn Look.offer(self, ink_steps: Int) -> Offer {
  strength = Strength.of_cup(ink_steps, @dose.need.trial.target.step(), @dose.dilution)
  @dose.offer(strength, @purity(ink_steps))
}

// Bisects for the first number that passes a test, which all the later ones must pass too.
fn least_where(first: Int, last: Int, passes: fn(Int) -> Bool) -> Int? {
  if not passes(last) { return none }

  var low = first, high = last
  while low < high {
    middle = low + (high - low) / 2
    if passes(middle) { high = middle } else { low = middle + 1 }
  }

  low
}
