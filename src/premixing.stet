// Dilutes an ingredient with the base, when no whole number of steps of it is within tolerance.
import ./fit { Choice, Strength, Target }
import ./plan { Job }
import ./pot { Premix }
import ./problem { Problem }
import ./quantity { max_weight, picograms_per_microgram }
import ./recipe { Span }

// The ways to premix, in the order that they're tried.
pub type Style =
  | leftover  // A cup that was made earlier is used where it can be, and otherwise as for tenfold.
  | tenfold   // All of the ingredient goes through a premix of 1 in 10, 1 in 100 and so on.
  | sparing   // Only the last fraction of a step does, for a recipe with little base to spare.

const tenfold_dilutions: List<Int> = [10, 100, 1_000, 10_000, 100_000, 1_000_000]
pub const all_dilutions: List<Int> = tenfold_dilutions.flat_map(n => [n / 5, n / 2, n])

// A number of steps of a premix. `cup` is its position among the pot's premixes, or none if it's
// yet to be made.
pub data Dose { ingredient: Size, strength: Strength, steps: Int, cup: Size? = none }

// A new cup is always 1 in a whole number.
pub fn Dose.dilution(self) -> Int { @strength.whole / @strength.ink }

// A cup in the readings may be any size.
pub fn Dose.cup_fits(self, job: Job) -> Bool {
  @cup is not none or @strength.whole <= job.heaviest_cup()
}

// All that goes into the pot: the doses, and the undiluted steps of each ingredient.
pub data Mix { doses: List<Dose>, direct: List<Int> }

// Returns a mix that brings the pot to the target, or none if this style doesn't give one.
pub fn mix_in_style(problem: Problem, target: Target, style: Style) -> Mix? {
  var mix = try complete(problem, target, try doses_in(style, problem, target))

  // One weak cup can spoil the leftover style, so the cups are tried for each new premix in turn.
  for index, dose in copy mix.doses {
    if dose.cup is not none { continue }
    for leftover in leftover_doses(problem, target, dose.ingredient) {
      var doses = copy mix.doses
      doses[index] = leftover
      mix = complete(problem, target, doses) else continue
      break
    }
  }

  mix
}

// Chooses a dose for each ingredient that needs one, or returns none if one can't be helped.
fn doses_in(style: Style, problem: Problem, target: Target) -> List<Dose>? {
  job = problem.job
  var doses = List<Dose>()
  base = job.recipe.base else return doses
  for at, content in problem.contents {
    if at == base or target.choice(job.recipe, at, content) is not none { continue }
    dose = try match style {
      :leftover => leftover_doses(problem, target, at).first()
        else new_dose(job, target, at, content, tenfold_dilutions)
      :tenfold => new_dose(job, target, at, content, tenfold_dilutions)
      :sparing => {
        new_dose(job, target, at, nearly_enough(problem, target, at), all_dilutions)
      }
    }

    doses.push(dose)
  }

  doses
}

// Shares out the steps that the doses leave, or returns none if they can't end within tolerance.
pub fn complete(problem: Problem, target: Target, take doses: List<Dose>) -> Mix? {
  steps_left = target.steps - doses.sum(dose => dose.steps)
  if steps_left < 0 { return none }

  dosed = after_doses(problem, target, doses)
  Mix { doses, direct: try target.share_out(problem.job, dosed, steps_left) }
}

pub fn after_doses(problem: Problem, target: Target, doses: [Dose]) -> List<Span> {
  var dosed = copy problem.contents
  for dose in doses {
    weight = dose.steps * target.step()
    Strength { ink, whole } = dose.strength
    base = base_of(problem.job)
    dosed[dose.ingredient] = dosed[dose.ingredient].plus(pot.portion(weight, ink, whole))
    dosed[base] = dosed[base].plus(pot.portion(weight, whole - ink, whole))
  }

  dosed
}

pub fn base_of(job: Job) -> Size {
  job.recipe.base else panic("there are no doses without a base")
}

// Returns the doses that earlier cups could give: first those for all of the ingredient, and then
// those for the last fraction of a step.
pub fn leftover_doses(problem: Problem, target: Target, at: Size) -> List<Dose> {
  var doses = List<Dose>()
  for undosed in [problem.contents[at], nearly_enough(problem, target, at)] {
    for leftover in leftovers(problem.job, target, at, undosed) {
      doses.push(leftover.dose(leftover.choice.best))
    }
  }

  doses
}

// An earlier cup, and the steps of it that would bring an ingredient within tolerance.
pub data Leftover { ingredient: Size, cup: Size, strength: Strength, choice: Choice }

pub fn Leftover.dose(self, steps: Int) -> Dose {
  Dose { ingredient: @ingredient, strength: @strength, steps, cup: @cup }
}

// A cup will do if it has only this ingredient and the base, and enough of it is usable.
pub fn leftovers(job: Job, target: Target, at: Size, content: Span) -> List<Leftover> {
  var found = List<Leftover>()
  for cup, premix in job.pot.premixes {
    strength = strength_of(premix, at, base_of(job)) else continue
    shown = target.choice(job.recipe, at, content, strength) else continue
    most = min(shown.most, premix.usable() / target.step())
    if most < shown.least { continue }

    choice = Choice { least: shown.least, best: min(shown.best, most), most }
    found.push(Leftover { ingredient: at, cup, strength, choice })
  }

  found
}

// Returns none unless the cup has this ingredient, and nothing else but the base.
fn strength_of(premix: Premix, at: Size, base: Size) -> Strength? {
  ink = premix.weights[at].shown
  if ink == 0 or ink + premix.weights[base].shown != premix.made() { return none }
  Strength { ink, whole: premix.made() }
}

// Returns the content after as many undiluted steps as stay short of the tolerance. Those steps
// are chosen again when the total is shared out.
pub fn nearly_enough(problem: Problem, target: Target, at: Size) -> Span {
  content = problem.contents[at]
  step = target.step() * picograms_per_microgram
  missing = max(problem.job.recipe.allowed(at, target.total).low - content.low, 0)
  direct = missing - missing % step
  content.plus(Span { low: direct, high: direct })
}

// Uses the strongest premix that works, since it takes the least base.
fn new_dose(job: Job, target: Target, at: Size, content: Span, dilutions: [Int]) -> Dose? {
  for dilution in dilutions {
    diluted = Strength.one_in(dilution)
    choice = target.choice(job.recipe, at, content, diluted) else continue

    // Whole steps would do, if the total had room for them. A premix can't help with that.
    if choice.least == 0 { return none }

    ink_steps = ink_steps_for(choice.best, dilution)
    if ink_steps * target.step() * dilution > max_weight { return none }
    strength = Strength.of_cup(ink_steps, target.step(), dilution)
    return Dose { ingredient: at, strength, steps: choice.best }
  }

  none
}

// Returns the fewest steps of ink for a new cup. A quarter more is made than the dose, since ink
// clings to the cup.
pub fn ink_steps_for(dose_steps: Int, dilution: Int) -> Int {
  (dose_steps * 5).ceil_div(4 * dilution)
}
