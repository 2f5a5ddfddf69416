// Dilutes an ingredient with the base, when no whole number of steps of it is within tolerance.
import ./fit { Strength, Target }
import ./plan { Job }
import ./quantity { max_weight, picograms_per_microgram }
import ./recipe { Span }
import ./pot

// The ways to premix, in the order that they're tried.
pub type Style =
  | leftover  // A cup that was made earlier is used where it can be, and otherwise as for tenfold.
  | tenfold   // All of the ingredient goes through a premix of 1 in 10, 1 in 100 and so on.
  | sparing   // Only the last fraction of a step does, for a recipe with little base to spare.

const tenfold_dilutions: List<Int> = [10, 100, 1_000, 10_000, 100_000, 1_000_000]
const sparing_dilutions: List<Int> = tenfold_dilutions.flat_map(n => [n / 5, n / 2, n])

// A number of steps of a premix. `cup` is its position among the pot's premixes, or none if it's
// yet to be made.
pub data Dose { ingredient: Size, strength: Strength, steps: Int, cup: Size? = none }

// Chooses a dose for each ingredient that needs one, and adds what they bring to `contents`.
// Returns none if some ingredient can't be helped, or if the doses alone would pass the total.
pub fn choose(job: Job, target: Target, style: Style, edit contents: List<Span>) -> List<Dose>? {
  var doses = List<Dose>(), steps_left = target.steps
  base = job.recipe.base else return doses
  for at in 0..contents.size {
    if at == base or target.choice(job.recipe, at, contents[at]) is not none { continue }
    dose = try match style {
      :leftover => leftover_dose(job, target, at, base, contents[at])
        else new_dose(job, target, at, contents[at], tenfold_dilutions)
      :tenfold => new_dose(job, target, at, contents[at], tenfold_dilutions)
      :sparing => {
        new_dose(job, target, at, nearly_enough(job, target, at, contents[at]), sparing_dilutions)
      }
    }

    steps_left -= dose.steps
    if steps_left < 0 { return none }

    weight = dose.steps * target.fine.step
    Strength { ink, whole } = dose.strength
    contents[at] = contents[at].plus(pot.portion(weight, ink, whole))
    contents[base] = contents[base].plus(pot.portion(weight, whole - ink, whole))
    doses.push(dose)
  }

  doses
}

// A cup will do if it has only this ingredient and the base, and enough of it is left.
fn leftover_dose(job: Job, target: Target, at: Size, base: Size, content: Span) -> Dose? {
  for cup, premix in job.pot.premixes {
    ink = premix.weights[at]
    if ink == 0 or ink + premix.weights[base] != premix.made() { continue }
    strength = Strength { ink, whole: premix.made() }
    choice = target.choice(job.recipe, at, content, strength) else continue
    steps = min(choice.best, premix.left() / target.fine.step)
    if steps >= choice.least { return Dose { ingredient: at, strength, steps, cup } }
  }

  none
}

// Returns the content after as many undiluted steps as stay short of the tolerance. Those steps
// are chosen again when the total is shared out.
fn nearly_enough(job: Job, target: Target, at: Size, content: Span) -> Span {
  step = target.fine.step * picograms_per_microgram
  missing = max(job.recipe.allowed(at, target.total).low - content.low, 0)
  direct = missing - missing % step
  content.plus(Span { low: direct, high: direct })
}

// Uses the strongest premix that works, since it takes the least base.
fn new_dose(job: Job, target: Target, at: Size, content: Span, dilutions: [Int]) -> Dose? {
  for dilution in dilutions {
    diluted = Strength { ink: 1, whole: dilution }
    choice = target.choice(job.recipe, at, content, diluted) else continue

    // Whole steps would do, if the total had room for them. A premix can't help with that.
    if choice.least == 0 { return none }

    // A quarter more is made than is needed, since ink clings to the cup.
    ink = (choice.best * 5).ceil_div(4 * dilution) * target.fine.step
    if ink * dilution > max_weight { return none }
    strength = Strength { ink, whole: ink * dilution }
    return Dose { ingredient: at, strength, steps: choice.best }
  }

  none
}
