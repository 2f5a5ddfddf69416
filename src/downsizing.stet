// Replaces the new cups that are too heavy, at the same total.
import ./fit { Strength, Target }
import ./plan { Job }
import ./premixing { Dose, Mix, all_dilutions }
import ./problem { Problem }
import ./quantity { PositiveWeight }
import ./recipe { Span }

// The first choices nearly always go together, unless the base's tolerance is very narrow. With
// many cups, there are too many combinations to try them all.
const max_combinations = 1_000

// Returns a mix whose new cups all fit. The earlier ingredients get their first choices first.
pub fn refit(problem: Problem, target: Target, usual: Mix, limit: PositiveWeight) -> Mix? {
  var choices = List<List<Dose>>()
  for dose in usual.doses {
    choices.push(match cut_down(dose, target.step(), limit) {
      some(kept) => [kept]
      none => replacements(problem, target, dose.ingredient, limit)
    })
  }

  first_combination(choices, doses => premixing.complete(problem, target, doses))
}

// Tries one item from each list, in order, and returns the first result.
pub fn first_combination<T: Copy, R: Owned>(choices: [List<T>], attempt: fn([T]) -> R?) -> R? {
  if choices.any(items => items.is_empty()) { return none }

  var picks = List.filled(choices.size, 0)
  for _ in 0..max_combinations {
    picked = List.filled_by(picks.size, index => choices[index][picks[index]])
    if attempt(picked) is some(found) { return found }

    var index = picks.size - 1
    while index >= 0 and picks[index] == choices[index].size - 1 {
      picks[index] = 0
      index -= 1
    }

    if index < 0 { break }
    picks[index] += 1
  }

  none
}

// Whether every ingredient has whole steps, or some dose that fits.
pub fn could_fit(problem: Problem, target: Target, limit: PositiveWeight) -> Bool {
  recipe = problem.job.recipe
  for at, content in problem.contents {
    if at == recipe.base or target.choice(recipe, at, content) is not none { continue }
    if replacements(problem, target, at, limit).is_empty() { return false }
  }

  true
}

// Lists an ingredient's doses from the best to the worst. An earlier cup that brought too much base
// may do once another cup is stronger.
fn replacements(problem: Problem, target: Target, at: Size, limit: PositiveWeight) -> List<Dose> {
  premixing.leftover_doses(problem, target, at)
    + new_doses(problem.job, target, at, problem.contents[at], limit)
    + new_doses(problem.job, target, at, premixing.nearly_enough(problem, target, at), limit)
}

// Lists a dose for each strength whose cup can fit, from the lightest cup. The sort is stable, so
// the stronger comes first on a tie.
fn new_doses(
  job: Job,
  target: Target,
  at: Size,
  content: Span,
  limit: PositiveWeight,
) -> List<Dose> {
  step = target.step()
  var doses = List<Dose>()
  for dilution in all_dilutions {
    if dilution > limit / step { break }
    choice =
      target.choice(job.recipe, at, content, Strength { ink: 1, whole: dilution }) else continue
    if choice.best == 0 { continue }

    heaviest = heaviest_cup(choice.best, dilution, step, limit) else continue
    ink = min(premixing.ink_for(choice.best, dilution) * step, heaviest.ink)
    doses.push(Dose {
      ingredient: at,
      strength: Strength { ink, whole: ink * dilution },
      steps: choice.best,
    })
  }

  doses.sorted_by(dose => dose.strength.whole)
}

// A cup in the readings may be any size.
pub fn fits(dose: Dose, limit: PositiveWeight) -> Bool {
  dose.cup is not none or dose.strength.whole <= limit
}

// Returns the same dose of the same strength, from a cup that fits.
pub fn cut_down(dose: Dose, step: PositiveWeight, limit: PositiveWeight) -> Dose? {
  if fits(dose, limit) { return dose }
  Dose { ..dose, strength: try heaviest_cup(dose.steps, dose.dilution(), step, limit) }
}

// Returns the heaviest cup of this dilution that fits, or none if the dose would take some of its
// last tenth.
pub fn heaviest_cup(
  dose_steps: Int,
  dilution: Int,
  step: PositiveWeight,
  limit: PositiveWeight,
) -> Strength? {
  require dose_steps > 0 and dilution > 0

  ink = limit / step / dilution
  if 10 * dose_steps > 9 * ink * dilution { return none }
  Strength { ink: ink * step, whole: ink * step * dilution }
}
