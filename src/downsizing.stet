// Makes a plan's new cups fit the job's limit, at the same total. A heavy cup is cut down, or else
// takes another strength, or else only the last fraction of a step is premixed.
import ./attempts { Counting, Found }
import ./easing
import ./fit { Strength, Target }
import ./loading
import ./plan { Job }
import ./premixing { Dose, all_dilutions }
import ./problem { Problem }
import ./recipe { Span }
import ./safe_downsizing

// The first choices nearly always go together, unless the base's tolerance is very narrow. With
// many cups, there are too many combinations to try them all.
const max_combinations = 1_000

// Returns a plan for the same total whose new cups fit.
pub fn fit_cups(problem: Problem, counting: Counting, usual: Found) -> Found? {
  proved require usual.is_for(problem.job)
  claim if result is some(found) { found.is_for(problem.job) }

  (job, target) = (problem.job, usual.target)
  if usual.plan.fits_cups(job) { return usual }
  if counting == :as_shown { return fit_as_shown(problem, usual) }

  cut = cut_safely(job, usual) else usual
  if cut.plan.fits_cups(job) { return cut }
  if fit_as_shown(problem, usual) is some(found) and found.is_safe(job) { return found }

  changed = attempts.safely(problem, target, leeway => {
    safe_downsizing.with_other_strengths(problem, target, cut.mix, leeway)
  })

  if changed is not none { return changed }

  // The last try may cut a cup down and move other amounts for it, which saves a larger batch.
  attempts.safely(problem, target, leeway => safe_downsizing.from_scratch(problem, target, leeway))
}

// Returns the plan that exact balances would get. The earlier ingredients get their first choices
// first.
fn fit_as_shown(problem: Problem, usual: Found) -> Found? {
  proved require usual.is_for(problem.job)
  claim if result is some(found) { found.is_for(problem.job) }

  target = usual.target
  var choices = List<List<Dose>>()
  for dose in usual.mix.doses {
    choices.push(match cut_down(problem.job, target, dose) {
      some(kept) => [kept]
      none => fitting_doses(problem, target, dose.ingredient)
    })
  }

  mix = try first_combination(choices, doses => premixing.complete(problem, target, doses))
  Found {
    target,
    mix,
    plan: loading.plan_for(mix, target.step_balance, :fewest_loads, problem.job),
  }
}

// Cuts down each heavy cup that's safe with the rest of the plan left as it is.
fn cut_safely(job: Job, usual: Found) -> Found? {
  proved require usual.is_for(job)
  claim if result is some(found) { found.is_for(job) }

  step_balance = usual.target.step_balance
  var mix = copy usual.mix, plan = copy usual.plan, changed = List<easing.Place>()
  for index, dose in usual.mix.doses {
    if dose.cup_fits(job) { continue }
    cut = cut_down(job, usual.target, dose) else continue
    cup = usual.mix.doses[..index].count(earlier => earlier.cup is none)
    var tried = copy plan
    tried.cups[cup] = loading.cup_for(cut, plan.cups[cup].name, step_balance, :least_error, job)
    if not easing.seems_safe(tried, job) { continue }

    plan = tried
    mix.doses[index] = cut
    changed.append([:in_cup(cup, dose.ingredient), :in_cup(cup, premixing.base_of(job))])
  }

  Found { target: usual.target, mix, plan: try easing.eased(plan, changed, step_balance, job) }
}

// Tries one item from each list, in order, and returns the first result.
pub fn first_combination<T: Copy, R: Owned>(choices: [List<T>], attempt: fn([T]) -> R?) -> R? {
  if choices.any(items => items.is_empty()) { return none }

  var picks = List.filled(choices.size, 0)
  for _ in 0..max_combinations {
    picked = List.filled_by(picks.size, index => choices[index][picks[index]])
    if attempt(picked) is some(found) { return found }

    var index = picks.size - 1
    while index >= 0 and picks[index] == choices[index].size - 1 {
      picks[index] = 0
      index -= 1
    }

    if index < 0 { break }
    picks[index] += 1
  }

  none
}

// Rules out most totals without working out their usual plan, which is slow if it has many cups.
// It may only rule out a total where no plan could fit, so it mustn't lean on a search's guesses.
pub fn could_fit(problem: Problem, counting: Counting, target: Target) -> Bool {
  if not each_has_a_dose(problem, target) { return false }
  if counting == :as_shown { return true }
  problem.could_end_safe(target) and safe_downsizing.each_has_a_safe_dose(problem, target)
}

// Whether every ingredient has whole steps, or some dose that fits.
fn each_has_a_dose(problem: Problem, target: Target) -> Bool {
  recipe = problem.job.recipe
  for at, content in problem.contents {
    if at == recipe.base or target.choice(recipe, at, content) is not none { continue }
    if fitting_doses(problem, target, at).is_empty() { return false }
  }

  true
}

// Lists an ingredient's doses from the best to the worst. An earlier cup that brought too much base
// may do once another cup is stronger.
fn fitting_doses(problem: Problem, target: Target, at: Size) -> List<Dose> {
  premixing.leftover_doses(problem, target, at)
    + new_doses(problem.job, target, at, problem.contents[at])
    + new_doses(problem.job, target, at, premixing.nearly_enough(problem, target, at))
}

// Lists a dose for each strength whose cup can fit, from the lightest cup. The sort is stable, so
// the stronger comes first on a tie.
fn new_doses(job: Job, target: Target, at: Size, content: Span) -> List<Dose> {
  var doses = List<Dose>()
  for dilution in all_dilutions {
    if dilution > job.heaviest_cup() / target.step() { break }
    choice = target.choice(job.recipe, at, content, Strength.one_in(dilution)) else continue
    if choice.best == 0 { continue }

    fullest = fullest_cup(job, target, choice.best, dilution) else continue
    ink_steps = min(premixing.ink_steps_for(choice.best, dilution), fullest.ink / target.step())
    strength = Strength.of_cup(ink_steps, target.step(), dilution)
    doses.push(Dose { ingredient: at, strength, steps: choice.best })
  }

  doses.sorted_by(dose => dose.strength.whole)
}

// Returns the same dose of the same strength, from a cup that fits.
fn cut_down(job: Job, target: Target, dose: Dose) -> Dose? {
  if dose.cup_fits(job) { return dose }
  Dose { ..dose, strength: try fullest_cup(job, target, dose.steps, dose.dilution()) }
}

// Returns the heaviest cup of this dilution that fits, or none if the dose would take some of its
// last tenth.
pub fn fullest_cup(job: Job, target: Target, dose_steps: Int, dilution: Int) -> Strength? {
  require dose_steps > 0 and dilution > 0

  ink_steps = job.heaviest_cup() / target.step() / dilution
  if 10 * dose_steps > 9 * ink_steps * dilution { return none }
  Strength.of_cup(ink_steps, target.step(), dilution)
}
