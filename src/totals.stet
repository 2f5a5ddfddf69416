// Searches for a total at which the job can be weighed. The first of these is the answer:
//
// 1. The plan that exact balances would get, if it's safe.
// 2. A plan within the maximum that was chosen with the errors counted.
// 3. The smallest safe plan that either search came upon, even if it's over the maximum.
import ./attempts { Counting, Found }
import ./balances { Balance }
import ./downsizing
import ./fit { Target }
import ./problem { Problem }
import ./quantity { Weight }
import ./starts { Start }

// Returns the plan for new cups of any size.
pub fn usual_plan(limited: Problem) -> Found? {
  claim if result is some(found) { found.is_for(limited.job) }

  problem = limited.without_cup_limit()
  var as_shown = Round.of(problem, :as_shown)
  safe_exact_plan(problem, edit as_shown)?.found else other_safe_plan(problem, as_shown)
}

// Returns a plan whose new cups fit, at a total that has grown for them if need be.
pub fn grown_plan(problem: Problem) -> Found? {
  claim if result is some(found) { found.is_for(problem.job) }

  var as_shown = Round.of(problem, :as_shown)
  exact = safe_exact_plan(problem, edit as_shown) else return other_safe_plan(problem, as_shown)
  if not balances.have_errors(problem.job.balances) { return exact.found }

  // On its way up, that search may have passed a total whose usual plan has other cups once the
  // errors are counted. If those fit, the batch needn't grow so far.
  counted = nearest(problem, :with_errors, exact.start) else return exact.found
  if exact.start.total <= counted.total() < exact.found.total() { counted } else { exact.found }
}

fn safe_exact_plan(problem: Problem, edit as_shown: Round) -> Outcome? {
  proved require as_shown.is_for(problem)
  claim as_shown.is_for(problem)
  claim if result is some(outcome) { outcome.found.is_for(problem.job) }

  // Exact balances would add nothing to this pot, which is only searched because it isn't safe.
  if problem.job.seems_met_by(problem.job.pot) { return none }

  outcome = try as_shown.next_within_max(problem)
  if outcome.found.is_safe(problem.job) { outcome } else { none }
}

fn other_safe_plan(problem: Problem, take as_shown: Round) -> Found? {
  proved require as_shown.is_for(problem)
  claim if result is some(found) { found.is_for(problem.job) }

  var with_errors = Round.of(problem, :with_errors)
  if with_errors.next_within_max(problem) is some(outcome) { return outcome.found }

  // Each search skips some totals, so any may find the smallest, even one that hasn't run yet.
  while as_shown.next_within_max(problem) is not none {}
  safe = as_shown.plans.filter(found => found.is_safe(problem.job)) + with_errors.plans
  safe.min_by(found => found.total())
}

// One search from each start. A search can take long, so each only runs once it's needed.
data Round { counting: Counting, untried: List<Start>, plans: List<Found> = [] }

data Outcome { start: Start, found: Found }

fn Round.of(problem: Problem, counting: Counting) -> Round {
  claim result.plans.is_empty()

  untried = match counting {
    :as_shown => starts.as_shown(problem)
    :with_errors => starts.with_errors(problem)
  }

  Round { counting, untried }
}

spec fn Round.is_for(self, problem: Problem) -> Bool {
  every found in @plans { found.is_for(problem.job) }
}

// Runs the searches in turn, until one ends within the maximum. It keeps every plan that they find.
fn Round.next_within_max(edit self, problem: Problem) -> Outcome? {
  proved require @is_for(problem)
  claim @is_for(problem)
  claim if result is some(outcome) { outcome.found.is_for(problem.job) }

  while not @untried.is_empty() {
    start = @untried.remove(0)
    found = nearest(problem, @counting, start) else continue
    @plans.push(found)
    if found.total() <= problem.job.max { return Outcome { start, found } }
  }

  none
}

// Returns a plan for the total that's closest to `start`, of those that have one.
fn nearest(problem: Problem, counting: Counting, start: Start) -> Found? {
  claim if result is some(found) { found.is_for(problem.job) }

  var best: Found? = none
  for step_balance in attempts.step_balances(problem.job, counting) {
    found = nearest_in_steps(problem, counting, start, step_balance) else continue
    if best is not some(known) or rank(found, counting, start) < rank(known, counting, start) {
      best = found
    }
  }

  best
}

// Between equally close totals the fewest cups win, and with errors then the lightest.
fn rank(found: Found, counting: Counting, start: Start) -> (Int, Int, Int) {
  cups = found.plan.cups
  weight = if counting is :as_shown { 0 } else { cups.sum(cup => cup.premix().made()) }
  ((found.total() - start.total).abs(), cups.size, weight)
}

fn nearest_in_steps(
  problem: Problem,
  counting: Counting,
  start: Start,
  step_balance: Balance,
) -> Found? {
  proved require problem.job.balances.has(step_balance)
  claim if result is some(found) { found.is_for(problem.job) }

  (job, step) = (problem.job, step_balance.step)
  poured = job.pot.total()
  first = (start.total - poured).ceil_div(step)
  var extra = 0, must_grow = false  // It's set once a total has a plan whose cups can't fit.
  loop {
    // It looks below the start too, since the next total above that works may be far larger.
    for steps in [first + extra, first - 1 - extra] {
      if poured + steps * step < max(job.batch, poured) { continue }
      if must_grow and steps < first { continue }
      total = try Weight.of(poured + steps * step)
      target = Target { total, steps, aim: total - start.surplus, step_balance }
      if must_grow and not downsizing.could_fit(problem, counting, target) { continue }

      usuals = usuals_at(problem, counting, target)
      for usual in usuals {
        if usual.plan.fits_cups(job) { return usual }
      }

      for usual in usuals {
        if downsizing.fit_cups(problem, counting, usual) is some(fitted) { return fitted }
        must_grow = true
      }
    }

    extra += stride(extra)
  }
}

// The search tries each of the first 10,000 steps, and then only counts with four significant
// digits. So it tries fewer than 100,000 totals each way, however fine the balance is.
fn stride(extra: Int) -> Int {
  var size = 1
  while extra / size >= 10_000 { size *= 10 }
  size
}

// Returns the usual plans for one total. With errors, the plan for exact balances is the usual one
// if it's safe, so a search that grows for its cups has to look at that too.
fn usuals_at(problem: Problem, counting: Counting, target: Target) -> List<Found> {
  proved require problem.job.balances.has(target.step_balance)
  claim every found in result { found.is_for(problem.job) }

  var usuals = List<Found>()
  if counting == :with_errors and problem.job.cup is not none {
    if attempts.safe_as_shown(problem, target) is some(found) { usuals.push(found) }
  }

  if attempts.usual_at(problem, counting, target) is some(found) { usuals.push(found) }
  usuals
}
