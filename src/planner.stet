// Searches for a total at which the job can be weighed.
import ./attempts { Counting, Found }
import ./balances { Balance }
import ./downsizing
import ./exact
import ./finishing
import ./fit { Target }
import ./plan { Job, Plan }
import ./problem { Problem }
import ./quantity { Weight }
import ./rooms
import ./starts { Start }
import ./truth

// No plan was found within the job's maximum. `smallest` is a larger total that has one.
pub data NoPlan { smallest: Weight? }

pub fn solve(job: Job) -> Plan {
  claim if succeeds { result.carried_out(job.pot).matches(job.recipe) }
  claim if succeeds { exact.is_on_color(result.carried_out(job.pot), job.recipe) }
  claim if succeeds and job.balances.any(balance => balance.error > 0) {
    truth.is_safe(result.carried_out(job.pot), job.recipe)
  }

  claim if succeeds {
    job.batch <= exact.weight(result.carried_out(job.pot)) <= job.max
  }

  claim if succeeds { exact.overdraws_no_cup(result.carried_out(job.pot)) }
  claim if succeeds { exact.scrapes_no_cup(job.pot, result.carried_out(job.pot)) }
  claim if succeeds { result.uses_only(job.balances) }
  claim if succeeds and job.cup is some(limit) { result.makes_no_cup_over(limit) }

  plan = propose(job)
  finished = plan.carried_out(job.pot)
  if not job.is_met_by(finished) { panic("the plan doesn't meet the job") }
  if not finished.leaves_dregs(job.pot) { panic("the plan asks for the last tenth of a cup") }
  if not plan.fits_cups(job) { panic("the plan asks for a cup that's too heavy") }
  plan
}

// The usual plan is the one for cups of any size. A refusal's advice comes from the last search
// alone, which finds the same totals whatever the maximum is, so taking the advice gives a plan.
fn propose(job: Job) -> Plan {
  claim if succeeds { result.uses_only(job.balances) }

  if job.is_met_by(job.pot) { return Plan.nothing(job.pot) }

  problem = Problem.of(job)
  usual = choose(problem.without_cup_limit())
  needs_no_cup = usual is some(known) and known.total() <= job.max and known.plan.cups.is_empty()
  if job.is_rescue and not needs_no_cup and finishing.at_batch(problem) is some(plan) {
    return plan
  }

  var found = usual else fail NoPlan { smallest: none }
  if job.cup is not none {
    counting: Counting = if balances.have_errors(job.balances) { :with_errors } else { :as_shown }
    if found.total() <= job.max and downsizing.fit_cups(problem, counting, found) is some(fitted) {
      return fitted.plan
    }

    found = choose(problem) else fail NoPlan { smallest: none }
  }

  if found.total() > job.max { fail NoPlan { smallest: found.total() } }
  found.plan
}

// Aims at the recipe itself. If that takes too much ink, it settles for the least that's within
// tolerance. It only counts the errors in choosing if the plan for exact balances isn't safe.
// If no plan is within the maximum, it returns the smallest.
fn choose(problem: Problem) -> Found? {
  claim if result is some(found) { found.is_for(problem.job) }

  job = problem.job
  var passed_over = List<Found>(), is_first_choice = not job.seems_met_by(job.pot)
  for start in starts.as_shown(problem) {
    found = search(problem, :as_shown, start) else continue
    fits = found.total() <= job.max
    if found.is_safe(job) {
      if fits and is_first_choice { return sooner(problem, start, found) else found }
      passed_over.push(found)
    }

    if fits { is_first_choice = false }
  }

  if balances.have_errors(job.balances) {
    for start in starts.with_errors(problem) {
      found = search(problem, :with_errors, start) else continue
      if found.total() <= job.max { return found }
      passed_over.push(found)
    }
  }

  // Each search skips some totals, so any may have found the smallest.
  passed_over.min_by(found => found.total())
}

// A search that grew for its cups as if the balances were exact may have passed a total whose
// usual plan, with the errors counted, has other cups.
fn sooner(problem: Problem, start: Start, grown: Found) -> Found? {
  claim if result is some(found) { found.is_for(problem.job) }

  if problem.job.cup is none or not balances.have_errors(problem.job.balances) { return none }

  found = try search(problem, :with_errors, start)
  if start.total <= found.total() < grown.total() { found } else { none }
}

// Returns a plan for the total that's closest to `start`, of those that have one.
fn search(problem: Problem, counting: Counting, start: Start) -> Found? {
  claim if result is some(found) { found.is_for(problem.job) }

  var best: Found? = none
  for step_balance in attempts.step_balances(problem.job, counting) {
    found = search_on(step_balance, problem, counting, start) else continue
    if best is not some(known) or rank(found, counting, start) < rank(known, counting, start) {
      best = found
    }
  }

  best
}

// Between equally close totals the fewest cups win, and with errors then the lightest.
fn rank(found: Found, counting: Counting, start: Start) -> (Int, Int, Int) {
  cups = found.plan.cups
  weight = if counting is :as_shown { 0 } else { cups.sum(cup => cup.premix().made()) }
  ((found.total() - start.total).abs(), cups.size, weight)
}

fn search_on(step_balance: Balance, problem: Problem, counting: Counting, start: Start) -> Found? {
  proved require problem.job.balances.has(step_balance)
  claim if result is some(found) { found.is_for(problem.job) }

  job = problem.job
  poured = job.pot.total()
  first = (start.total - poured).ceil_div(step_balance.step)
  var extra = 0, must_grow = false
  loop {
    // It looks below the start too, since the next total above that works may be far larger.
    for steps in [first + extra, first - 1 - extra] {
      if poured + steps * step_balance.step < max(job.batch, poured) { continue }
      if must_grow and steps < first { continue }
      total = try Weight.of(poured + steps * step_balance.step)
      target = Target { total, steps, aim: total - start.surplus, step_balance }
      if must_grow and not downsizing.could_fit(problem, counting, target) { continue }

      usuals = usuals_at(problem, counting, target)
      for usual in usuals {
        if usual.plan.fits_cups(job) { return usual }
      }

      for usual in usuals {
        if downsizing.fit_cups(problem, counting, usual) is some(fitted) { return fitted }
        must_grow = true
      }
    }

    extra += stride(extra)
  }
}

// The search tries each of the first 10,000 steps, and then only counts with four significant
// digits. So it tries fewer than 100,000 totals each way, however fine the balance is.
fn stride(extra: Int) -> Int {
  var size = 1
  while extra / size >= 10_000 { size *= 10 }
  size
}

// Returns the plans for one total, with cups of any size. With errors, the plan for exact balances
// is the usual one if it's safe, so a search that grows for its cups has to look at that too.
fn usuals_at(problem: Problem, counting: Counting, target: Target) -> List<Found> {
  proved require problem.job.balances.has(target.step_balance)
  claim every found in result { found.is_for(problem.job) }

  var usuals = List<Found>()
  if counting == :with_errors and problem.job.cup is not none {
    if attempts.safe_as_shown(problem, target) is some(found) { usuals.push(found) }
  }

  if attempts.usual_at(problem, counting, target) is some(found) { usuals.push(found) }
  usuals
}
