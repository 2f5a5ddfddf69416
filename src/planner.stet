// Searches for a total at which the job can be weighed.
import ./balances { Balance }
import ./downsizing
import ./easing
import ./exact
import ./finishing { Finish }
import ./fit { Target }
import ./loading
import ./plan { Job, Plan }
import ./pot { Pot }
import ./premixing { Mix, Style }
import ./problem { Problem }
import ./quantity { PositiveWeight, Weight }
import ./resuming
import ./rooms
import ./safe_doses
import ./safe_mix
import ./starts { Start }
import ./trial { Limit, Trial }
import ./truth

// No plan was found within the job's maximum. `smallest` is a larger total that has one.
pub data NoPlan { smallest: Weight? }

// A plan, and what it was made from. Its cups are those of the mix's new doses, in order.
data Found { target: Target, mix: Mix, plan: Plan }

fn Found.total(self) -> Weight { @target.total }

spec fn Found.is_for(self, job: Job) -> Bool {
  job.balances.has(@target.step_balance) and @plan.uses_only(job.balances)
}

// Whether a search takes the weights as shown, or keeps within the room that the errors leave.
type Counting = as_shown | with_errors

pub fn solve(job: Job) -> Plan {
  claim if succeeds { result.carried_out(job.pot).matches(job.recipe) }
  claim if succeeds { exact.is_on_color(result.carried_out(job.pot), job.recipe) }
  claim if succeeds and job.balances.any(balance => balance.error > 0) {
    truth.is_safe(result.carried_out(job.pot), job.recipe)
  }

  claim if succeeds {
    job.batch <= exact.weight(result.carried_out(job.pot)) <= job.max
  }

  claim if succeeds { exact.overdraws_no_cup(result.carried_out(job.pot)) }
  claim if succeeds { exact.scrapes_no_cup(job.pot, result.carried_out(job.pot)) }
  claim if succeeds { result.uses_only(job.balances) }
  claim if succeeds and job.cup is some(limit) { result.makes_no_cup_over(limit) }

  plan = propose(job)
  finished = plan.carried_out(job.pot)
  if not job.is_met_by(finished) { panic("the plan doesn't meet the job") }
  if not finished.leaves_dregs(job.pot) { panic("the plan asks for the last tenth of a cup") }
  if not plan.fits_cups(job) { panic("the plan asks for a cup that's too heavy") }
  plan
}

// The usual plan is the one for cups of any size. A refusal's advice comes from the last search
// alone, which finds the same totals whatever the maximum is, so taking the advice gives a plan.
fn propose(job: Job) -> Plan {
  claim if succeeds { result.uses_only(job.balances) }

  if job.is_met_by(job.pot) { return Plan.nothing(job.pot) }

  problem = Problem.of(job)
  usual = choose(problem.without_cup_limit())
  needs_no_cup = usual is some(known) and known.total() <= job.max and known.plan.cups.is_empty()
  if job.is_rescue and not needs_no_cup and finish(problem) is some(plan) { return plan }

  var found = usual else fail NoPlan { smallest: none }
  if job.cup is not none {
    counting: Counting = if balances.have_errors(job.balances) { :with_errors } else { :as_shown }
    if found.total() <= job.max and fit_cups(problem, counting, found) is some(fitted) {
      return fitted.plan
    }

    found = choose(problem) else fail NoPlan { smallest: none }
  }

  if found.total() > job.max { fail NoPlan { smallest: found.total() } }
  found.plan
}

// Returns a plan that ends at exactly the batch, with no new cup: the usual one for that total,
// the rest of the plan that the printer began, or else any other.
fn finish(problem: Problem) -> Plan? {
  claim if result is some(plan) { plan.uses_only(problem.job.balances) }

  job = problem.job
  if job.pot.total() >= job.batch { return none }

  for plan in plans_at_batch(problem.without_cup_limit()) {
    if finishes(plan, job) { return plan }
  }

  for fresh in plans_at_batch(Problem.of(Job { ..job, pot: Pot.empty(job.recipe) })) {
    rest = resuming.rest_of(fresh, job) else continue
    if finishes(rest, job) { return rest }
  }

  for step_balance in balances.finest_or_truer(job.balances) {
    target = batch_target(job, step_balance) else continue
    found = finishing.first_where(
      problem,
      target,
      each => finishes(plan_of(each, step_balance, job), job),
    )
    truest = plan_of(found else continue, step_balance, job)
    return easing.eased(truest, easing.places(truest), step_balance, job)
  }

  none
}

fn finishes(plan: Plan, job: Job) -> Bool {
  plan.cups.is_empty() and job.is_met_by(plan.carried_out(job.pot))
}

fn batch_target(job: Job, step_balance: Balance) -> Target? {
  added = job.batch - job.pot.total()
  if added % step_balance.step != 0 { return none }
  Target { total: job.batch, steps: added / step_balance.step, aim: job.batch, step_balance }
}

// Lists every plan that a search could choose for exactly the batch. Some may not be safe.
fn plans_at_batch(problem: Problem) -> List<Plan> {
  claim every plan in result { plan.uses_only(problem.job.balances) }

  job = problem.job
  var countings: List<Counting> = [:as_shown], plans = List<Plan>()
  if balances.have_errors(job.balances) { countings.push(:with_errors) }

  for counting in countings {
    for step_balance in step_balances(job, counting) {
      target = batch_target(job, step_balance) else continue
      usual = usual_at(problem, counting, target) else continue
      for fitting in countings {
        if fit_cups(problem, fitting, usual) is some(found) { plans.push_unique(found.plan) }
      }
    }
  }

  plans
}

fn plan_of(finish: Finish, step_balance: Balance, job: Job) -> Plan {
  proved require job.balances.has(step_balance)
  claim result.uses_only(job.balances)

  Plan {
    cups: [],
    doses: finish.doses.map(
      steps => loading.weigh(steps * step_balance.step, step_balance, :least_error, job)
    ),
    direct: finish.direct.map(
      steps => loading.weigh(steps * step_balance.step, step_balance, :least_error, job)
    ),
  }
}

// Aims at the recipe itself. If that takes too much ink, it settles for the least that's within
// tolerance. It only counts the errors in choosing if the plan for exact balances isn't safe.
// If no plan is within the maximum, it returns the smallest.
fn choose(problem: Problem) -> Found? {
  claim if result is some(found) { found.is_for(problem.job) }

  job = problem.job
  var passed_over = List<Found>(), is_first_choice = not job.seems_met_by(job.pot)
  for start in starts.as_shown(problem) {
    found = search(problem, :as_shown, start) else continue
    fits = found.total() <= job.max
    if job.is_safe(found.plan.carried_out(job.pot)) {
      if fits and is_first_choice { return sooner(problem, start, found) else found }
      passed_over.push(found)
    }

    if fits { is_first_choice = false }
  }

  if balances.have_errors(job.balances) {
    for start in starts.with_errors(problem) {
      found = search(problem, :with_errors, start) else continue
      if found.total() <= job.max { return found }
      passed_over.push(found)
    }
  }

  // Each search skips some totals, so any may have found the smallest.
  passed_over.min_by(found => found.total())
}

// A search that grew for its cups as if the balances were exact may have passed a total whose
// usual plan, with the errors counted, has other cups.
fn sooner(problem: Problem, start: Start, grown: Found) -> Found? {
  claim if result is some(found) { found.is_for(problem.job) }

  if problem.job.cup is none or not balances.have_errors(problem.job.balances) { return none }

  found = try search(problem, :with_errors, start)
  if start.total <= found.total() < grown.total() { found } else { none }
}

// Returns a plan for the total that's closest to `start`, of those that have one.
fn search(problem: Problem, counting: Counting, start: Start) -> Found? {
  claim if result is some(found) { found.is_for(problem.job) }

  var best: Found? = none
  for step_balance in step_balances(problem.job, counting) {
    found = search_on(step_balance, problem, counting, start) else continue
    if best is not some(known) or found.rank(counting, start) < known.rank(counting, start) {
      best = found
    }
  }

  best
}

fn step_balances(job: Job, counting: Counting) -> List<Balance> {
  claim every step_balance in result { job.balances.has(step_balance) }

  match counting {
    :as_shown => balances.finest(job.balances)
    :with_errors => balances.finest_or_truer(job.balances)
  }
}

// Between equally close totals the fewest cups win, and with errors then the lightest.
fn Found.rank(self, counting: Counting, start: Start) -> (Int, Int, Int) {
  cups = @plan.cups
  weight = if counting is :as_shown { 0 } else { cups.sum(cup => cup.premix().made()) }
  ((@total() - start.total).abs(), cups.size, weight)
}

fn search_on(step_balance: Balance, problem: Problem, counting: Counting, start: Start) -> Found? {
  proved require problem.job.balances.has(step_balance)
  claim if result is some(found) { found.is_for(problem.job) }

  job = problem.job
  poured = job.pot.total()
  first = (start.total - poured).ceil_div(step_balance.step)
  var extra = 0, must_grow = false
  loop {
    // It looks below the start too, since the next total above that works may be far larger.
    for steps in [first + extra, first - 1 - extra] {
      if poured + steps * step_balance.step < max(job.batch, poured) { continue }
      if must_grow and steps < first { continue }
      total = try Weight.of(poured + steps * step_balance.step)
      target = Target { total, steps, aim: total - start.surplus, step_balance }
      if must_grow and not could_fit(problem, counting, target) { continue }

      usuals = usuals_at(problem, counting, target)
      for usual in usuals {
        if usual.plan.fits_cups(job) { return usual }
      }

      for usual in usuals {
        if fit_cups(problem, counting, usual) is some(fitted) { return fitted }
        must_grow = true
      }
    }

    extra += stride(extra)
  }
}

// The search tries each of the first 10,000 steps, and then only counts with four significant
// digits. So it tries fewer than 100,000 totals each way, however fine the balance is.
fn stride(extra: Int) -> Int {
  var size = 1
  while extra / size >= 10_000 { size *= 10 }
  size
}

// Returns the plans for one total, with cups of any size. With errors, the plan for exact balances
// is the usual one if it's safe, so a search that grows for its cups has to look at that too.
fn usuals_at(problem: Problem, counting: Counting, target: Target) -> List<Found> {
  proved require problem.job.balances.has(target.step_balance)
  claim every found in result { found.is_for(problem.job) }

  var usuals = List<Found>()
  if counting == :with_errors and problem.job.cup is not none {
    if safe_as_shown(problem, target) is some(found) { usuals.push(found) }
  }

  if usual_at(problem, counting, target) is some(found) { usuals.push(found) }
  usuals
}

fn usual_at(problem: Problem, counting: Counting, target: Target) -> Found? {
  proved require problem.job.balances.has(target.step_balance)
  claim if result is some(found) { found.is_for(problem.job) }

  match counting {
    :as_shown => attempt(problem, target)
    :with_errors => attempt_safely(problem, target)
  }
}

// Returns the plan that exact balances would get for this total, if it's safe.
fn safe_as_shown(problem: Problem, target: Target) -> Found? {
  claim if result is some(found) { found.is_for(problem.job) }

  job = problem.job
  finest = step_balances(job, :as_shown)
  step_balance = try finest.first_where(balance => balance.step == target.step())
  found = try attempt(problem, Target { ..target, step_balance })

  // The floats are much quicker, and rule out most plans.
  if not easing.seems_safe(found.plan, job) { return none }
  if job.is_safe(found.plan.carried_out(job.pot)) { found } else { none }
}

fn attempt(problem: Problem, target: Target) -> Found? {
  proved require problem.job.balances.has(target.step_balance)
  claim if result is some(found) { found.is_for(problem.job) }

  for style in Style.all {
    mix = premixing.choose(problem, target, style) else continue
    return Found {
      target,
      mix,
      plan: loading.plan_for(mix, target.step_balance, :fewest_loads, problem.job),
    }
  }

  none
}

// The floats first err towards a fit, so that a pot that's exactly on a limit isn't missed.
fn attempt_safely(problem: Problem, target: Target, limit: Limit? = none) -> Found? {
  proved require problem.job.balances.has(target.step_balance)
  claim if result is some(found) { found.is_for(problem.job) }

  if not problem.could_end_safe(target) { return none }

  for leeway in [rooms.rounding, -rooms.rounding] {
    mix = try safe_mix.choose(problem, target, limit, leeway)
    truest = loading.plan_for(mix, target.step_balance, :least_error, problem.job)
    plan =
      easing.eased(truest, easing.places(truest), target.step_balance, problem.job) else continue
    return Found { target, mix, plan }
  }

  none
}

// Rules out most totals without working out their usual plan, which is slow if it has many cups.
// It may only rule out a total where no plan could fit, so it mustn't lean on a search's guesses.
fn could_fit(problem: Problem, counting: Counting, target: Target) -> Bool {
  proved require problem.job.balances.has(target.step_balance)

  limit = problem.job.cup else return true
  if not downsizing.could_fit(problem, target, limit) { return false }
  if counting == :as_shown { return true }
  if not problem.could_end_safe(target) { return false }

  cups = Limit { cup: limit }
  blank = Trial.hopeful(problem, target, cups)
  safe_doses.could_fit(blank.guessing(blank.least_guess()))
}

// Returns a plan for the same total whose new cups fit.
fn fit_cups(problem: Problem, counting: Counting, usual: Found) -> Found? {
  proved require usual.is_for(problem.job)
  claim if result is some(found) { found.is_for(problem.job) }

  job = problem.job
  if usual.plan.fits_cups(job) { return usual }
  limit = try job.cup
  if counting == :as_shown { return refit(problem, usual, limit) }

  cut = cut_safely(job, usual, limit) else usual
  if cut.plan.fits_cups(job) { return cut }
  if refit(problem, usual, limit) is some(found) and job.is_safe(found.plan.carried_out(job.pot)) {
    return found
  }

  // The last try may cut a cup down and move other amounts for it, which saves a larger batch.
  attempt_safely(problem, usual.target, Limit { cup: limit, usual: cut.mix })
    else attempt_safely(problem, usual.target, Limit { cup: limit })
}

// Returns the plan that exact balances would get.
fn refit(problem: Problem, usual: Found, limit: PositiveWeight) -> Found? {
  proved require usual.is_for(problem.job)
  claim if result is some(found) { found.is_for(problem.job) }

  mix = try downsizing.refit(problem, usual.target, usual.mix, limit)
  Found {
    target: usual.target,
    mix,
    plan: loading.plan_for(mix, usual.target.step_balance, :fewest_loads, problem.job),
  }
}

// Cuts down each heavy cup that's safe with the rest of the plan left as it is.
fn cut_safely(job: Job, usual: Found, limit: PositiveWeight) -> Found? {
  proved require usual.is_for(job)
  claim if result is some(found) { found.is_for(job) }

  step_balance = usual.target.step_balance
  var mix = copy usual.mix, plan = copy usual.plan, changed = List<easing.Place>()
  for index, dose in usual.mix.doses {
    if downsizing.fits(dose, limit) { continue }
    cut = downsizing.cut_down(dose, step_balance.step, limit) else continue
    cup = usual.mix.doses[..index].count(earlier => earlier.cup is none)
    var tried = copy plan
    tried.cups[cup] = loading.cup_for(cut, plan.cups[cup].name, step_balance, :least_error, job)
    if not easing.seems_safe(tried, job) { continue }

    plan = tried
    mix.doses[index] = cut
    changed.append([:in_cup(cup, dose.ingredient), :in_cup(cup, premixing.base_of(job))])
  }

  Found { target: usual.target, mix, plan: try easing.eased(plan, changed, step_balance, job) }
}
