// Plans for one exact total. A *usual* plan is one whose new cups may be any size.
import ./balances { Balance }
import ./easing
import ./fit { Target }
import ./loading
import ./plan { Job, Plan }
import ./premixing { Mix, Style }
import ./problem { Problem }
import ./quantity { Weight }
import ./rooms
import ./safe_mix

// A plan, and what it was made from. Its cups are those of the mix's new doses, in order.
pub data Found { target: Target, mix: Mix, plan: Plan }

pub fn Found.total(self) -> Weight { @target.total }

pub spec fn Found.is_for(self, job: Job) -> Bool {
  job.balances.has(@target.step_balance) and @plan.uses_only(job.balances)
}

pub fn Found.is_safe(self, job: Job) -> Bool { job.is_safe(@plan.carried_out(job.pot)) }

// Whether an attempt takes the weights as shown, or keeps within the room that the errors leave.
pub type Counting = as_shown | with_errors

// Returns the balances whose steps a plan may count in.
pub fn step_balances(job: Job, counting: Counting) -> List<Balance> {
  claim every balance in result { job.balances.has(balance) }

  match counting {
    :as_shown => balances.finest(job.balances)
    :with_errors => balances.finest_or_truer(job.balances)
  }
}

pub fn usual_at(problem: Problem, counting: Counting, target: Target) -> Found? {
  proved require problem.job.balances.has(target.step_balance)
  claim if result is some(found) { found.is_for(problem.job) }

  match counting {
    :as_shown => usual_as_shown(problem, target)
    :with_errors => safely(problem, target, leeway => safe_mix.usual_mix(problem, target, leeway))
  }
}

fn usual_as_shown(problem: Problem, target: Target) -> Found? {
  proved require problem.job.balances.has(target.step_balance)
  claim if result is some(found) { found.is_for(problem.job) }

  for style in Style.all {
    mix = premixing.mix_in_style(problem, target, style) else continue
    plan = loading.plan_for(mix, target.step_balance, :fewest_loads, problem.job)
    return Found { target, mix, plan }
  }

  none
}

// Returns the usual plan that exact balances would get for this total, if it's safe.
pub fn safe_as_shown(problem: Problem, target: Target) -> Found? {
  claim if result is some(found) { found.is_for(problem.job) }

  job = problem.job
  finest = step_balances(job, :as_shown)
  step_balance = try finest.first_where(balance => balance.step == target.step())
  found = try usual_as_shown(problem, Target { ..target, step_balance })

  // The floats are much quicker, and rule out most plans.
  if easing.seems_safe(found.plan, job) and found.is_safe(job) { found } else { none }
}

// Returns a safe plan for the mix that's chosen with some leeway. The floats first err towards a
// fit, so that a pot that's exactly on a limit isn't missed.
pub fn safely(problem: Problem, target: Target, mix_with: fn(F64) -> Mix?) -> Found? {
  proved require problem.job.balances.has(target.step_balance)
  claim if result is some(found) { found.is_for(problem.job) }

  if not problem.could_end_safe(target) { return none }

  for leeway in [rooms.rounding, -rooms.rounding] {
    mix = try mix_with(leeway)
    truest = loading.plan_for(mix, target.step_balance, :least_error, problem.job)
    plan =
      easing.eased(truest, easing.places(truest), target.step_balance, problem.job) else continue
    return Found { target, mix, plan }
  }

  none
}
